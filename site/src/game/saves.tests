// Which saves are read as a Game. Its claims decide that.
import json
import ../game { Game, Stage }
import ../habit { Habit }
import ../helpers/games { accused_at, after_lessons, every_move, make }

test "a game reads back as it was saved, and an impossible one is refused" {
  game = accused_at(after_lessons(Game(7, :finch), [:loops]), 3)
  expect json.try_decode<Game>(json.encode(game)) == game

  all_six = `["slant","loops","joins","tails","crossbars","dots"]`
  start = `{"seed":1,"neighbor":"finch","learned":` + all_six
  expect json.try_decode<Game>(start + `,"stage":"ended"}`) is not none
  expect json.try_decode<Game>(start + `,"stage":"reading"}`) is none
}

test "a save is refused if its lesson wasn't the last one given, or it goes on after three misses" {
  all_six = `["slant","loops","joins","tails","crossbars","dots"]`
  expect is_accepted(`["dots"]`, 2, `{"practicing":"dots"}`)
  expect not is_accepted(`[]`, 0, `{"practicing":"dots"}`)
  expect not is_accepted(`["dots","slant"]`, 0, `{"practicing":"dots"}`)
  expect not is_accepted(`["dots"]`, 3, `{"practicing":"dots"}`)
  expect is_accepted(all_six, 2, `"ended"`) and not is_accepted(all_six, 3, `"ended"`)
}

fn save_of(learned: Str, misses: Int, stage: Str) -> Text {
  `{"seed":7,"neighbor":"finch","learned":`
    + learned
    + `,"misses":`
    + "{misses}"
    + `,"stage":`
    + stage
    + "}"
}

fn with_tracings(save: Str, sheets_used: Int, traced: Str) -> Text {
  save[..save.size - 1] + `,"sheets_used":` + "{sheets_used}" + `,"traced":` + traced + "}"
}

fn is_accepted(learned: Str, misses: Int, stage: Str) -> Bool {
  json.try_decode<Game>(save_of(learned, misses, stage)) is not none
}

// The save of each game that any run of moves can lead to, by way of games that are wanted.
fn reachable_saves(is_wanted: fn(Game) -> Bool) -> Set<Text> {
  var saves = Set<Text>(), waiting: List<Game> = [Game(7, :finch)]
  while waiting.pop() is some(game) {
    save = json.encode(game)
    if saves.has(save) { continue }
    saves.add(save)
    for move in every_move() {
      var next = copy game
      make(edit next, move)
      if next != game and is_wanted(next) { waiting.push(next) }
    }
  }

  saves
}

// Every order of lessons that goes on from this one, as far as the first that's given twice.
fn lesson_orders(given: [Habit]) -> List<List<Habit>> {
  var orders: List<List<Habit>> = [copy given]
  for habit in Habit.all {
    if given.has(habit) {
      orders.push(given + [habit])
    } else {
      orders.append(lesson_orders(given + [habit]))
    }
  }

  orders
}

test "a save from before there was tracing paper is accepted exactly when play could reach it" {
  set_time_limit(120s)
  var stages: List<Text> = [`"reading"`, `"ended"`]
  for place in -1..=5 { stages.push(`{"accused":` + "{place}}") }
  for habit in Habit.all { stages.push(json.encode(Stage.practicing(habit))) }

  reachable = reachable_saves(game => game.sheets_used == 0)
  var accepted = 0
  for learned in lesson_orders([]).map(order => json.encode(order)) {
    for misses in -1..=4 {
      for stage in stages {
        if is_accepted(learned, misses, stage) {
          expect reachable.has(with_tracings(save_of(learned, misses, stage), 0, "[]"))
          accepted += 1
        }
      }
    }
  }

  // There are 1,237 orders of up to five lessons, and 720 of all six. With 0 to 2 misses, each of
  // the first has a letter to read or five ways to accuse, and every order but the empty one has a
  // night of practice. Each of the first can be lost, and each of the rest won in three ways.
  expect reachable.size == 1237 * 3 * 6 + (1236 + 720) * 3 + 1237 + 720 * 3
  expect accepted == reachable.size
  for save in reachable {
    expect json.try_decode<Game>(save).map(game => json.encode(game)) == save
  }
}

test "a save with tracings is accepted exactly when play can reach it" {
  set_time_limit(180s)
  var stages: List<Text> = [`"reading"`, `"ended"`]
  for place in 0..5 { stages.push(`{"accused":` + "{place}}") }
  for habit in Habit.all { stages.push(json.encode(Stage.practicing(habit))) }

  var tracings: List<List<Habit>> = [[], [:slant, :loops, :joins]]
  for first in Habit.all {
    tracings.push([first])
    for second in Habit.all { tracings.push([first, second]) }
  }

  // The test above tries every order of lessons. This one keeps to one, and tries every tracing.
  order: List<Habit> = [:tails, :slant, :dots, :joins, :crossbars, :loops]
  lessons = List.filled_by(7, count => json.encode(order[..count].map(habit => habit)))
  reachable = reachable_saves(game => game.learned == order[..game.learned.size])
  var accepted = 0
  for learned in lessons {
    for misses in 0..=3 {
      for stage in stages {
        for sheets_used in -1..=3 {
          for traced in tracings {
            save = with_tracings(save_of(learned, misses, stage), sheets_used, json.encode(traced))
            is_read = json.try_decode<Game>(save) is not none
            expect is_read == reachable.has(save)
            if is_read { accepted += 1 }
          }
        }
      }
    }
  }

  expect accepted == reachable.size
}
