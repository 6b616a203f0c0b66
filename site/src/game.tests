import ./evidence
import ./helpers/games {
  accused_at, after_lessons, after_miss, innocent_place, letter_of, stocking_game,
}
import ./helpers/smudges { smudged_words }
import ./habit { Form }
import ./hand { Mark, transcript }
import ./lens

test "six catches win, even after two misses" (seed: Int, neighbor: Neighbor) {
  var game = after_miss(after_miss(Game(seed, neighbor)))
  for habit in Habit.all {
    expect game.stage == :reading
    game = after_lessons(game, [habit])
  }

  expect (game.stage, game.is_won(), game.hearts(), game.round()) == (Stage.ended, true, 1, 8)
}

test "three misses lose, and teach the forger nothing" (seed: Int) {
  var game = Game(seed, :pruitt)
  for hearts_left in reverse 0..3 {
    game.accuse(innocent_place(game))
    expect game.hearts() == hearts_left
    game.teach(:slant)
    game.move_on()
  }

  expect (game.stage, game.is_won(), game.learned.size) == (Stage.ended, false, 0)
}

test "a caught forger has to be told a new habit before the next letter comes" (seed: Int) {
  game = after_lessons(Game(seed, :pruitt), [:dots, :dots])
  expect game.is_caught() and game.learned == [Habit.dots]
}

test "an accusation leaves the letter as it was" (seed: Int, place: Place) {
  game = Game(seed, :finch)
  expect accused_at(game, place).letter() == game.letter()
}

// The average level of a habit, as someone who measured the page would find it.
fn average(marks: [Mark], habit: Habit) -> Int {
  marks.sum(mark => mark.form.level(habit)) / marks.size
}

test "both hands stay as they were in the first letter, through misses and lessons" (
  seed: Int,
  neighbor: Neighbor,
) {
  var game = Game(seed, neighbor)
  first = game.rivals()
  for lesson in [none, some(Habit.dots), none, :slant, :tails, :loops, :joins, :crossbars] {
    letter = letter_of(game)
    for habit in Habit.all {
      forger = if game.learned.has(habit) { first.writer } else { first.neighbor }
      expect (average(letter.note, habit) - first.writer.usual.level(habit)).abs() <= 6
      expect (average(letter.postscripts[letter.forged], habit) - forger.usual.level(habit)).abs()
        <= 6
    }

    game = if lesson is some(habit) { after_lessons(game, [habit]) } else { after_miss(game) }
    expect game.rivals() == first
  }
}

test "a game has the hands of the neighbor who was chosen, and each seed has its own" {
  (neighbor, gap) = each((Neighbor.pruitt, 36), (Neighbor.finch, 27), (Neighbor.vesper, 20))
  var writers = Set<Form>()
  for seed in 0..100 {
    rivals = Game(seed, neighbor).rivals()
    expect (rivals.writer.usual.slant - rivals.neighbor.usual.slant).abs() == gap
    writers.add(rivals.writer.usual)
  }

  expect writers.size == 100
}

test "a game reads back as it was saved, and an impossible one is refused" {
  game = accused_at(after_lessons(Game(7, :finch), [:loops]), 3)
  expect json.try_decode<Game>(json.encode(game)) == game

  all_six = `["slant","loops","joins","tails","crossbars","dots"]`
  start = `{"seed":1,"neighbor":"finch","learned":` + all_six
  expect json.try_decode<Game>(start + `,"stage":"ended"}`) is not none
  expect json.try_decode<Game>(start + `,"stage":"reading"}`) is none
}

test "a save is refused if its lesson wasn't the last one given, or it goes on after three misses" {
  all_six = `["slant","loops","joins","tails","crossbars","dots"]`
  expect is_accepted(`["dots"]`, 2, `{"practicing":"dots"}`)
  expect not is_accepted(`[]`, 0, `{"practicing":"dots"}`)
  expect not is_accepted(`["dots","slant"]`, 0, `{"practicing":"dots"}`)
  expect not is_accepted(`["dots"]`, 3, `{"practicing":"dots"}`)
  expect is_accepted(all_six, 2, `"ended"`) and not is_accepted(all_six, 3, `"ended"`)
}

fn save_of(learned: Str, misses: Int, stage: Str) -> Text {
  `{"seed":7,"neighbor":"finch","learned":`
    + learned
    + `,"misses":`
    + "{misses}"
    + `,"stage":`
    + stage
    + "}"
}

fn with_tracings(save: Str, sheets_used: Int, traced: Str) -> Text {
  save[..save.size - 1] + `,"sheets_used":` + "{sheets_used}" + `,"traced":` + traced + "}"
}

fn is_accepted(learned: Str, misses: Int, stage: Str) -> Bool {
  json.try_decode<Game>(save_of(learned, misses, stage)) is not none
}

// The save of each game that any run of moves can lead to, by way of games that are wanted.
fn reachable_saves(is_wanted: fn(Game) -> Bool) -> Set<Text> {
  var saves = Set<Text>(), waiting: List<Game> = [Game(7, :finch)]
  while waiting.pop() is some(game) {
    save = json.encode(game)
    if saves.has(save) { continue }
    saves.add(save)
    for move in every_move() {
      var next = copy game
      make(edit next, move)
      if next != game and is_wanted(next) { waiting.push(next) }
    }
  }

  saves
}

type Move = accuse(Place) | teach(Habit) | move_on | trace(Habit)

fn every_move() -> List<Move> {
  var moves: List<Move> = [:move_on]
  for place in 0..5 { moves.push(:accuse(place)) }
  for habit in Habit.all { moves.extend([:teach(habit), :trace(habit)]) }
  moves
}

fn make(edit game: Game, move: Move) {
  match move {
    :accuse(place) => game.accuse(place)
    :teach(habit) => game.teach(habit)
    :move_on => game.move_on()
    :trace(habit) => game.trace(habit)
  }
}

// Every order of lessons that goes on from this one, as far as the first that's given twice.
fn lesson_orders(given: [Habit]) -> List<List<Habit>> {
  var orders: List<List<Habit>> = [copy given]
  for habit in Habit.all {
    if given.has(habit) {
      orders.push(given + [habit])
    } else {
      orders.append(lesson_orders(given + [habit]))
    }
  }

  orders
}

test "a save from before there was tracing paper is accepted exactly when play could reach it" {
  set_time_limit(120s)
  var stages: List<Text> = [`"reading"`, `"ended"`]
  for place in -1..=5 { stages.push(`{"accused":` + "{place}}") }
  for habit in Habit.all { stages.push(json.encode(Stage.practicing(habit))) }

  reachable = reachable_saves(game => game.sheets_used == 0)
  var accepted = 0
  for learned in lesson_orders([]).map(order => json.encode(order)) {
    for misses in -1..=4 {
      for stage in stages {
        if is_accepted(learned, misses, stage) {
          expect reachable.has(with_tracings(save_of(learned, misses, stage), 0, "[]"))
          accepted += 1
        }
      }
    }
  }

  // There are 1,237 orders of up to five lessons, and 720 of all six. With 0 to 2 misses, each of
  // the first has a letter to read or five ways to accuse, and every order but the empty one has a
  // night of practice. Each of the first can be lost, and each of the rest won in three ways.
  expect reachable.size == 1237 * 3 * 6 + (1236 + 720) * 3 + 1237 + 720 * 3
  expect accepted == reachable.size
  for save in reachable {
    expect json.try_decode<Game>(save).map(game => json.encode(game)) == save
  }
}

test "a save with tracings is accepted exactly when play can reach it" {
  set_time_limit(180s)
  var stages: List<Text> = [`"reading"`, `"ended"`]
  for place in 0..5 { stages.push(`{"accused":` + "{place}}") }
  for habit in Habit.all { stages.push(json.encode(Stage.practicing(habit))) }

  var tracings: List<List<Habit>> = [[], [:slant, :loops, :joins]]
  for first in Habit.all {
    tracings.push([first])
    for second in Habit.all { tracings.push([first, second]) }
  }

  // The test above tries every order of lessons. This one keeps to one, and tries every tracing.
  order: List<Habit> = [:tails, :slant, :dots, :joins, :crossbars, :loops]
  lessons = List.filled_by(7, count => json.encode(order[..count].map(habit => habit)))
  reachable = reachable_saves(game => game.learned == order[..game.learned.size])
  var accepted = 0
  for learned in lessons {
    for misses in 0..=3 {
      for stage in stages {
        for sheets_used in -1..=3 {
          for traced in tracings {
            save = with_tracings(save_of(learned, misses, stage), sheets_used, json.encode(traced))
            is_read = json.try_decode<Game>(save) is not none
            expect is_read == reachable.has(save)
            if is_read { accepted += 1 }
          }
        }
      }
    }
  }

  expect accepted == reachable.size
}

test "both sheets can go on one letter, and each refusal gives the first reason that applies" {
  var game = after_lessons(stocking_game, [:slant])
  expect game.hindrance(:slant) == :copied and game.hindrance(:tails) is none
  for habit in [Habit.slant, :tails, :tails, :dots, :loops] { game.trace(habit) }
  expect game.traced == [Habit.tails, :dots] and game.sheets_left() == 0
  expect [Habit.tails, :slant, :loops].map(habit => game.hindrance(habit)?.reason else "")
    == ["Already traced", "Already copied", "No sheets left"]
}

test "a tracing ends at the accusation, and none can be made until the next letter" {
  var game = copy stocking_game
  game.trace(:tails)
  game.accuse(0)
  game.trace(:dots)
  expect game.traced == [] and game.sheets_left() == 1
  game.move_on()
  game.trace(:tails)
  expect game.traced == [Habit.tails] and game.sheets_left() == 0
}

test "a game goes the same way with its tracings as without, and has no more than two" (
  seed: Int,
  moves: List<Move>,
) {
  var game = Game(seed, :finch), plain = Game(seed, :finch), tracings = 0
  for move in moves {
    before = game.traced.size
    make(edit game, move)
    if move is not :trace(_) { make(edit plain, move) }
    if game.traced.size > before { tracings += 1 }
    expect tracings <= 2 and game.sheets_left() == 2 - tracings
    expect (game.stage, game.hearts(), game.learned) == (plain.stage, plain.hearts(), plain.learned)
  }

  expect game.letter() == plain.letter()
}

test "neither a postscript's words nor its place make it likelier to be the forgery" {
  var dealt = Map<Text, Int>(), forged = Map<Text, Int>(), by_place = [0; 5]
  for seed in 0..8000 {
    game = Game { seed, neighbor: :pruitt, misses: seed % 3 }
    by_place[game.forged()] += 1
    for place, words in wording.deal(seed, game.round()).postscripts {
      dealt.get_or_insert(words, 0) += 1
      if place == game.forged() { forged.get_or_insert(words, 0) += 1 }
    }
  }

  // Chance gives one in five. These bounds are about four standard deviations either side of that.
  expect by_place.all(count => 1450 <= count <= 1750)
  for words, times in dealt {
    expect 145 <= 1000 * (forged.get(words) else 0) / times <= 255
  }
}

test "the forgery's place in one letter says nothing of its place in the next" {
  var repeats = 0
  for seed in 0..2000 {
    game = Game(seed, :pruitt)
    if after_lessons(game, [:slant]).forged() == game.forged() { repeats += 1 }
  }

  expect 330 <= repeats <= 470
}

// Seeds from all over the range that the page draws from.
fn spread_seeds(count: Size) -> List<Int> { List.filled_by(count, i => i * 999_999_937 / count) }

// Whether each place has a fifth of these picks, to within five standard deviations.
fn is_fair(picks: [Place]) -> Bool {
  (expected, deviation) = (F64(picks.size) / 5.0, (0.16 * F64(picks.size)).sqrt())
  [0, 1, 2, 3, 4].all(
    place => F64(picks.count(pick => pick == place)).is_near(expected, 5.0 * deviation)
  )
}

test "a lopsided count isn't taken for a fair one" {
  expect is_fair(List.filled_by(1000, i => i % 5))
  expect not is_fair(List.filled_by(1000, i => if i % 10 == 0 { 4 } else { i % 5 }))
}

test "the pick is fair in every letter, against every neighbor, however the game has gone" {
  (neighbor, lessons, misses) = (each(Neighbor.all), each(0..6), each(0..3))
  learned = Habit.all[..lessons]
  expect is_fair(spread_seeds(5000).map(seed => Game { seed, neighbor, learned, misses }.forged()))
}

fn at_round(seed: Int, round: Size) -> Game {
  misses = min(round, 2)
  Game { seed, neighbor: :finch, learned: Habit.all[..round - misses], misses }
}

// What a player might bet on in place of the handwriting.
fn tips(game: Game) -> List<Text> {
  words = wording.deal(game.seed, game.round())
  var found: List<Text> = [words.note]
  for place, line in words.postscripts { found.push("no. {place + 1} is {line}") }
  for round in 0..game.round() {
    found.push("letter {round + 1} was forged at {at_round(game.seed, round).forged()}")
  }

  if game.is_raining() {
    shower = game.shower()
    found.push("no. {shower.place + 1} is smudged")
    found.push("the smudge in the note begins with {words.note[shower.on_note.start]}")
  }

  writer = game.rivals().writer
  for habit in Habit.all {
    found.push("Silas's {habit.name}: {writer.usual.level(habit) > 50}")
  }

  found
}

test "in no letter do the words, the smudges, the earlier picks or Silas's hand hint at the pick" {
  set_time_limit(120s)
  round = each(0..8)
  var picks = Map<Text, List<Place>>()
  for seed in spread_seeds(10_000) {
    game = at_round(seed, round)
    for tip in tips(game) { picks.get_or_insert(tip, []).push(game.forged()) }
  }

  expect picks.keys().filter(tip => not is_fair(picks[tip])) == []
}

// A figure that changes with any character's shape or size.
fn fingerprint(letter: Letter) -> Int {
  marks = letter.note + letter.postscripts.flat_map(line => copy line)
  marks.sum(mark => {
    shape = Habit.all.sum(habit => mark.form.level(habit) * (Int(habit) + 1))
    mark.swell + shape * Int(mark.character)
  })
}

test "the rainy letters have the strokes and the forgery that they had before there was rain" {
  letters = [2, 4, 6].map(round => letter_of(at_round(77, round)))
  expect letters.map(letter => (letter.forged, fingerprint(letter)))
    == [(2, 24906347), (0, 24839897), (0, 23993279)]
}

test "it rains on letters 3, 5 and 7 while they're on the table, and at no other time" (seed: Int) {
  for round in 0..8 {
    var game = at_round(seed, round)
    (is_rainy, smudges) = (round is 2 | 4 | 6, smudged_words(letter_of(game)))
    expect game.is_raining() == is_rainy and smudges.size == (if is_rainy { 2 } else { 0 })

    game.accuse(game.forged())
    expect game.is_raining() == is_rainy and smudged_words(letter_of(game)) == smudges
    game.teach(game.unlearned()[0])
    expect not game.is_raining()
  }
}

test "in 200 games, a long word is smudged in the note's sentences and in any one postscript" {
  var places = Set<Int>()
  for seed in 1..=200 {
    letter = letter_of(at_round(seed, 2))
    [in_postscript, in_note] = smudged_words(letter) else panic("there are two smudges")
    expect in_postscript.passage < 5 and in_note.passage == 5
    places.add(in_postscript.passage)

    lines = transcript(letter.note).lines().map(line => line.size)
    expect lines[0] < in_note.start < lines[0] + 1 + lines[1]
    for word in [in_postscript, in_note] {
      expect word.text.bytes.count(each => each is 'a'..='z' | 'A'..='Z') >= 4
      expect letter.passage(word.passage).count(mark => mark.is_smudged) == word.text.size
    }
  }

  expect places.size == 5
}

test "in the rain, every line still has something to stack, magnify and trace for every habit" {
  for seed in 0..300 {
    letter = letter_of(at_round(seed, 2 + 2 * (seed % 3)))
    for habit in Habit.all {
      offered = lens.characters(letter, habit)
      expect offered.all(character => not lens.tracing(letter, character).is_empty())
      for place in 0..5 {
        expect offered.any(character => not lens.pane(letter, place, character).is_empty())
        stacks = evidence.stacks(letter, place, habit)
        expect not stacks.is_empty() and stacks.all(stack => not stack.genuine.is_empty())
      }
    }
  }
}
