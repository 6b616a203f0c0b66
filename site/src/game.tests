fn catch_by(edit game: Game, habit: Habit) {
  game.accuse(game.forged())
  game.teach(habit)
  game.move_on()
}

fn miss(edit game: Game) {
  game.accuse((game.forged() + 1) % 5)
  game.move_on()
}

test "six catches win, even after two misses" (seed: Int, neighbor: Neighbor) {
  var game = Game(seed, neighbor)
  miss(edit game)
  miss(edit game)
  for habit in Habit.all {
    expect game.stage == :reading
    catch_by(edit game, habit)
  }

  expect (game.stage, game.is_won(), game.hearts(), game.round()) == (Stage.ended, true, 1, 8)
}

test "three misses lose, and teach the forger nothing" (seed: Int) {
  var game = Game(seed, :pruitt)
  for hearts_left in reverse 0..3 {
    game.accuse((game.forged() + 1) % 5)
    expect game.hearts() == hearts_left
    game.teach(:slant)
    game.move_on()
  }

  expect (game.stage, game.is_won(), game.learned.size) == (Stage.ended, false, 0)
}

test "a caught forger has to be told a new habit before the next letter comes" (seed: Int) {
  var game = Game(seed, :pruitt)
  catch_by(edit game, :dots)
  catch_by(edit game, :dots)
  expect game.is_caught() and game.learned == [Habit.dots]
}

test "an accusation leaves the letter as it was" (seed: Int, place: Place) {
  var game = Game(seed, :finch)
  before = copy game
  game.accuse(place)
  expect game.letter() == before.letter()
}

test "a game reads back as it was saved, and an impossible one is refused" {
  var game = Game(7, :finch)
  catch_by(edit game, :loops)
  game.accuse(3)
  expect json.try_decode<Game>(json.encode(game)) == game

  all_six = `["slant","loops","joins","tails","crossbars","dots"]`
  start = `{"seed":1,"neighbor":"finch","learned":` + all_six
  expect json.try_decode<Game>(start + `,"stage":"ended"}`) is not none
  expect json.try_decode<Game>(start + `,"stage":"reading"}`) is none
}

test "neither a postscript's words nor its place make it likelier to be the forgery" {
  var dealt = Map<Text, Int>(), forged = Map<Text, Int>(), by_place = [0; 5]
  for seed in 0..8000 {
    game = Game { seed, neighbor: :pruitt, misses: seed % 3 }
    by_place[game.forged()] += 1
    for place, words in wording.deal(seed, game.round()).postscripts {
      dealt.get_or_insert(words, 0) += 1
      if place == game.forged() { forged.get_or_insert(words, 0) += 1 }
    }
  }

  // Chance gives one in five. These bounds are about four standard deviations either side of that.
  expect by_place.all(count => 1450 <= count <= 1750)
  for words, times in dealt {
    expect 145 <= 1000 * (forged.get(words) else 0) / times <= 255
  }
}

test "the forgery's place in one letter says nothing of its place in the next" {
  var repeats = 0
  for seed in 0..2000 {
    var game = Game(seed, :pruitt)
    first = game.forged()
    catch_by(edit game, :slant)
    if game.forged() == first { repeats += 1 }
  }

  expect 330 <= repeats <= 470
}
