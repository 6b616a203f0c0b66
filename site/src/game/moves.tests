import ../helpers/games {
  GameMove, accused_at, after_lessons, after_miss, innocent_place, make, stocking_game,
}

test "six catches win, even after two misses" (seed: Int, neighbor: Neighbor) {
  var game = after_miss(after_miss(Game(seed, neighbor)))
  for habit in Habit.all {
    expect game.stage == :reading
    game = after_lessons(game, [habit])
  }

  expect (game.stage, game.is_won(), game.hearts(), game.round()) == (Stage.ended, true, 1, 8)
}

test "three misses lose, and teach the forger nothing" (seed: Int) {
  var game = Game(seed, :pruitt)
  for hearts_left in reverse 0..3 {
    game.accuse(innocent_place(game))
    expect game.hearts() == hearts_left
    game.teach(:slant)
    game.move_on()
  }

  expect (game.stage, game.is_won(), game.learned.size) == (Stage.ended, false, 0)
}

test "a caught forger has to be told a new habit before the next letter comes" (seed: Int) {
  game = after_lessons(Game(seed, :pruitt), [:dots, :dots])
  expect game.is_caught() and game.learned == [Habit.dots]
}

test "an accusation leaves the letter as it was" (seed: Int, place: Place) {
  game = Game(seed, :finch)
  expect accused_at(game, place).letter() == game.letter()
}

test "both sheets can go on one letter, and each refusal gives the first reason that applies" {
  var game = after_lessons(stocking_game, [:slant])
  expect game.hindrance(:slant) == :copied and game.hindrance(:tails) is none
  for habit in [Habit.slant, :tails, :tails, :dots, :loops] { game.trace(habit) }
  expect game.traced == [Habit.tails, :dots] and game.sheets_left() == 0
  expect [Habit.tails, :slant, :loops].map(habit => game.hindrance(habit)?.reason else "")
    == ["Already traced", "Already copied", "No sheets left"]
}

test "a tracing ends at the accusation, and none can be made until the next letter" {
  var game = copy stocking_game
  game.trace(:tails)
  game.accuse(0)
  game.trace(:dots)
  expect game.traced == [] and game.sheets_left() == 1
  game.move_on()
  game.trace(:tails)
  expect game.traced == [Habit.tails] and game.sheets_left() == 0
}

test "a game goes the same way with its tracings as without, and has no more than two" (
  seed: Int,
  moves: List<GameMove>,
) {
  var game = Game(seed, :finch), plain = Game(seed, :finch), tracings = 0
  for move in moves {
    before = game.traced.size
    make(edit game, move)
    if move is not :trace(_) { make(edit plain, move) }
    if game.traced.size > before { tracings += 1 }
    expect tracings <= 2 and game.sheets_left() == 2 - tracings
    expect (game.stage, game.hearts(), game.learned) == (plain.stage, plain.hearts(), plain.learned)
  }

  expect game.letter() == plain.letter()
}
