// The games that tests start from, and ways to play them forward without a page.
import ../game { Game }
import ../habit { Habit }
import ../letter { Letter, Place }

// These two are named for a word in their first note. The postscripts under this one are:
//   1. P.S. Sunday night is for polishing boots.
//   2. P.S. your aunt is hiding by the fountain.
//   3. P.S. still waiting for my butter dish.
//   4. P.S. kindly bring my good kettle back.
//   5. P.S. your singing frightens the cat. (forged)
pub const stocking_game = Game(77, :vesper)

// The postscripts of this game's first letter are:
//   1. P.S. your plum tart is still fighting me.
//   2. P.S. the lilies are guilty of nothing. (forged)
//   3. P.S. your singing frightens the cat.
//   4. P.S. shut your blinds, it is getting late.
//   5. P.S. a thirty night trial might be wise.
pub const skylight_game = Game(11, :pruitt)

// The skylight game against another neighbor, so with the same words and the same line forged.
pub const finch_game = Game(11, :finch)

// Two ways to letter 3 of the stocking game. No. 3 is forged, and the rain smudges "have" in the
// note and "getting" in no. 5.
pub const rain_after_misses = after_miss(after_miss(stocking_game))
pub const rain_after_lessons = after_lessons(stocking_game, [:slant, :loops])

pub fn letter_of(game: Game) -> Letter { game.letter() else panic("no letter is on the table") }

// A postscript that Silas wrote.
pub fn innocent_place(game: Game) -> Place { (letter_of(game).forged + 1) % 5 }

pub fn accused_at(start: Game, place: Place) -> Game {
  var game = copy start
  game.accuse(place)
  game
}

pub fn accused_rightly(game: Game) -> Game { accused_at(game, letter_of(game).forged) }
pub fn accused_wrongly(game: Game) -> Game { accused_at(game, innocent_place(game)) }

// The forger has been caught, and told of this habit.
pub fn at_practice(start: Game, habit: Habit) -> Game {
  var game = accused_rightly(start)
  game.teach(habit)
  game
}

// The forger has been caught once for each of these habits, and the game has gone on.
pub fn after_lessons(start: Game, habits: [Habit]) -> Game {
  var game = copy start
  for habit in habits {
    game = at_practice(game, habit)
    game.move_on()
  }

  game
}

pub fn after_miss(start: Game) -> Game {
  var game = accused_wrongly(start)
  game.move_on()
  game
}

// A call of one of a Game's moves.
pub type GameMove = accuse(Place) | teach(Habit) | move_on | trace(Habit)

pub fn every_move() -> List<GameMove> {
  var moves: List<GameMove> = [:move_on]
  for place in 0..5 { moves.push(:accuse(place)) }
  for habit in Habit.all { moves.extend([:teach(habit), :trace(habit)]) }
  moves
}

pub fn make(edit game: Game, move: GameMove) {
  match move {
    :accuse(place) => game.accuse(place)
    :teach(habit) => game.teach(habit)
    :move_on => game.move_on()
    :trace(habit) => game.trace(habit)
  }
}
