// The games that tests start from, and ways to play them forward without a page.
import ../game { Game }
import ../habit { Habit }
import ../letter { Letter }

// The postscripts of this game's first letter are:
//   1. P.S. Sunday night is for polishing boots.
//   2. P.S. your aunt is hiding by the fountain.
//   3. P.S. still waiting for my butter dish.
//   4. P.S. kindly bring my good kettle back.
//   5. P.S. your singing frightens the cat. (forged)
pub const stocking_game = Game(77, :vesper)

pub fn letter_of(game: Game) -> Letter { game.letter() else panic("no letter is on the table") }

// A game in which the forger has been caught once for each of these habits.
pub fn after_lessons(start: Game, habits: [Habit]) -> Game {
  var game = copy start
  for habit in habits {
    game.accuse(letter_of(game).forged)
    game.teach(habit)
    game.move_on()
  }

  game
}

pub fn after_miss(start: Game) -> Game {
  var game = copy start
  game.accuse((letter_of(game).forged + 1) % 5)
  game.move_on()
  game
}
