// The game in progress. It's saved at every move, so a reload can't take an accusation back.
import storage
import ./game { Game }
import ./letter { Place }

fn fresh_seed() -> Int { Random.below(1_000_000_000) }

var first_game = Game(fresh_seed(), :pruitt)
live saved = storage.slot("game", @first_game, on.outside_change: @suspect = none)

pub live current = @saved.value
pub live letter = @current.letter()

// The postscript that the player has marked, but not yet accused.
pub var suspect: Place? = none

pub fn mark_suspect(place: Place) { @suspect = place }

pub fn accuse() {
  place = @suspect else return
  @saved.change(game => game.accuse(place))
  @suspect = none
}

pub fn move_on() { @saved.change(game => game.move_on()) }
