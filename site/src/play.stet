// The game in progress. It's saved at every move, so a reload can't take an accusation back.
import storage
import ./game { Game }

fn fresh_seed() -> Int { Random.below(1_000_000_000) }

var first_game = Game(fresh_seed(), :pruitt)
live saved = storage.slot("game", @first_game)

pub live current = @saved.value
pub live letter = @current.letter()
