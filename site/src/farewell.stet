// The last letter of a game, which has one postscript and no puzzle.
import random
import ./game { Game }
import ./hand { Mark, is_dry, spells }

pub data Farewell { note: List<Mark>, postscript: List<Mark> }

const confession = "Dear Posy,\nI can write just like Silas now, and I find that I have nothing to "
  + "say. I only ever wanted a letter of my own. I shall meddle no more.\nYours, a neighbor"

const last_hope = "Dearest Posy,\nYou have stopped answering, and I cannot think what I said. I "
  + "shall fold this one into a dart, and hope for a fair wind.\nStill yours, Silas"

pub fn Farewell.new(game: Game) -> Farewell {
  claim spells(result.note, (if game.is_won() { confession } else { last_hope }).bytes)
  claim not result.postscript.is_empty()
  claim is_dry(result.note) and is_dry(result.postscript)

  // A forger who confesses has learned all of Silas's hand, so either ending's note is in it.
  claim game.rivals().writer.could_write(result.note)
  claim if game.is_won() {
    game.rivals().neighbor.could_write(result.postscript)
  } else {
    game.rivals().forging_hand(game.learned).could_write(result.postscript)
  }

  rivals = game.rivals()
  forger = rivals.forging_hand(game.learned)
  var rng = random.new(game.round())
  if game.is_won() {
    Farewell {
      note: forger.write(confession, edit rng),
      postscript: rivals.neighbor.write("P.S. this is how I used to write.", edit rng),
    }
  } else {
    Farewell {
      note: rivals.writer.write(last_hope, edit rng),
      postscript: forger.write("P.S. do not trouble to reply.", edit rng),
    }
  }
}
