// The forger's night of practice: one phrase, copied out until a habit has become Silas's.
import random
import ./game { Game }
import ./habit { Habit }
import ./hand { Mark, is_dry, spells }
import ./letter { imitates }

pub const attempt_count = 4

pub data Drill { model: List<Mark>, attempts: List<List<Mark>> }

table phrase(habit: Habit) -> Str {
  :slant     => "a tall, bold, tilted hand"
  :loops     => "a bellyful of bluebells"
  :joins     => "murmur a mean serenade"
  :tails     => "giddy, giggly, jangly joy"
  :crossbars => "a little tittle tattle at tea"
  :dots      => "insist it is in his ink"
}

// The game has already learned the habit, so the last attempt is in the next forgery's hand.
pub fn Drill.new(game: Game, habit: Habit) -> Drill {
  claim game.rivals().writer.could_write(result.model)
  claim result.attempts.size == attempt_count

  // The model and every attempt are the whole phrase.
  claim spells(result.model, phrase(habit).bytes)
  claim every marks in result.attempts { spells(marks, phrase(habit).bytes) }
  claim is_dry(result.model) and every marks in result.attempts { is_dry(marks) }

  // The habit starts out as the neighbor's own, and by dawn it's as the next forgery will have it.
  claim imitates(result.attempts[0], habit, game.rivals().neighbor)
  claim game.rivals().forging_hand(game.learned).could_write(result.attempts[attempt_count - 1])

  rivals = game.rivals()
  (before, after) = (rivals.neighbor, rivals.forging_hand(game.learned))
  var rng = random.new(game.round()), attempts = List<List<Mark>>()
  for step in 0..attempt_count {
    hand = after.borrowing(habit, before, 100 - 100 * step / (attempt_count - 1))
    attempts.push(hand.write(phrase(habit), edit rng))
  }

  Drill { model: rivals.writer.write(phrase(habit), edit rng), attempts }
}
