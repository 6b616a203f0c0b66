// A run of letters against one neighbor. It's won by exposing all six of their habits, and lost by
// three wrong accusations.
import json { Json }
import random
import ./habit { Habit }
import ./letter { Letter, Place, betrays, imitates, smudges_lie_under_shower }
import ./rain { Shower, rainy_letters }
import ./rivals { Neighbor, Rivals }
import ./wording { postscript_count }

// These are parts of this module, so they alone share Game's private fields.
part game/moves, game/seed, game/weather, game/proofs

pub const heart_count = 3
pub const sheet_count = 2

pub type Stage = reading | accused(Place) | practicing(Habit) | ended
pub Stage is Json

// The hands and the letters all follow from the seed, so they needn't be kept. A save is
// tested against the claims as it's read, and they allow just the games that play can reach.
pub type Game {
  pub readonly seed: Int,
  pub readonly neighbor: Neighbor,
  pub readonly learned: List<Habit> = [],
  // A wrong accusation is counted here once its letter has been put away.
  misses: Int where 0 <= it <= heart_count = 0,
  pub readonly stage: Stage = :reading,
  // The sheets of tracing paper that this game has spent, and the habits traced in this letter.
  pub readonly sheets_used: Int where 0 <= it <= sheet_count = 0,
  pub readonly traced: List<Habit> = [],
}
  claim Habit.all.all(habit => @learned.count(other => other == habit) <= 1)
  // No letter is on the table once the forger has nothing left to give them away.
  claim if @stage is :reading | :accused(_) {
    not is_every_habit(@learned) and @misses < heart_count
  }
  claim if @stage is :ended { is_every_habit(@learned) or @misses == heart_count }
  // The third miss ends a game at once, so it never comes before a lesson or a win.
  claim if @misses == heart_count { @stage is :ended and not is_every_habit(@learned) }
  // The forger practices the habit that was named last.
  claim if @stage is :practicing(habit) { @learned.last() == habit }
  // A tracing lasts until its letter's accusation, and is never of a copied habit or made twice.
  claim @stage is :reading or @traced.is_empty()
  claim Habit.all.all(habit => @traced.count(other => other == habit) <= 1)
  claim Habit.all.all(habit => not (@traced.has(habit) and @learned.has(habit)))
  // Each tracing took a sheet, and any other sheet went on a letter that's been judged.
  claim @traced.size <= @sheets_used
  claim if @stage is :reading and @learned.is_empty() and @misses == 0 {
    @traced.size == @sheets_used
  }
  // No sheet comes back, and no move traces a habit without spending one.
  claim every method { old @sheets_used <= @sheets_used <= 2 }
  claim every method {
    @traced.is_empty()
      or @traced == old @traced
      or (@traced.size == old @traced.size + 1 and @sheets_used == old @sheets_used + 1)
  }
  // No move changes who's playing, or gives either of them a new hand.
  claim every method { @seed == old @seed and @neighbor == old @neighbor }
  claim every method { @rivals() == old @rivals() }
  // A letter that's put away adds one to the count, so it never comes back.
  claim every method {
    is_put_away = old @stage is :accused(_) and @stage is not :accused(_)
    @round() == old @round() + (if is_put_away { 1 } else { 0 })
  }
  // No move wins back a heart, makes the forger forget, or reopens a game that's over.
  claim every method { @hearts() <= old @hearts() }
  claim every method {
    every habit in old @learned { @learned.has(habit) }
  }
  claim every method {
    if old @stage is :ended { self == old self }
  }

pub Game is Json

pub fn Game.new(seed: Int, neighbor: Neighbor) -> Game {
  claim result.seed == seed and result.neighbor == neighbor
  claim result.stage is :reading and result.learned.is_empty() and result.hearts() == 3
  claim result.sheets_left() == 2 and result.traced.is_empty()

  Game { seed, neighbor }
}

fn is_every_habit(habits: [Habit]) -> Bool { Habit.all.all(habit => habits.has(habit)) }

pub fn Game.is_won(self) -> Bool {
  claim result == every habit: Habit { @learned.has(habit) }

  is_every_habit(@learned)
}

pub fn Game.unlearned(self) -> List<Habit> {
  claim every habit: Habit { result.has(habit) != @learned.has(habit) }

  Habit.all.filter(habit => not @learned.has(habit))
}

// How many letters have been put away.
pub fn Game.round(self) -> Size {
  claim result <= 8
  claim if @stage is :reading | :accused(_) { result < 8 }

  @learned.size + @misses
}

pub fn Game.hearts(self) -> Int {
  claim 0 <= result <= 3

  // A player with a letter to read has a heart to risk, and a game is lost just when they've none.
  claim if @stage is :reading | :practicing(_) { result > 0 }
  claim if @stage is :ended { @is_won() == (result > 0) }

  is_mistaken = @stage is :accused(place) and place != @forged()
  heart_count - @misses - (if is_mistaken { 1 } else { 0 })
}

pub fn Game.is_caught(self) -> Bool {
  claim result == (@stage is :accused(place) and place == @forged())

  // A player who has caught the forger always has a habit left to name.
  claim if result {
    any habit: Habit { not @learned.has(habit) }
  }

  @stage == :accused(@forged())
}

pub fn Game.sheets_left(self) -> Int {
  claim result == 2 - @sheets_used

  sheet_count - @sheets_used
}
