// A run of letters against one neighbor. It's won by exposing all six of their habits, and lost by
// three wrong accusations.
import json { Json }
import random
import ./habit { Habit }
import ./letter { Letter, Place, betrays, imitates, smudges_lie_under_shower }
import ./rain { Shower, rainy_letters }
import ./rivals { Neighbor, Rivals }
import ./wording { postscript_count }

pub const heart_count = 3
pub const sheet_count = 2

pub type Stage = reading | accused(Place) | practicing(Habit) | ended
pub Stage is Json

// The hands and the letters all follow from the seed, so they needn't be kept. A save is
// tested against the claims as it's read, and they allow just the games that play can reach.
pub type Game {
  pub readonly seed: Int,
  pub readonly neighbor: Neighbor,
  pub readonly learned: List<Habit> = [],
  // A wrong accusation is counted here once its letter has been put away.
  misses: Int where 0 <= it <= heart_count = 0,
  pub readonly stage: Stage = :reading,
  // The sheets of tracing paper that this game has spent, and the habits traced in this letter.
  pub readonly sheets_used: Int where 0 <= it <= sheet_count = 0,
  pub readonly traced: List<Habit> = [],
}
  claim Habit.all.all(habit => @learned.count(other => other == habit) <= 1)
  // No letter is on the table once the forger has nothing left to give them away.
  claim if @stage is :reading | :accused(_) {
    not is_every_habit(@learned) and @misses < heart_count
  }
  claim if @stage is :ended { is_every_habit(@learned) or @misses == heart_count }
  // The third miss ends a game at once, so it never comes before a lesson or a win.
  claim if @misses == heart_count { @stage is :ended and not is_every_habit(@learned) }
  // The forger practices the habit that was named last.
  claim if @stage is :practicing(habit) { @learned.last() == habit }
  // A tracing lasts until its letter's accusation, and is never of a copied habit or made twice.
  claim @stage is :reading or @traced.is_empty()
  claim Habit.all.all(habit => @traced.count(other => other == habit) <= 1)
  claim Habit.all.all(habit => not (@traced.has(habit) and @learned.has(habit)))
  // Each tracing took a sheet, and any other sheet went on a letter that's been judged.
  claim @traced.size <= @sheets_used
  claim if @stage is :reading and @learned.is_empty() and @misses == 0 {
    @traced.size == @sheets_used
  }
  // No sheet comes back, and no move traces a habit without spending one.
  claim every method { old @sheets_used <= @sheets_used <= 2 }
  claim every method {
    @traced.is_empty()
      or @traced == old @traced
      or (@traced.size == old @traced.size + 1 and @sheets_used == old @sheets_used + 1)
  }
  // No move changes who's playing, or gives either of them a new hand.
  claim every method { @seed == old @seed and @neighbor == old @neighbor }
  claim every method { @rivals() == old @rivals() }
  // A letter that's put away adds one to the count, so it never comes back.
  claim every method {
    is_put_away = old @stage is :accused(_) and @stage is not :accused(_)
    @round() == old @round() + (if is_put_away { 1 } else { 0 })
  }
  // No move wins back a heart, makes the forger forget, or reopens a game that's over.
  claim every method { @hearts() <= old @hearts() }
  claim every method {
    every habit in old @learned { @learned.has(habit) }
  }
  claim every method {
    if old @stage is :ended { self == old self }
  }

pub Game is Json

pub fn Game.new(seed: Int, neighbor: Neighbor) -> Game {
  claim result.seed == seed and result.neighbor == neighbor
  claim result.stage is :reading and result.learned.is_empty() and result.hearts() == 3
  claim result.sheets_left() == 2 and result.traced.is_empty()

  Game { seed, neighbor }
}

fn is_every_habit(habits: [Habit]) -> Bool { Habit.all.all(habit => habits.has(habit)) }

pub fn Game.is_won(self) -> Bool {
  claim result == every habit: Habit { @learned.has(habit) }

  is_every_habit(@learned)
}

pub fn Game.unlearned(self) -> List<Habit> {
  claim every habit: Habit { result.has(habit) != @learned.has(habit) }

  Habit.all.filter(habit => not @learned.has(habit))
}

// How many letters have been put away.
pub fn Game.round(self) -> Size {
  claim result <= 8
  claim if @stage is :reading | :accused(_) { result < 8 }

  @learned.size + @misses
}

pub fn Game.hearts(self) -> Int {
  claim 0 <= result <= 3

  // A player with a letter to read has a heart to risk, and a game is lost just when they've none.
  claim if @stage is :reading | :practicing(_) { result > 0 }
  claim if @stage is :ended { @is_won() == (result > 0) }

  is_mistaken = @stage is :accused(place) and place != @forged()
  heart_count - @misses - (if is_mistaken { 1 } else { 0 })
}

pub fn Game.is_caught(self) -> Bool {
  claim result == (@stage is :accused(place) and place == @forged())

  // A player who has caught the forger always has a habit left to name.
  claim if result {
    any habit: Habit { not @learned.has(habit) }
  }

  @stage == :accused(@forged())
}

// Each kind of choice draws on its own stream of numbers, so that none says anything of another.
table Choice | stream: Int {
  hands      | 100
  forgery    | 200
  penmanship | 300
  rain       | 400
}

pub proof fn streams_are_not_shared(game: Game, other: Game, one: Choice, another: Choice) {
  require one != another

  claim one.stream + game.round() != another.stream + other.round()
}

pub fn Game.rivals(self) -> Rivals {
  claim never panics

  var rng = random.stream(@seed, Choice.hands.stream)
  Rivals(@neighbor, edit rng)
}

fn Game.forged(self) -> Place {
  var rng = random.stream(@seed, Choice.forgery.stream + @round())
  rng.below(postscript_count)
}

// Neither the neighbor nor the way that the earlier letters went has any say in the pick.
pub proof fn pick_follows_seed_and_round(one: Game, other: Game) {
  require one.seed == other.seed and one.round() == other.round()

  claim one.forged() == other.forged()
}

// Whether a rainy letter is on the table.
pub fn Game.is_raining(self) -> Bool {
  claim result == (@stage is :reading | :accused(_) and @round() + 1 is 3 | 5 | 7)

  @stage is :reading | :accused(_) and rainy_letters.has(@round() + 1)
}

fn Game.shower(self) -> Shower {
  var rng = random.stream(@seed, Choice.rain.stream + @round())
  Shower(wording.deal(@seed, @round()), edit rng)
}

// The letter as it left the pen, before any rain.
fn Game.dry_letter(self) -> Letter {
  proved require @stage is :reading | :accused(_)

  var rng = random.stream(@seed, Choice.penmanship.stream + @round())
  Letter(wording.deal(@seed, @round()), @rivals(), @learned, @forged(), edit rng)
}

// The letter that's on the table, if there is one.
pub fn Game.letter(self) -> Letter? {
  claim (result is not none) == (@stage is :reading | :accused(_))
  claim if result is some(letter) {
    letter.forged == @forged() and letter.writer == @rivals().writer
  }

  claim if result is some(letter) { letter.says(wording.deal(@seed, @round())) }

  // The forger imitates every habit that they've been told of, and no other.
  claim if result is some(letter) {
    every habit: Habit {
      forgery = letter.postscripts[letter.forged]
      if @learned.has(habit) {
        imitates(forgery, habit, letter.writer)
      } else {
        betrays(forgery, habit, letter.writer)
      }
    }
  }

  // Each habit of the forgery is the neighbor's own until it's been learned.
  claim if result is some(letter) {
    every habit: Habit {
      @learned.has(habit) or imitates(letter.postscripts[letter.forged], habit, @rivals().neighbor)
    }
  }

  // Rain smudges two long words of a rainy letter, and changes nothing else.
  claim if result is some(letter) {
    if @is_raining() {
      letter.is_rained_on(@dry_letter(), @shower())
        and @shower().hits_two_words(wording.deal(@seed, @round()))
    } else {
      letter == @dry_letter() and letter.is_dry()
    }
  }

  if @stage is :practicing(_) | :ended { return none }
  if not @is_raining() { return @dry_letter() }
  @dry_letter().rained_on(wording.deal(@seed, @round()), @shower())
}

// A letter's smudges never move. No move, no neighbor and no lesson has any say in them.
pub proof fn smudges_follow_seed_and_round(one: Game, other: Game, passage: Int, index: Int) {
  require one.seed == other.seed and one.round() == other.round() and 0 <= passage <= 5

  claim if one.letter() is some(first) and other.letter() is some(second) {
    first.passage(passage).get(index)?.is_smudged == second.passage(passage).get(index)?.is_smudged
  }

  first = one.letter() else return
  second = other.letter() else return
  prove one.is_raining() == other.is_raining()
  prove first.passage(passage).size == second.passage(passage).size
  if not (0 <= index < first.passage(passage).size) { return }
  if one.is_raining() {
    smudges_lie_under_shower(first, one.dry_letter(), one.shower(), passage, index)
    smudges_lie_under_shower(second, other.dry_letter(), other.shower(), passage, index)
  } else {
    prove not first.passage(passage)[index].is_smudged
    prove not second.passage(passage)[index].is_smudged
  }
}

pub fn Game.sheets_left(self) -> Int {
  claim result == 2 - @sheets_used

  sheet_count - @sheets_used
}

pub table Hindrance | reason: Str {
  traced            | "Already traced"
  copied            | "Already copied"
  no_sheets         | "No sheets left"
}

// The first reason that this habit can't be traced, if there is one.
pub fn Game.hindrance(self, habit: Habit) -> Hindrance? {
  claim (result == :traced) == @traced.has(habit)
  claim (result == :copied) == @learned.has(habit)
  claim (result is none)
    == (not @traced.has(habit) and not @learned.has(habit) and @sheets_used < 2)

  if @traced.has(habit) { return :traced }
  if @learned.has(habit) { return :copied }
  if @sheets_left() == 0 { return :no_sheets }
  none
}

// Spends a sheet on a habit of the letter that's being read.
pub fn Game.trace(edit self, habit: Habit) {
  claim if old @stage is :reading and old @hindrance(habit) is none {
    @traced == old @traced + [habit] and @sheets_used == old @sheets_used + 1
  } else {
    self == old self
  }

  // It changes nothing else that's at stake.
  claim @letter() == old @letter() and @hearts() == old @hearts()
  claim @learned == old @learned and @stage == old @stage and @misses == old @misses

  if @stage is not :reading or @hindrance(habit) is not none { return }
  @sheets_used += 1
  @traced.push(habit)
}

// Nor does it tell later. Every letter is the same whether or not any tracing paper was used.
pub proof fn letters_ignore_tracing(one: Game, other: Game) {
  require one.seed == other.seed and one.neighbor == other.neighbor
  require one.learned == other.learned and one.misses == other.misses and one.stage == other.stage

  claim one.letter() == other.letter() and one.hearts() == other.hearts()
}

// A letter allows one accusation, which can't be taken back.
pub fn Game.accuse(edit self, place: Place) {
  claim if old @stage is :reading {
    self == Game { ..old self, stage: :accused(place), traced: [] }
  } else {
    self == old self
  }

  // It costs one heart if it's wrong, and nothing if it's right.
  claim if old @letter() is some(letter) and old @stage is :reading {
    @is_caught() == (place == letter.forged)
      and @hearts() == old @hearts() - (if place == letter.forged { 0 } else { 1 })
  }

  // The letter isn't changed behind the player's back.
  claim @letter() == old @letter()

  if @stage is not :reading { return }
  @stage = :accused(place)
  @traced.clear()
}

pub fn Game.can_teach(self, habit: Habit) -> Bool { @is_caught() and not @learned.has(habit) }

// The player says which habit gave the forger away, and the forger learns it.
pub fn Game.teach(edit self, habit: Habit) {
  claim if old @stage == :accused(old @forged()) and not old @learned.has(habit) {
    @learned == old @learned + [habit] and @stage == :practicing(habit) and @misses == old @misses
  } else {
    self == old self
  }

  claim @hearts() == old @hearts() and @sheets_used == old @sheets_used

  if not @can_teach(habit) { return }
  @learned.push(habit)
  @stage = :practicing(habit)
}

// Goes on from a wrong accusation or from a lesson, to the next letter or the ending.
pub fn Game.move_on(edit self) {
  claim @learned == old @learned and @sheets_used == old @sheets_used

  // It costs nothing beyond the heart that a wrong accusation has already cost.
  claim @hearts() == old @hearts()

  // A letter can't be skipped, and nor can a lesson.
  claim if old @stage is :reading or old @is_caught() {
    self == old self
  } else {
    @stage == if @is_won() or @hearts() == 0 { :ended } else { :reading }
  }

  match @stage {
    :accused(_) if not @is_caught() => @misses += 1
    :practicing(_) => {}
    else => return
  }

  @stage = if is_every_habit(@learned) or @misses == heart_count { :ended } else { :reading }
}
