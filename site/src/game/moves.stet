// The moves: tracing, accusing, naming a habit and going on.
part of game

pub table Hindrance | reason: Str {
  traced            | "Already traced"
  copied            | "Already copied"
  no_sheets         | "No sheets left"
}

// The first reason that this habit can't be traced, if there is one.
pub fn Game.hindrance(self, habit: Habit) -> Hindrance? {
  claim (result == :traced) == @traced.has(habit)
  claim (result == :copied) == @learned.has(habit)
  claim (result is none)
    == (not @traced.has(habit) and not @learned.has(habit) and @sheets_used < 2)

  if @traced.has(habit) { return :traced }
  if @learned.has(habit) { return :copied }
  if @sheets_left() == 0 { return :no_sheets }
  none
}

// Spends a sheet on a habit of the letter that's being read.
pub fn Game.trace(edit self, habit: Habit) {
  claim if old @stage is :reading and old @hindrance(habit) is none {
    @traced == old @traced + [habit] and @sheets_used == old @sheets_used + 1
  } else {
    self == old self
  }

  // It changes nothing else that's at stake.
  claim @letter() == old @letter() and @hearts() == old @hearts()
  claim @learned == old @learned and @stage == old @stage and @misses == old @misses

  if @stage is not :reading or @hindrance(habit) is not none { return }
  @sheets_used += 1
  @traced.push(habit)
}

// A letter allows one accusation, which can't be taken back.
pub fn Game.accuse(edit self, place: Place) {
  claim if old @stage is :reading {
    self == Game { ..old self, stage: :accused(place), traced: [] }
  } else {
    self == old self
  }

  // It costs one heart if it's wrong, and nothing if it's right.
  claim if old @letter() is some(letter) and old @stage is :reading {
    @is_caught() == (place == letter.forged)
      and @hearts() == old @hearts() - (if place == letter.forged { 0 } else { 1 })
  }

  // The letter isn't changed behind the player's back.
  claim @letter() == old @letter()

  if @stage is not :reading { return }
  @stage = :accused(place)
  @traced.clear()
}

pub fn Game.can_teach(self, habit: Habit) -> Bool { @is_caught() and not @learned.has(habit) }

// The player says which habit gave the forger away, and the forger learns it.
pub fn Game.teach(edit self, habit: Habit) {
  claim if old @stage == :accused(old @forged()) and not old @learned.has(habit) {
    @learned == old @learned + [habit] and @stage == :practicing(habit) and @misses == old @misses
  } else {
    self == old self
  }

  claim @hearts() == old @hearts() and @sheets_used == old @sheets_used

  if not @can_teach(habit) { return }
  @learned.push(habit)
  @stage = :practicing(habit)
}

// Goes on from a wrong accusation or from a lesson, to the next letter or the ending.
pub fn Game.move_on(edit self) {
  claim @learned == old @learned and @sheets_used == old @sheets_used

  // It costs nothing beyond the heart that a wrong accusation has already cost.
  claim @hearts() == old @hearts()

  // A letter can't be skipped, and nor can a lesson.
  claim if old @stage is :reading or old @is_caught() {
    self == old self
  } else {
    @stage == if @is_won() or @hearts() == 0 { :ended } else { :reading }
  }

  match @stage {
    :accused(_) if not @is_caught() => @misses += 1
    :practicing(_) => {}
    else => return
  }

  @stage = if is_every_habit(@learned) or @misses == heart_count { :ended } else { :reading }
}
