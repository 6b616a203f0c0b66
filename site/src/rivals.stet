// The two hands in a game: the true writer's, and the neighbor's who is trying to pass for him.
import json { Json }
import random { Rng }
import ./habit { Form, Habit }
import ./hand { Hand, sway }

// However the two hands vary, this many levels stay clear between their ranges.
pub const clearance = 8

type Gap = Int where 2 * sway + clearance <= it <= 40

// The gap is how far each of a neighbor's own habits is from the true writer's.
pub table Neighbor | called: Str     | gap: Gap {
  pruitt           | "Mrs. Pruitt"   | 36
  finch            | "Mr. Finch"     | 27
  vesper           | "Madame Vesper" | 20
}

pub Neighbor is Json

pub type Rivals { pub readonly writer: Hand, pub readonly neighbor: Hand }
  claim every habit: Habit { are_apart(@writer, @neighbor, habit) }

pub spec fn are_apart(one: Hand, other: Hand, habit: Habit) -> Bool {
  one.most(habit) + clearance <= other.least(habit)
    or other.most(habit) + clearance <= one.least(habit)
}

pub fn Rivals.new(neighbor: Neighbor, edit rng: Rng) -> Rivals {
  writer = Form.of(_ => rng.between(22, 78))
  own = Form.of(habit => away_from(writer.level(habit), neighbor.gap, edit rng))
  Rivals { writer: Hand(writer), neighbor: Hand(own) }
}

// Goes up or down at random, unless only one way has room.
fn away_from(level: Int, gap: Gap, edit rng: Rng) -> Int {
  can_rise = level + gap <= 100 - sway
  can_fall = level - gap >= sway
  if can_rise and (not can_fall or rng.chance(0.5)) { level + gap } else { level - gap }
}

// The hand that the neighbor forges in: the writer's for each habit learned, and else their own.
pub fn Rivals.forging_hand(self, learned: [Habit]) -> Hand {
  claim every habit: Habit {
    model = if learned.has(habit) { @writer } else { @neighbor }
    result.usual.level(habit) == model.usual.level(habit)
  }

  (copied, own) = (@writer.usual, @neighbor.usual)
  Hand(Form.of(habit => if learned.has(habit) { copied.level(habit) } else { own.level(habit) }))
}
