import random
import ./game { Game }
import ./helpers/games { after_lessons, letter_of }
import ./helpers/smudges { wet_stocking }
import ./rivals { Rivals }
import ./wording { Wording, postscript_count }

const note = "Posy, we all kept a black figure, and so much love. Silas"

fn sample() -> Letter {
  var rng = random.new(1)
  wording = Wording {
    note,
    postscripts: [
      "P.S. a light.",
      "P.S. hit the big bell.",
      "P.S. a tiny bell.",
      "P.S. a gift.",
      "P.S. a fight.",
    ],
  }

  Letter(wording, Rivals(:pruitt, edit rng), [], 1, edit rng)
}

fn sources(clippings: [Clipping]) -> List<(Int, Int)> {
  clippings.map(clipping => (clipping.passage, clipping.index))
}

test "the forgery's characters are stacked with their matches from everywhere else" {
  found = stacks(sample(), 1, :loops)
  expect found.map(stack => stack.character).utf8_lossy() == "bhl"
  expect sources(found[0].questioned) == [(1, 13), (1, 17)]
  expect sources(found[0].genuine) == [(5, 20), (2, 12)]
}

test "an innocent line is compared with neither itself nor the forgery" {
  found = stacks(sample(), 2, :loops)
  expect found.map(stack => stack.character).utf8_lossy() == "lb"
  expect sources(found[1].genuine) == [(5, 20)]
}

test "there's always something to stack, and only the forger's unlearned habits stand out" (
  seed: Int,
  learned: Habit,
) {
  game = after_lessons(Game(seed, :vesper), [learned])
  letter = letter_of(game)
  own = game.rivals().neighbor.usual

  for place in 0..postscript_count {
    for habit in Habit.all {
      expected: Finding = if place != letter.forged or habit == learned {
        :normal
      } else if own.level(habit) < letter.writer.usual.level(habit) {
        :less
      } else {
        :more
      }

      found = stacks(letter, place, habit)
      expect not found.is_empty() and found.all(stack => not stack.genuine.is_empty())
      expect found.all(stack => stack.finding(habit, letter.writer) == expected)
    }
  }
}

test "neither side of a stack has a character from a smudged word" {
  // No. 5 is "P.S. your singing frightens the cat.", whose only f is in "frightens".
  found = stacks(wet_stocking("blue", 4, "frightens"), 4, :loops)
  expect found.map(stack => stack.character).utf8_lossy() == "h"
  expect sources(found[0].questioned) == [(4, 29)]

  tails = stacks(wet_stocking("stocking", 1, "hiding"), 4, :tails)[0]
  expect sources(tails.questioned) == [(4, 13), (4, 16), (4, 21)]
  expect sources(tails.genuine)
    == [(5, 63), (5, 77), (5, 87), (0, 14), (0, 33), (2, 17), (3, 16), (3, 21)]
}
