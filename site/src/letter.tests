import random
import ./hand { transcript }

fn sample(seed: Int, learned: [Habit], forged: Place) -> Letter {
  var rng = random.new(seed)
  Letter(wording.deal(seed, 0), Rivals(:vesper, edit rng), learned, forged, edit rng)
}

// An examiner who knows nothing of the hands, and only measures what's on the page.
fn odd_places(letter: Letter, habit: Habit) -> List<Int> {
  levels = letter.note.map(mark => mark.form.level(habit))
  average = levels.sum() / levels.size
  var found = List<Int>()
  for place, marks in letter.postscripts {
    if marks.any(mark => (mark.form.level(habit) - average).abs() > 10) { found.push(place) }
  }

  found
}

test "measuring the one habit that's left finds the forgery and nothing else" (
  seed: Int,
  forged: Place,
  left: Habit,
) {
  letter = sample(seed, Habit.all.filter(habit => habit != left), forged)
  for habit in Habit.all {
    expected: List<Int> = if habit == left { [forged] } else { [] }
    expect odd_places(letter, habit) == expected
  }
}

test "the words stay put when another postscript is the forged one" (
  seed: Int,
  one: Place,
  other: Place,
) {
  words = sample(seed, [], one).postscripts.map(marks => transcript(marks))
  expect words == sample(seed, [], other).postscripts.map(marks => transcript(marks))
}
