import random
import ./hand { transcript }

fn sample(seed: Int, learned: [Habit], forged: Place) -> Letter {
  var rng = random.new(seed)
  Letter(wording.deal(seed, 0), Rivals(:vesper, edit rng), learned, forged, edit rng)
}

// An examiner who knows nothing of the hands, and only measures what's on the page.
fn odd_places(letter: Letter, habit: Habit) -> List<Int> {
  levels = letter.note.map(mark => mark.form.level(habit))
  average = levels.sum() / levels.size
  var found = List<Int>()
  for place, marks in letter.postscripts {
    if marks.any(mark => (mark.form.level(habit) - average).abs() > 10) { found.push(place) }
  }

  found
}

test "measuring the one habit that's left finds the forgery and nothing else" (
  seed: Int,
  forged: Place,
  left: Habit,
) {
  letter = sample(seed, Habit.all.filter(habit => habit != left), forged)
  for habit in Habit.all {
    expected: List<Int> = if habit == left { [forged] } else { [] }
    expect odd_places(letter, habit) == expected
  }
}

test "the words stay put when another postscript is the forged one" (
  seed: Int,
  one: Place,
  other: Place,
) {
  words = sample(seed, [], one).postscripts.map(marks => transcript(marks))
  expect words == sample(seed, [], other).postscripts.map(marks => transcript(marks))
}

// How each character of a line departs from the first one, in size and in each habit.
fn wobble(marks: [Mark]) -> List<(Int, List<Int>)> {
  first = marks[0].form
  marks.map(
    mark => (mark.swell, Habit.all.map(habit => mark.form.level(habit) - first.level(habit)))
  )
}

test "every line varies naturally, and just as much when it's the forged one" (
  seed: Int,
  one: Place,
  other: Place,
) {
  (letter, twin) = (sample(seed, [:loops], one), sample(seed, [:loops], other))
  for place, marks in letter.postscripts {
    expect wobble(marks) == wobble(twin.postscripts[place])
    expect marks.any(mark => mark.swell != marks[0].swell)
    for habit in Habit.all {
      expect marks.any(mark => mark.form.level(habit) != marks[0].form.level(habit))
    }
  }
}
