import random

fn middling() -> Hand { Hand(Form.of(_ => 50)) }

test "a hand writes the words that it's given" (seed: Int) {
  var rng = random.new(seed)
  expect transcript(middling().write("Dearest Posy,", edit rng)) == "Dearest Posy,"
  expect middling().write("", edit rng).is_empty()
}

test "every habit varies over the whole of its normal range, and no further" {
  var rng = random.new(1)
  var marks = List<Mark>()
  for _ in 0..60 { marks.append(middling().write("lilt lilt lilt", edit rng)) }

  habit = each(Habit.all)
  levels = marks.map(mark => mark.form.level(habit))
  expect (levels.min(), levels.max()) == (some(44), some(56))
}

test "a character is normal at the ends of the range, and not beyond them" {
  hand = middling()
  normal = [43, 44, 56, 57].map(level => hand.is_normal(:loops, Mark {
    character: 'l',
    form: Form { ..hand.usual, loops: level },
  }))

  expect normal == [false, true, true, false]
}
