// A writer's hand: steady habits, and the natural variation around them.
import random { Rng }
import ./habit { Form, Habit }

// A whole passage drifts a little, as a mood does, and each character in it strays a little more.
const most_drift = 3
const most_stray = 3

// The furthest that any character is from its writer's usual level.
pub const sway = most_drift + most_stray

pub type Hand { pub readonly usual: Form }
  claim every habit: Habit { sway <= @usual.level(habit) <= 100 - sway }

// One written character. Its `swell` makes its body a few percent larger or smaller, which is no
// habit and tells nothing about the writer.
pub data Mark { character: u8, form: Form, swell: Int = 0, is_smudged: Bool = false }

// A smudged mark is no evidence. It's no use of any character, and shows no habit.
pub fn Mark.reads_as(self, character: u8) -> Bool {
  claim if @is_smudged { not result } else { result == (@character == character) }

  not @is_smudged and @character == character
}

pub fn Mark.shows(self, habit: Habit) -> Bool {
  claim if @is_smudged { not result } else { result == habit.shows_in(@character) }

  not @is_smudged and habit.shows_in(@character)
}

pub const most_swell = 6

pub fn Hand.new(usual: Form) -> Hand {
  proved require every habit: Habit { sway <= usual.level(habit) <= 100 - sway }

  Hand { usual }
}

// The two ends of the writer's normal range.
pub fn Hand.least(self, habit: Habit) -> Int {
  claim result == @usual.level(habit) - 6

  @usual.level(habit) - sway
}

pub fn Hand.most(self, habit: Habit) -> Int {
  claim result == @usual.level(habit) + 6

  @usual.level(habit) + sway
}

pub fn Hand.is_normal(self, habit: Habit, mark: Mark) -> Bool {
  claim result == ((mark.form.level(habit) - @usual.level(habit)).abs() <= 6)

  @least(habit) <= mark.form.level(habit) <= @most(habit)
}

// This hand, with one habit moved part of the way toward another hand's.
pub fn Hand.borrowing(self, habit: Habit, other: Hand, percent: Int) -> Hand {
  require 0 <= percent <= 100

  level = (@usual.level(habit) * (100 - percent) + other.usual.level(habit) * percent) / 100
  usual = @usual
  Hand(Form.of(each => if each == habit { level } else { usual.level(each) }))
}

pub spec fn Hand.could_write(self, marks: [Mark]) -> Bool {
  every mark in marks {
    every habit: Habit { @is_normal(habit, mark) }
  }
}

pub spec fn spells(marks: [Mark], text: [u8]) -> Bool {
  marks.size == text.size and every i in 0..text.size { marks[i].character == text[i] }
}

pub spec fn is_dry(marks: [Mark]) -> Bool {
  every mark in marks { not mark.is_smudged }
}

pub fn Hand.write(self, text: Str, edit rng: Rng) -> List<Mark> {
  claim spells(result, text.bytes) and is_dry(result)
  claim @could_write(result)

  mood = varied(@usual, most_drift, edit rng)
  var marks = List<Mark>()
  for character in text.bytes {
    form = varied(mood, most_stray, edit rng)
    marks.push(Mark { character, form, swell: rng.between(-most_swell, most_swell) })
  }

  marks
}

fn varied(form: Form, most: u8, edit rng: Rng) -> Form {
  claim every habit: Habit { (result.level(habit) - form.level(habit)).abs() <= most }

  Form.of(habit => form.level(habit) + rng.between(-Int(most), most))
}

// The words that some marks spell, for anyone who can't see the ink.
pub fn transcript(marks: [Mark]) -> Text { marks.map(mark => mark.character).utf8_lossy() }
