// Finds the matching letters to lift out of the page and stack.
import ./habit { Habit }
import ./hand { Hand, Mark }
import ./letter { Letter, Place, note_passage }

// A letter that's lifted out, and where it came from.
pub data Clipping { passage: Int, index: Int, mark: Mark }

// Each time that one postscript uses a letter, beside each time that the true writer does
// elsewhere.
pub data Stack { key letter: u8, questioned: List<Clipping>, genuine: List<Clipping> }

fn clip(marks: [Mark], passage: Int, letter: u8) -> List<Clipping> {
  claim result.size == marks.count(mark => mark.letter == letter)
  claim every clipping in result {
    clipping.passage == passage
      and clipping.mark.letter == letter
      and 0 <= clipping.index < marks.size
      and clipping.mark == marks[clipping.index]
  }

  var clippings = List<Clipping>()
  for index, mark in marks {
    if mark.letter == letter { clippings.push(Clipping { passage, index, mark }) }
  }

  clippings
}

spec fn is_from(source: Letter, clipping: Clipping) -> Bool {
  0 <= clipping.passage <= note_passage
    and source.passage(clipping.passage).get(clipping.index) == clipping.mark
}

fn Stack.new(source: Letter, place: Place, letter: u8) -> Stack {
  claim every clipping in result.questioned {
    clipping.mark.letter == letter and clipping.passage == place
  }

  // Each clipping really is the mark at the spot that it names.
  claim every clipping in result.questioned { is_from(source, clipping) }
  claim every clipping in result.genuine { is_from(source, clipping) }

  // Nothing that the forger wrote is ever held up as genuine.
  claim every clipping in result.genuine {
    clipping.mark.letter == letter
      and clipping.passage != place
      and clipping.passage != source.forged
  }

  // A letter from the forgery always has something to be compared with.
  claim if place == source.forged and not result.questioned.is_empty() {
    not result.genuine.is_empty()
  }

  var genuine = clip(source.note, note_passage, letter)
  for other, marks in source.postscripts {
    if other != place and other != source.forged { genuine.append(clip(marks, other, letter)) }
  }

  Stack { letter, questioned: clip(source.postscripts[place], place, letter), genuine }
}

// A stack for each letter of this postscript that shows the habit, with the commonest first.
pub fn stacks(source: Letter, place: Place, habit: Habit) -> List<Stack> {
  all = habit.letters.bytes.map(letter => Stack(source, place, letter))
  all.filter(stack => not stack.questioned.is_empty()).sorted_by(stack => -stack.questioned.size)
}

// Where a stack's questioned letters fall, against the true writer's normal range.
pub type Finding = less | normal | more

pub fn Stack.finding(self, habit: Habit, writer: Hand) -> Finding {
  levels = @questioned.map(clipping => clipping.mark.form.level(habit))
  if levels.any(level => level < writer.least(habit)) {
    :less
  } else if levels.any(level => level > writer.most(habit)) {
    :more
  } else {
    :normal
  }
}
