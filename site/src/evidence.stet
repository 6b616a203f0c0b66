// Finds the matching characters to lift out of the page and stack.
import ./habit { Habit }
import ./hand { Hand, Mark }
import ./letter { Letter, Place, note_passage }

// A character that's lifted out, and where it came from.
pub data Clipping { passage: Int, index: Int, mark: Mark }

// Each time that one postscript uses a character, beside each time that the true writer does
// elsewhere.
pub data Stack { key character: u8, questioned: List<Clipping>, genuine: List<Clipping> }

// Each use of a character in a passage, from first to last. One that's smudged doesn't count.
pub fn clip(marks: [Mark], passage: Int, character: u8) -> List<Clipping> {
  claim result.size == marks.count(mark => mark.reads_as(character))
  claim every clipping in result {
    clipping.passage == passage
      and clipping.mark.reads_as(character)
      and 0 <= clipping.index < marks.size
      and clipping.mark == marks[clipping.index]
  }

  claim has_each(result, marks, passage, character) and has_none_twice(result)

  var clippings = List<Clipping>()
  for index, mark in marks {
    if mark.reads_as(character) { clippings.push(Clipping { passage, index, mark }) }
  }

  clippings
}

spec fn is_from(letter: Letter, clipping: Clipping) -> Bool {
  0 <= clipping.passage <= note_passage
    and letter.passage(clipping.passage).get(clipping.index) == clipping.mark
}

// Each use of the character in this passage has been lifted out.
spec fn has_each(clippings: [Clipping], marks: [Mark], passage: Int, character: u8) -> Bool {
  every index in 0..marks.size {
    not marks[index].reads_as(character)
      or any clipping in clippings { clipping.passage == passage and clipping.index == index }
  }
}

spec fn has_none_twice(clippings: [Clipping]) -> Bool {
  every later in 0..clippings.size {
    every earlier in 0..later {
      (one, other) = (clippings[earlier], clippings[later])
      one.passage != other.passage or one.index != other.index
    }
  }
}

// Each clipping is the stack's character, and really is the mark at the spot that it names. Nothing
// that the forger wrote is ever held up as genuine, and no line is compared with itself.
spec fn Stack.is_honest(self, letter: Letter, place: Place) -> Bool {
  (every clipping in @questioned {
    is_from(letter, clipping) and clipping.mark.reads_as(@character) and clipping.passage == place
  })
    and every clipping in @genuine {
      is_from(letter, clipping)
        and clipping.mark.reads_as(@character)
        and clipping.passage != place
        and clipping.passage != letter.forged
    }
}

spec fn Stack.is_complete(self, letter: Letter, place: Place) -> Bool {
  has_each(@questioned, letter.postscripts[place], place, @character)
    and has_each(@genuine, letter.note, note_passage, @character)
    and every other in 0..letter.postscripts.size {
      other == place
        or other == letter.forged
        or has_each(@genuine, letter.postscripts[other], other, @character)
    }
}

fn Stack.new(letter: Letter, place: Place, character: u8) -> Stack {
  claim result.character == character
  claim result.is_honest(letter, place)
  claim result.is_complete(letter, place)
  claim has_none_twice(result.questioned) and has_none_twice(result.genuine)

  // A questioned character always has something to be compared with.
  claim result.questioned.is_empty() or not result.genuine.is_empty()

  var genuine = clip(letter.note, note_passage, character)
  for other, marks in letter.postscripts {
    if other != place and other != letter.forged { genuine.append(clip(marks, other, character)) }
  }

  Stack { character, questioned: clip(letter.postscripts[place], place, character), genuine }
}

// A stack for each character of this postscript that shows the habit, with the commonest first.
pub fn stacks(letter: Letter, place: Place, habit: Habit) -> List<Stack> {
  claim never panics
  claim every stack in result { stack.is_honest(letter, place) }
  claim every stack in result { stack.is_complete(letter, place) }
  claim every stack in result {
    has_none_twice(stack.questioned) and has_none_twice(stack.genuine)
  }

  // Nothing from a smudged word is lifted.
  claim every stack in result {
    (every clipping in stack.questioned { not clipping.mark.is_smudged })
      and every clipping in stack.genuine { not clipping.mark.is_smudged }
  }

  // There's always something to show, and something to show it beside.
  claim not result.is_empty()
  claim every stack in result {
    not stack.questioned.is_empty() and not stack.genuine.is_empty()
  }

  claim every stack in result { habit.shows_in(stack.character) }
  claim every mark in letter.postscripts[place] {
    if mark.shows(habit) {
      any stack in result { stack.character == mark.character }
    }
  }

  claim every i in 1..result.size { result[i - 1].questioned.size >= result[i].questioned.size }

  all = habit.characters.bytes.map(character => Stack(letter, place, character))

  // Each legible character of the line is in one of them.
  prove every mark in letter.postscripts[place] {
    if mark.shows(habit) {
      any stack in all {
        stack.character == mark.character and not stack.questioned.is_empty()
      }
    }
  }

  all.filter(stack => not stack.questioned.is_empty()).sorted_by(stack => -stack.questioned.size)
}

// Where a stack's questioned characters fall, against the true writer's normal range.
pub type Finding = less | normal | more

pub fn Stack.finding(self, habit: Habit, writer: Hand) -> Finding {
  claim (result == :normal)
    == every clipping in @questioned { writer.is_normal(habit, clipping.mark) }
  claim (result == :less)
    == any clipping in @questioned { clipping.mark.form.level(habit) < writer.least(habit) }

  levels = @questioned.map(clipping => clipping.mark.form.level(habit))
  if levels.any(level => level < writer.least(habit)) {
    :less
  } else if levels.any(level => level > writer.most(habit)) {
    :more
  } else {
    :normal
  }
}

// What the light table says is true of the whole line, whichever of its stacks is showing.
pub proof fn findings_are_true(letter: Letter, place: Place, habit: Habit, stack: Stack) {
  require stacks(letter, place, habit).has(stack)

  // A line that Silas wrote is never called unlike his.
  claim if place != letter.forged { stack.finding(habit, letter.writer) == :normal }
  claim every mark in letter.postscripts[place] {
    match stack.finding(habit, letter.writer) {
      :less => mark.form.level(habit) < letter.writer.least(habit)
      :normal => letter.writer.is_normal(habit, mark)
      :more => mark.form.level(habit) > letter.writer.most(habit)
    }
  }

  // A habit is off in all of a line or in none of it, so one clipping speaks for the rest.
  marks = letter.postscripts[place]
  prove stack.is_honest(letter, place) and not stack.questioned.is_empty()
  prove marks.get(stack.questioned[0].index) == stack.questioned[0].mark
}
