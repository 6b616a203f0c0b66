// Finds the characters to set side by side under the magnifying glass. It goes by the words alone,
// passes over a smudged one, and never asks which line is forged.
import ./evidence { Clipping, clip }
import ./habit { Habit }
import ./hand { Mark }
import ./letter { Letter, Place, note_passage }

pub const pane_room = 2

// How many of the postscripts have this character.
fn spread(letter: Letter, character: u8) -> Int {
  claim result == letter.postscripts.count(marks => marks.any(mark => mark.reads_as(character)))

  letter.postscripts.count(marks => marks.any(mark => mark.reads_as(character)))
}

// The characters that the glass offers for a habit.
pub fn characters(letter: Letter, habit: Habit) -> List<u8> {
  claim never panics
  claim every character: u8 {
    result.has(character) == (habit.shows_in(character) and spread(letter, character) > 0)
  }

  // Those in the most postscripts come first, with ties in alphabetical order.
  claim every i in 1..result.size {
    (earlier, later) = (spread(letter, result[i - 1]), spread(letter, result[i]))
    earlier > later or (earlier == later and result[i - 1] < result[i])
  }

  offered = habit.characters.bytes.filter(character => spread(letter, character) > 0)
  offered.sorted_by(character => (-spread(letter, character), character))
}

// These are the passage's own marks, and are its first uses of the character, with none skipped.
spec fn are_first_uses(clippings: [Clipping], marks: [Mark], passage: Int, character: u8) -> Bool {
  every nth in 0..clippings.size {
    clipping = clippings[nth]
    clipping.passage == passage
      and marks.get(clipping.index) == clipping.mark
      and clipping.mark.reads_as(character)
      and marks[..clipping.index].count(mark => mark.reads_as(character)) == nth
  }
}

// What a passage's pane shows.
pub fn pane(letter: Letter, passage: Int, character: u8) -> List<Clipping> {
  require 0 <= passage <= 5
  claim never panics
  claim result.size == min(2, letter.passage(passage).count(mark => mark.reads_as(character)))
  claim are_first_uses(result, letter.passage(passage), passage, character)
  claim every clipping in result { not letter.passage(passage)[clipping.index].is_smudged }

  var uses = clip(letter.passage(passage), passage, character)
  uses.truncate(min(pane_room, uses.size))
  uses
}

// What's on the tracing paper: every use of the character in the note, and nothing else.
pub fn tracing(letter: Letter, character: u8) -> List<Clipping> {
  claim never panics
  claim result.size == letter.note.count(mark => mark.reads_as(character))
  claim are_first_uses(result, letter.note, note_passage, character)
  claim every clipping in result { not letter.note[clipping.index].is_smudged }

  // A sheet is never spent on a blank.
  claim if spread(letter, character) > 0 { not result.is_empty() }

  clip(letter.note, note_passage, character)
}

// Whichever habit is left to give the forgery away, the glass can show it.
pub proof fn no_postscript_is_left_out(letter: Letter, habit: Habit, place: Place) {
  claim any character in characters(letter, habit) { not pane(letter, place, character).is_empty() }

  // The line has a character that shows the habit, and that one is offered.
  marks = letter.postscripts[place]
  telling = marks.first_where(mark => mark.shows(habit)) else return
  prove spread(letter, telling.character) > 0
  prove not pane(letter, place, telling.character).is_empty()
}
