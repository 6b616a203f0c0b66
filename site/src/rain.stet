// Where the rain lands on a letter. It goes by the words alone, and never asks who wrote them.
import random { Rng }
import ./habit { Habit }
import ./letter { Place }
import ./wording { Wording, postscript_count, shared_characters }

// A word's punctuation doesn't count toward its length.
const least_length = 4

// The letters that it rains on, as they're numbered on the page.
pub const rainy_letters = [3, 5, 7]

// The characters of a passage that one drop wets, from `start` up to `end`.
pub data Splash { start: Int, end: Int }

pub fn Splash.covers(self, index: Int) -> Bool {
  claim result == (index >= @start and index <= @end - 1)

  @start <= index < @end
}

// One whole word, with four characters or more besides its punctuation.
spec fn Splash.is_long_word(self, text: [u8]) -> Bool {
  0 <= @start < @end <= text.size
    and (@start == 0 or text[@start - 1].is_space())
    and (@end == text.size or text[@end].is_space())
    and (every index in @start..@end { not text[index].is_space() })
    and text[@start..@end].count(character => character.is_letter()) >= 4
}

fn long_words(text: [u8]) -> List<Splash> {
  claim every word in result { word.is_long_word(text) }

  var found = List<Splash>(), start = 0
  for end in 0..=text.size {
    if end < text.size and not text[end].is_space() { continue }
    length = text[start..end].count(character => character.is_letter())
    if length >= least_length { found.push(Splash { start, end }) }
    start = end + 1
  }

  found
}

// Whether any of these characters is left dry.
fn Splash.leaves(self, text: [u8], wanted: [u8]) -> Bool {
  claim result == any index in 0..text.size { not @covers(index) and wanted.has(text[index]) }

  for index, character in text {
    if not @covers(index) and wanted.has(character) { return true }
  }

  false
}

// A note can spare a word between its greeting and its signature, so long as the rest of it has a
// match for every character of a postscript.
pub fn spare_in_note(note: [u8]) -> List<Splash> {
  long_words(note).filter(
    word => note[..word.start].has('\n')
      and note[word.end..].has('\n')
      and shared_characters.bytes.all(character => word.leaves(note, [character]))
  )
}

// A postscript can spare a word so long as the rest of it shows every habit.
pub fn spare_in_postscript(line: [u8]) -> List<Splash> {
  long_words(line).filter(word => Habit.all.all(habit => word.leaves(line, habit.characters.bytes)))
}

// The two drops that land on a rainy letter.
pub data Shower { on_note: Splash, place: Place, on_postscript: Splash }

pub spec fn Shower.hits_two_words(self, words: Wording) -> Bool {
  note = words.note.bytes
  @on_note.is_long_word(note)
    and note[..@on_note.start].has('\n')
    and note[@on_note.end..].has('\n')
    and @on_postscript.is_long_word(words.postscripts[@place].bytes)
}

pub spec fn Shower.leaves_evidence(self, words: Wording) -> Bool {
  (note, line) = (words.note.bytes, words.postscripts[@place].bytes)
  (every character in shared_characters.bytes {
    any index in 0..note.size { not @on_note.covers(index) and note[index] == character }
  })
    and every habit: Habit {
      any index in 0..line.size {
        not @on_postscript.covers(index) and habit.shows_in(line[index])
      }
    }
}

pub fn Shower.new(words: Wording, edit rng: Rng) -> Shower {
  claim result.hits_two_words(words)
  claim result.leaves_evidence(words)

  place = rng.below(postscript_count)
  Shower {
    on_note: one_of(spare_in_note(words.note.bytes), edit rng),
    place,
    on_postscript: one_of(spare_in_postscript(words.postscripts[place].bytes), edit rng),
  }
}

fn one_of(spare: [Splash], edit rng: Rng) -> Splash {
  rng.choice(spare) else panic("every passage in the decks has a word to spare")
}
