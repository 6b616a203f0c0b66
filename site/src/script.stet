// Joins characters into words, and words into paragraphs.
import ./hand { Mark }
import ./pen { Glyph, low_entry }

// A character in its word, whose origin is `x` along the baseline. It's mark `index` of its
// passage.
pub data Placed { key index: Int, mark: Mark, glyph: Glyph, x: F64 }

// A word is known by the index of its first mark.
pub data Word { key start: Int, characters: List<Placed>, width: F64 }

// Splits a passage at its line breaks and spaces. The browser then wraps each paragraph's words.
pub fn paragraphs(marks: [Mark]) -> List<List<Word>> {
  var found = List<List<Word>>(), words = List<Word>(), start = 0
  for end in 0..=marks.size {
    separator = marks.get(end)?.character else '\n'
    if not separator.is_space() { continue }
    if start < end { words.push(Word(marks[start..end], start)) }
    if separator == '\n' { found.push(replace(edit words, [])) }
    start = end + 1
  }

  found
}

// The word that has the mark at this index, as far as that mark.
pub fn word_up_to(marks: [Mark], index: Int) -> Word {
  start = (marks[..index].find_last_where(mark => mark.character.is_space()) else -1) + 1
  Word(marks[start..index + 1], start)
}

fn Word.new(marks: [Mark], start: Int) -> Word {
  var characters = List<Placed>(), entry = low_entry, reach = 0.0
  for i, mark in marks {
    // Each character has its own lean, so it's shifted until it starts just where the last one
    // ended.
    x = reach - pen.lean(mark, entry.at.y)
    glyph = Glyph(mark, entry: entry)
    entry = glyph.exit
    reach = x + glyph.exit.at.x
    characters.push(Placed { index: start + i, mark, glyph, x })
  }

  Word { start, characters, width: reach }
}
