// Putting smudges on a letter, and finding them.
import ../hand { transcript }
import ../letter { Letter, Place }
import ../rain { Shower, Splash }
import ../script
import ../wording
import ./games { letter_of, stocking_game }

fn splash_on(text: Str, word: Str) -> Splash {
  start = text.bytes.find_bytes(word) else panic("the passage has no such word")
  Splash { start, end: start + word.size }
}

// The first letter of the stocking game, with these two words smudged.
pub fn wet_stocking(in_note: Str, place: Place, in_postscript: Str) -> Letter {
  words = wording.deal(77, 0)
  letter_of(stocking_game).rained_on(words, Shower {
    on_note: splash_on(words.note, in_note),
    place,
    on_postscript: splash_on(words.postscripts[place], in_postscript),
  })
}

pub data SmudgedWord { passage: Int, start: Int, text: Text }

// Each word with any smudged mark in it, from the first postscript to the note.
pub fn smudged_words(letter: Letter) -> List<SmudgedWord> {
  var found = List<SmudgedWord>()
  for passage in 0..6 {
    for word in script.paragraphs(letter.passage(passage)).flat_map(words => copy words) {
      marks = word.characters.map(placed => placed.mark)
      if marks.any(mark => mark.is_smudged) {
        found.push(SmudgedWord { passage, start: word.start, text: transcript(marks) })
      }
    }
  }

  found
}
