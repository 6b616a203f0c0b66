import random

fn spelled(text: Str, words: [Splash]) -> Text {
  words.map(word => Text(text[word.start..word.end])).join(" ")
}

test "a long word has four characters or more, and its punctuation goes with it but doesn't count" {
  text = "P.S. shut your\nblinds, you,  it is late."
  expect spelled(text, long_words(text.bytes)) == "shut your blinds, late."
  expect long_words("".bytes) == []
}

test "a note keeps its greeting, its signature and the last use of each character" {
  note = "My own Posy,\nThe courtyard is a bleak twelve steps wide. I have counted them every "
    + "night, and forgive not a single one of them.\nYours, Silas"

  // The only b and k are in "bleak", and the only p is in "steps".
  expect spelled(note, spare_in_note(note.bytes))
    == "courtyard twelve wide. have counted them every night, forgive single them."
}

test "a postscript keeps the last characters that show a habit" {
  // Both t's are in "kettle".
  line = "P.S. kindly bring my good kettle back."
  expect spelled(line, spare_in_postscript(line.bytes)) == "kindly bring good back."
}

test "a drop can land on any word that can be spared" {
  words = wording.deal(77, 2)
  var hit = Set<(Int, Splash)>()
  for seed in 0..500 {
    var rng = random.new(seed)
    shower = Shower(words, edit rng)
    hit.add((5, shower.on_note))
    hit.add((shower.place, shower.on_postscript))
  }

  expect hit.size == 11 + 2 + 3 + 4 + 4 + 5
}
