import ./rain

test "a game's eight letters never repeat a line" (seed: Int) {
  var lines = Set<Text>()
  for round in 0..8 {
    wording = deal(seed, round)
    lines.add(wording.note)
    for afterthought in wording.postscripts { lines.add(afterthought) }
  }

  expect lines.size == 8 * 6
}

test "every postscript shows each habit at least twice, so that one look can confirm another" {
  thin = afterthoughts.filter(
    text => Habit.all.any(habit => text.bytes.count(character => habit.shows_in(character)) < 2)
  )
  expect thin == []
}

test "every note and every postscript has a choice of words that the rain may smudge" {
  expect notes.filter(text => rain.spare_in_note(text.bytes).size < 2) == []
  expect afterthoughts.filter(text => rain.spare_in_postscript(text.bytes).size < 2) == []
}

test "words are refused if they lack a habit, or use a character that a note might not have" {
  expect Afterthought.of("P.S. the light is on.") is not none
  expect Afterthought.of("P.S. the lamp is on.") is none
  expect Afterthought.of("P.S. the light is hazy.") is none
  expect Note.of("Dearest Posy, good night. Silas") is none
}
