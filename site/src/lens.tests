import ./game { Game }
import ./helpers/games { after_lessons, letter_of, stocking_game }
import ./helpers/smudges { wet_stocking }
import ./letter { note_passage }
import ./rivals { Neighbor }

fn offered(game: Game, habit: Habit) -> Text { characters(letter_of(game), habit).utf8_lossy() }

test "the characters in the most postscripts come first, and ties are alphabetical" {
  expect offered(stocking_game, :slant) == "tbdhlk"
  expect offered(stocking_game, :loops) == "bfhlk"
  expect offered(stocking_game, :joins) == "anreucm"
  expect offered(after_lessons(stocking_game, [:slant]), :loops) == "hlbfk"

  last = after_lessons(stocking_game, [:slant, :loops, :tails, :crossbars, :dots])
  expect offered(last, :joins) == "enarumc"
}

test "a character that's in no postscript isn't offered" {
  expect offered(stocking_game, :tails) == "gy"
}

fn indexes(passage: Int, character: u8) -> List<Int> {
  pane(letter_of(stocking_game), passage, character).map(clipping => clipping.index)
}

test "a pane has the first two uses in its own passage, or the only one, or none" {
  // These are the t's of "still" and "waiting", and of "Dearest" and "stocking".
  expect indexes(2, 't') == [6, 14] and indexes(note_passage, 't') == [6, 22]
  expect indexes(0, 'b') == [35] and indexes(4, 'b') == []
}

test "the tracing paper has all the note's uses, and no postscript's" {
  traced = tracing(letter_of(stocking_game), 'g')
  expect traced.map(each => (each.passage, each.index)) == [(5, 28), (5, 63), (5, 77), (5, 87)]
}

test "for every habit, each postscript appears under some character" (
  seed: Int,
  neighbor: Neighbor,
  habit: Habit,
) {
  letter = letter_of(Game(seed, neighbor))
  for passage in 0..=note_passage {
    shown = characters(letter, habit).flat_map(character => pane(letter, passage, character))
    expect not shown.is_empty()
    expect shown.all(clipping => letter.passage(passage)[clipping.index] == clipping.mark)
  }
}

test "a smudged word doesn't count toward which characters are offered, or in what order" {
  // Dry, four postscripts each have a b, a d and an h, and three have an l.
  expect characters(wet_stocking("blue", 0, "boots."), :slant).utf8_lossy() == "tdhblk"

  // No. 4's only a and c are in "back".
  expect characters(wet_stocking("blue", 3, "back."), :joins).utf8_lossy() == "nraeumc"
}

test "a pane and a tracing pass over a smudged word" {
  wet = wet_stocking("stocking", 2, "still")
  expect pane(wet, 2, 't').map(each => each.index) == [14, 28] and pane(wet, 2, 'l') == []
  expect pane(wet, note_passage, 't').map(each => each.index) == [6, 80]
  expect tracing(wet, 'g').map(each => each.index) == [63, 77, 87]
}
