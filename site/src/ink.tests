import test_tabs { css }
import ./helpers/clicks { open_game, passage_of }
import ./helpers/games { letter_of, skylight_game }
import ./helpers/readings { words_in }

test "a word's characters are set along its line, and the light falls on the right one"
    with test_tabs {
  game = skylight_game
  tab = open_game(game)
  tab.click("Dots")

  // The word is "is", in "P.S. your plum tart is still fighting me."
  word = script.paragraphs(letter_of(game).postscripts[0])[0][4]
  (i, s) = (word.characters[0], word.characters[1])
  ink = css("#word-0-20 .ink:nth-child(2)")
  expect tab.attribute(ink, "transform") == "translate({s.x.round_to(2)}) {nib_transform}"

  lit = css("#word-0-20 .lit")
  expect tab.attribute(lit, "d") == i.glyph.path_of(:dots)
  expect tab.attribute(lit, "transform")
    == tab.attribute(css("#word-0-20 .ink:first-child"), "transform")
}

test "each word of the letter has the id of its passage and its first mark" with test_tabs {
  (tab, letter) = (open_game(skylight_game), letter_of(skylight_game))
  for passage in 0..6 {
    words = script.paragraphs(letter.passage(passage)).flat_map(row => copy row)
    expect words_in(tab, passage_of(passage)).map(word => tab.attribute(css(word), "id") else "")
      == words.map(word => "word-{passage}-{word.start}")
  }
}
