import test_tabs { css, open_tab }
import ./game { Game }
import ./helpers { drawn_passage, letter_of, open_game, paths_of }

with test_tabs

test "a first visit shows a note and five postscripts" {
  tab = open_tab("/")
  expect tab.count(css(".note .passage")) == 1 and tab.count(css(".postscript .passage")) == 5
}

test "each passage is drawn from its own marks, and can be read aloud" {
  game = Game(11, :pruitt)
  letter = letter_of(game)
  tab = open_game(game)
  expect drawn_passage(tab, 5, letter.note) == paths_of(letter.note)
  for place, marks in letter.postscripts {
    expect drawn_passage(tab, place, marks) == paths_of(marks)
  }

  expect tab.name_of(css(".note .passage")).ends_with(", Silas")
}
