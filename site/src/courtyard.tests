import test_tabs { css }
import ./helpers { accuse, open_game }

test "the courtyard follows the game" with test_tabs {
  tab = open_game(Game(11, :finch))
  expect tab.texts(css(".courtyard text")) == ["Silas", "Mr. Finch", "Posy"]
  expect tab.count(css(".envelope")) == 1
  accuse(tab, 1)
  expect tab.name_of(css(".courtyard")) == "The neighbor is caught at the window, pen in hand."
  tab.click("“It was the slant!”")
  expect tab.count(css(".courtyard .lit")) == 1 and tab.count(css(".envelope")) == 0
}
