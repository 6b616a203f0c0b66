import test_tabs { BrowserTab, css, role }
import ./helpers/clicks { choose_character, choose_habit, open_game, open_glass, postscript }
import ./helpers/games { after_lessons, stocking_game }
import ./helpers/readings { glass_state, hearts, pane_counts, sheets }

with test_tabs

fn picked_cards(tab: BrowserTab) -> List<Text> {
  tab.texts(css(".cards [aria-pressed=true] .title"))
}

test "with no card picked, the glass opens on the slant, and a pane can have nothing to show" {
  tab = open_glass(stocking_game)
  expect tab.texts(css(".caption"))
    == ["Silas’s note"] + List.filled_by(5, place => "Postscript {place + 1}")
  expect glass_state(tab) == "Slant: tbdhlk, on t" and picked_cards(tab) == []
  expect pane_counts(tab, ".use") == [2, 2, 2, 2, 2, 2] and tab.count(css(".absent")) == 0

  choose_character(tab, 'k')
  expect pane_counts(tab, ".use") == [2, 0, 0, 0, 2, 0]
  expect tab.texts(css(".absent")) == List.filled(4, Text("No k here"))
  expect pane_counts(tab, ".absent") == [0, 1, 1, 1, 0, 1]
  expect pane_counts(tab, ".baseline") == [1, 1, 1, 1, 1, 1]
}

test "the glass opens on the card that's picked, and its own habit and mark outlast it" {
  tab = open_game(stocking_game)
  tab.click("Loops")
  tab.click("Magnifying glass")
  expect glass_state(tab) == "Loops: bfhlk, on b"
  expect pane_counts(tab, ".use") == [2, 1, 1, 1, 2, 0]
    and tab.texts(css(".absent")) == ["No b here"]

  choose_habit(tab, :joins)
  expect glass_state(tab) == "Joins: anreucm, on a"
  tab.click(role(:radio, "Postscript 2"))
  tab.press("escape")
  expect tab.count(css("dialog")) == 0 and tab.is_checked(postscript(1))
  expect picked_cards(tab) == ["Joins"] and hearts(tab) == "3 of 3 hearts left"
  expect sheets(tab) == "2 sheets of tracing paper left"
}

test "choosing a habit selects its first character, even if the glass was already on that habit" {
  tab = open_glass(stocking_game)
  choose_character(tab, 'k')
  choose_habit(tab, :slant)
  expect glass_state(tab) == "Slant: tbdhlk, on t" and picked_cards(tab) == ["Slant"]

  choose_character(tab, 'k')
  choose_habit(tab, :loops)
  expect glass_state(tab) == "Loops: bfhlk, on b"
}

test "the glass passes over a copied habit, but marks it and lets it be chosen" {
  tab = open_glass(after_lessons(stocking_game, [:slant]))
  expect glass_state(tab) == "Loops: hlbfk, on h"
    and tab.texts(css("dialog .copied .title")) == ["Slant"]
  choose_habit(tab, :slant)
  expect glass_state(tab).starts_with("Slant: ") and picked_cards(tab) == ["Slant"]
}

test "the glass has the paper's mark, Close keeps a new one, and a reload closes the glass" {
  tab = open_game(stocking_game)
  tab.click(postscript(3))
  tab.click("Magnifying glass")
  expect pane_counts(tab, ":checked") == [0, 0, 0, 0, 1, 0]
  tab.click(role(:radio, "Postscript 1"))
  tab.click("Close")
  expect tab.count(css("dialog")) == 0 and tab.is_checked(postscript(0))

  tab.click("Magnifying glass")
  tab.reload()
  expect tab.count(css("dialog")) == 0
}

test "accusing closes the glass, and it isn't offered again until the next letter" {
  tab = open_glass(stocking_game)
  expect tab.is_disabled(css("dialog footer .accuse"))
  choose_character(tab, 'h')
  tab.click(role(:radio, "Postscript 2"))
  tab.click(css("dialog button", text: "Accuse no. 2"))
  expect tab.count(css("dialog")) == 0 and not tab.is_visible("Magnifying glass")
  expect tab.texts(css("#headline")) == ["Oh dear. Silas wrote no. 2."]
  expect tab.is_focused(css("#headline")) and hearts(tab) == "2 of 3 hearts left"

  // The light table still opens on the forgery's commonest character.
  expect tab.name_of(css("#piles")) == "Each t of no. 5, stacked on Silas’s"
  tab.click("Next letter")
  expect tab.count(css("dialog")) == 0 and tab.is_visible("Magnifying glass")
}

test "the keyboard can open the glass, choose in it, leave it and accuse from it" {
  tab = open_game(stocking_game)
  tab.press_in("Magnifying glass", "enter")
  tab.press("escape")
  expect tab.is_focused("Magnifying glass")

  for key in ["enter", "tab", "tab", "tab", "tab", "enter"] { tab.press(key) }
  expect glass_state(tab) == "Tails: gy, on g"
  for key in ["tab", "tab", "tab", "tab", "space"] { tab.press(key) }
  expect glass_state(tab) == "Tails: gy, on y"
  for key in ["tab", "space", "up"] { tab.press(key) }
  expect pane_counts(tab, ":checked") == [0, 0, 0, 0, 0, 1]
  tab.press("enter")
  expect tab.texts(css("#headline")) == ["Caught! No. 5 is Madame Vesper’s."]
}

test "the glass keeps its habit and character while it's closed, until the card is put down" {
  tab = open_glass(stocking_game)
  choose_habit(tab, :loops)
  choose_character(tab, 'k')
  tab.click("Close")
  tab.click("Magnifying glass")
  expect glass_state(tab) == "Loops: bfhlk, on k"

  tab.click("Close")
  tab.click("Loops")
  expect tab.texts(css(".hint"))
    == ["These are Silas’s habits. Pick one to light it up in the letter."]
  tab.click("Magnifying glass")
  expect glass_state(tab) == "Slant: tbdhlk, on t"
}
