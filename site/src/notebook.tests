import test_tabs { BrowserTab, css }
import ./helpers/clicks { accuse, open_game, switch_to }
import ./helpers/games { after_lessons, innocent_place, letter_of, skylight_game }
import ./helpers/readings { drawn_in, paths_of }

with test_tabs

fn lit_counts(tab: BrowserTab) -> List<Int> {
  List.filled_by(5, place => tab.count(css(".postscript:nth-of-type({place + 1}) .lit")))
}

test "picking a habit lights its characters in every line, and picking it again puts the light out" {
  tab = open_game(skylight_game)
  expect lit_counts(tab) == [0, 0, 0, 0, 0]
  tab.click("Crossbars")
  expect lit_counts(tab) == [4, 3, 3, 5, 5]
  expect tab.texts(css(".hint")) == ["How long is the bar across each t?"]
  tab.click("Tails")
  expect lit_counts(tab) == [3, 3, 4, 3, 3]
  tab.click("Tails")
  expect lit_counts(tab) == [0, 0, 0, 0, 0] and tab.count(css(".postscript .faded")) == 0
}

test "the light table opens on the habit being studied, and lights the characters that it lifted" {
  tab = open_game(skylight_game)
  tab.click("Dots")
  accuse(tab, 3)
  expect tab.name_of(css("#piles")) == "Each i of no. 2, stacked on Silas’s"
  expect lit_counts(tab) == [4, 4, 3, 4, 5]
  tab.click("Your pick")
  expect lit_counts(tab) == [4, 0, 3, 4, 5]
  tab.click("Next letter")
  expect lit_counts(tab) == [0, 0, 0, 0, 0] and tab.is_focused(css("#headline"))
}

test "the cards are in Silas's usual hand, and say which habits have been copied" {
  tab = open_game(after_lessons(skylight_game, [:tails, :slant]))
  expect tab.texts(css("#headline")) == ["Letter 3 has crossed the courtyard in the rain."]
  expect tab.has_text(css(".story"), "now copies 2 of Silas’s 6 habits")
  expect tab.texts(css(".copied .title")) == ["Slant", "Tails"]
  tab.click("Tails, copied")
  expect tab.texts(css(".hint")) == ["No use looking. Mrs. Pruitt has mastered the tails."]

  usual = skylight_game.rivals().writer.usual
  bell = "bell".bytes.map(character => Mark { character, form: usual })
  expect drawn_in(tab, ".cards > :nth-child(2)") == paths_of(bell)
}

test "the light table exposes the difference even if the last card studied was a copied one" {
  game = after_lessons(skylight_game, [:loops])
  forged = letter_of(game).forged
  tab = open_game(game)
  tab.click("Loops, copied")
  accuse(tab, innocent_place(game))
  expect tab.texts(css(".remark"))
    == ["No. {forged + 1} leans less to the right than Silas ever does."]
}

test "whichever card is studied, the light table opens on a habit that gives the forgery away" {
  set_time_limit(120s)
  game = after_lessons(skylight_game, [:slant, :tails, :dots])
  accused = if each(true, false) { letter_of(game).forged } else { innocent_place(game) }
  tab = open_game(game)
  for studied in Habit.all {
    switch_to(tab, game)
    tab.click(css(".cards button", showing: studied.title))
    accuse(tab, accused)
    opened = tab.texts(css("[role=tab][aria-selected=true]"))
    expect opened == [if game.learned.has(studied) { "Loops" } else { studied.title }]
    expect tab.has_text(css(".remark"), "than Silas ever")
  }
}
