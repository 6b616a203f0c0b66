// Tracing paper, as a player meets it in the glass, in the save and in the endings.
import test_tabs { BrowserTab, css, open_tab }
import ./habit { Habit }
import ./helpers/clicks {
  accuse, accuse_from_glass, choose_character, choose_habit, open_game, open_glass, open_save,
  pane_of, passage_of, switch_to, trace_habit,
}
import ./helpers/games { after_lessons, after_miss, innocent_place, letter_of, stocking_game }
import ./helpers/readings { drawn_in, glass_state, hearts, pane_counts, paths_of, sheets }

with test_tabs

// What the Trace button says on this habit. It has to be disabled unless that's "Trace".
fn button_on(tab: BrowserTab, habit: Habit) -> Text {
  choose_habit(tab, habit)
  label = tab.texts(css(".trace")).join("")
  expect tab.is_enabled(css(".trace")) == (label == "Trace")
  label
}

fn expect_left(tab: BrowserTab, count: Str) {
  expect sheets(tab) == "{count} of tracing paper left" and tab.texts(css(".sheets")) == [count]
  expect tab.texts(css("#sheets-left")) == ["{count} left"]
}

fn underlays(tab: BrowserTab) -> List<Int> { pane_counts(tab, ".tracing > g") }

test "a sheet traces every character of one habit, and outlasts a reload" {
  set_time_limit(60s)
  tab = open_glass(stocking_game)
  expect_left(tab, "2 sheets")
  trace_habit(tab, :tails)
  expect_left(tab, "1 sheet")
  expect button_on(tab, :tails) == "Already traced"
  expect pane_counts(tab, ".use") == [2, 2, 1, 1, 2, 2] and underlays(tab) == [0, 8, 4, 4, 8, 8]

  choose_character(tab, 'y')
  expect pane_counts(tab, ".use") == [2, 1, 2, 1, 2, 1] and underlays(tab) == [0, 5, 10, 5, 10, 5]
  expect button_on(tab, :dots) == "Trace" and underlays(tab).sum() == 0

  tab.reload()
  tab.click("Tails")
  tab.click("Magnifying glass")
  expect underlays(tab) == [0, 8, 4, 4, 8, 8] and hearts(tab) == "3 of 3 hearts left"
  expect_left(tab, "1 sheet")
  forgery = letter_of(stocking_game).postscripts[4]
  expect drawn_in(tab, passage_of(4)) == paths_of(forgery)
}

test "a character that shows two habits is traced only for the one that was paid for" {
  tab = open_glass(stocking_game)
  tab.click("Trace")
  expect glass_state(tab) == "Slant: tbdhlk, on t" and underlays(tab).sum() > 0
  choose_habit(tab, :crossbars)
  expect glass_state(tab) == "Crossbars: t, on t" and underlays(tab).sum() == 0
}

test "both sheets can go on one letter, and only a new game brings more" {
  set_time_limit(60s)
  tab = open_glass(stocking_game)
  trace_habit(tab, :tails)
  trace_habit(tab, :dots)
  expect button_on(tab, :loops) == "No sheets left" and button_on(tab, :tails) == "Already traced"
  expect_left(tab, "0 sheets")

  accuse_from_glass(tab, 4)
  expect tab.count(css("dialog")) == 0 and hearts(tab) == "3 of 3 hearts left"
  expect tab.texts(css("#headline")) == ["Caught! No. 5 is Madame Vesper’s."]
  for label in ["Slant", "“It was the slant!”", "Next letter", "Magnifying glass"] {
    tab.click(label)
  }

  expect glass_state(tab) == "Loops: hlbfk, on h"
  expect button_on(tab, :tails) == "No sheets left" and underlays(tab).sum() == 0
  expect button_on(tab, :slant) == "Already copied"

  for label in ["Close", "New game", "Play against Mr. Finch", "Magnifying glass"] {
    tab.click(label)
  }

  expect_left(tab, "2 sheets")
}

test "tracing by keyboard keeps the mark and the character, and a second Enter does nothing" {
  tab = open_glass(stocking_game)
  choose_character(tab, 'h')
  tab.press_in(css("{pane_of(2)} input"), "space")
  for key in ["tab", "enter", "enter"] { tab.press(key) }
  expect glass_state(tab) == "Slant: tbdhlk, on h" and tab.is_focused(css("#sheets-left"))
  expect_left(tab, "1 sheet")
  tab.press("tab")
  expect tab.is_focused(css("dialog button", text: "Accuse no. 3"))
}

test "a tab that missed a tracing drops its own, and catches up" {
  set_time_limit(60s)
  first = open_glass(stocking_game)
  second = open_tab("/", browser: "frozen")
  switch_to(second, stocking_game)
  second.click("Magnifying glass")
  trace_habit(first, :tails)
  save = first.stored(:local, "game")
  second.store(:local, "game", save, is_heard: false)

  trace_habit(second, :dots)
  expect second.stored(:local, "game") == save
  second.click("Magnifying glass")
  expect_left(second, "1 sheet")
  expect button_on(second, :dots) == "Trace" and underlays(second).sum() == 0
  expect button_on(second, :tails) == "Already traced" and underlays(second).sum() == 32
}

test "two tabs that hear each other share the two sheets" {
  set_time_limit(60s)
  (first, second) = (open_glass(stocking_game), open_tab("/"))
  trace_habit(first, :tails)
  second.click("Magnifying glass")
  trace_habit(second, :dots)
  first.click("Magnifying glass")
  expect button_on(first, :loops) == "No sheets left"
    and button_on(first, :dots) == "Already traced"
}

test "a save from before tracing paper has both sheets, and a lost game says how many were used" {
  set_time_limit(60s)
  tab = open_save(`{"seed":77,"neighbor":"vesper","learned":[],"misses":0,"stage":"reading"}`)
  expect tab.name_of(css(".postscript:last-child .passage"))
    == "P.S. your singing frightens the cat."
  tab.click("Magnifying glass")
  expect_left(tab, "2 sheets")
  trace_habit(tab, :slant)
  tab.click("Close")

  var game = copy stocking_game
  for way_on in ["Next letter", "Next letter", "See how it ends"] {
    accuse(tab, innocent_place(game))
    tab.click(way_on)
    game = after_miss(game)
  }

  expect tab.texts(css("#headline")) == ["Posy has closed her shutters."]
  expect tab.texts(css(".sheets-used")) == ["You used 1 sheet of tracing paper."]
}

test "a save with tracings that play couldn't have made gives way to a new game" {
  set_time_limit(60s)
  tab = open_tab("/")
  endings: List<Text> = [
    `"sheets_used":3,"misses":1}`,
    `"sheets_used":1}`,
    `"traced":["dots"]}`,
    `"sheets_used":2,"traced":["dots","dots"]}`,
    `"sheets_used":1,"traced":["dots"],"learned":["dots"]}`,
  ]
  for ending in endings {
    tab.store(:local, "game", `{"seed":77,"neighbor":"vesper",` + ending)
    tab.reload()
    expect tab.has_text(css(".story"), "Mrs. Pruitt")
    expect sheets(tab) == "2 sheets of tracing paper left"
  }
}

test "on a phone, the glass alone finds Madame Vesper's last habit" {
  set_time_limit(60s)
  tab = open_game(after_lessons(stocking_game, [:slant, :loops, :tails, :crossbars, :dots]))
  tab.resize(390, 700)
  tab.click("Magnifying glass")
  expect glass_state(tab) == "Joins: enarumc, on e"
  boxes = tab.bounding_boxes(css("dialog :is(.pane, footer button, header button)"))
  expect boxes.size == 9
  expect boxes.all(box => box.x >= 0 and box.x + box.width <= 390)
  expect boxes.all(box => box.y >= 0 and box.y + box.height <= 700)

  choose_character(tab, 'a')
  expect pane_counts(tab, ".use") == [2, 1, 0, 1, 2, 2]
  expect tab.texts(css("{pane_of(1)} .absent")) == ["No a here"]
  accuse_from_glass(tab, 2)
  tab.click("“It was the joins!”")
  tab.click("See how it ends")
  expect tab.texts(css("#headline")) == ["Madame Vesper confesses."]
  expect tab.texts(css(".sheets-used")) == ["You used no tracing paper."]
}
