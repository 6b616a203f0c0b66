import test_tabs { BrowserTab, css, open_tab }
import ./game { Game }
import ./habit { Habit }
import ./helpers/clicks { accuse, open_game, open_save, passage_of, postscript }
import ./helpers/games { after_lessons, at_practice, letter_of, skylight_game, stocking_game }
import ./helpers/readings { drawn_in, paths_of }

with test_tabs

test "a first visit shows a note and five postscripts" {
  tab = open_tab("/")
  expect tab.count(css(".note .passage")) == 1 and tab.count(css(".postscript .passage")) == 5
}

test "the first letter in README.md goes as it says" {
  tab = open_save(`{"seed":11,"neighbor":"pruitt"}`)
  tab.click("Loops")
  accuse(tab, 1)
  expect tab.texts(css(".remark")) == ["No. 2 has fatter loops than Silas ever makes."]
  tab.click("“It was the loops!”")
  expect tab.texts(css("#headline")) == ["Mrs. Pruitt overheard you."]
  tab.click("Next letter")
  expect tab.texts(css(".copied .title")) == ["Loops"]
}

test "each passage is drawn from its own marks, and can be read aloud" {
  game = skylight_game
  letter = letter_of(game)
  tab = open_game(game)
  expect drawn_in(tab, passage_of(5)) == paths_of(letter.note)
  for place, marks in letter.postscripts {
    expect drawn_in(tab, passage_of(place)) == paths_of(marks)
  }

  expect tab.name_of(css(".note .passage")).ends_with(", Silas")
}

// The ids of an element and of all that's inside it.
fn ids_in(tab: BrowserTab, selector: Str) -> List<Text> {
  var ids = List<Text>(), nth = 0
  if tab.attribute(css(selector), "id") is some(id) { ids.push(id) }
  wanted = ":is([id], :has([id]))"
  for _ in 0..tab.count(css("{selector} > {wanted}")) {
    nth += 1
    while tab.count(css("{selector} > :nth-child({nth}){wanted}")) == 0 { nth += 1 }
    ids.append(ids_in(tab, "{selector} > :nth-child({nth})"))
  }

  ids
}

test "on a letter with its cards, the practice sheet and an ending, no two elements share an id" {
  set_time_limit(120s)
  won = after_lessons(stocking_game, Habit.all)
  tab = open_game(each(stocking_game, at_practice(stocking_game, :dots), won))
  ids = ids_in(tab, "main")
  expect ids.has("headline") and Set.of(ids).size == tab.count(css("[id]"))
}

test "on a phone nothing sticks out, and each step brings what's next into view" {
  set_time_limit(60s)
  tab = open_game(Game(11, :vesper))
  tab.resize(340, 640)
  expect not tab.overflows_horizontally(css("html"))
  tab.click(postscript(1))
  expect is_on_screen(tab, "Accuse no. 2")

  tab.click("Accuse no. 2")
  expect is_on_screen(tab, css("#piles")) and is_on_screen(tab, "“It was the slant!”")
  expect not tab.overflows_horizontally(css("html"))

  tab.click("“It was the slant!”")
  expect is_on_screen(tab, css("#headline")) and not tab.overflows_horizontally(css("html"))
}

fn is_on_screen(tab: BrowserTab, target: Str) -> Bool {
  box = tab.bounding_box(target)
  box.y >= 0 and box.y + box.height <= 641
}

test "a saved game that can't be read, or that play can't reach, gives way to a new one" {
  set_time_limit(60s)
  all_six = `["slant","loops","joins","tails","crossbars","dots"]`
  saves: List<Text> = [
    "not a game",
    `{"seed":1,"neighbor":"finch","misses":3}`,
    `{"seed":1,"neighbor":"finch","stage":{"practicing":"dots"}}`,
    `{"seed":1,"neighbor":"finch","misses":3,"stage":"ended","learned":` + all_six + "}",
  ]
  tab = open_tab("/")
  for save in saves {
    tab.store(:local, "game", save)
    tab.reload()
    accuse(tab, 0)
    expect tab.has_text(css(".panel"), "Mrs. Pruitt")
  }
}

test "clicking at random never breaks the page" {
  set_time_limit(120s)
  open_tab("/").run_random_steps(40)
}
