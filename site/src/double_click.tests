import test_tabs { BrowserTab, css, open_blank_tab, wait }
import ./game { Game }
import ./habit { Habit }
import ./helpers {
  after_lessons, after_miss, open_game, pane_of, postscript, saved_game, stocking_game,
}

with test_tabs

// Letter 3, in the rain, with no. 3 forged.
const third_letter = after_miss(after_miss(stocking_game))

const last_lesson = `{"seed":77,"neighbor":"vesper","misses":0,"stage":{"practicing":"dots"},`
  + `"learned":["slant","loops","joins","tails","crossbars","dots"]}`

fn open_in(game: Game, width: Int, height: Int) -> BrowserTab {
  tab = open_game(game)
  tab.resize(width, height)
  tab
}

fn open_last_lesson() -> BrowserTab {
  tab = open_blank_tab()
  tab.add_touch_screen()
  tab.resize(390, 800)
  tab.store(:local, "game", last_lesson)
  tab.visit("/")
  tab
}

// Clicks wherever the pointer was left.
fn click_again(tab: BrowserTab, after: Duration) {
  wait(after)
  tab.pointer_down()
  tab.pointer_up()
}

test "a slow double click on the glass's button spends no sheet" {
  set_time_limit(60s)
  tab = open_in(third_letter, 1366, 730)
  tab.set_reduced_motion(each(false, true))
  tab.click("Magnifying glass")
  click_again(tab, 700ms)
  expect tab.is_visible("2 sheets left") and tab.count(css(".tracing")) == 0

  wait(2s)
  tab.click("Trace")
  expect tab.is_visible("1 sheet left") and saved_game(tab).traced == [Habit.slant]
}

test "a slow double click on Accuse names no habit, from the paper or the glass" {
  set_time_limit(60s)
  tab = open_in(third_letter, 390, 700)
  tab.click(postscript(2))
  is_from_glass = each(false, true)
  if is_from_glass { tab.click("Magnifying glass") }
  wait(2s)
  tab.click(css(if is_from_glass { "dialog .accuse" } else { ".desk .primary" }))
  click_again(tab, 700ms)
  expect tab.is_visible("Caught! No. 3 is Madame Vesper’s.")
  tab.reload()
  expect tab.is_visible("Caught! No. 3 is Madame Vesper’s.") and saved_game(tab).learned == []

  wait(2s)
  tab.click("“It was the slant!”")
  expect saved_game(tab).learned == [Habit.slant]
}

test "a slow double click on the way to the ending starts no game" {
  set_time_limit(60s)
  tab = open_last_lesson()

  // The button is 44 pixels high, and Mrs. Pruitt's comes up under the last quarter of it.
  tab.point_at("See how it ends", 185, each(22.0, 40.0))
  click_again(tab, 0s)
  click_again(tab, 700ms)
  expect tab.is_visible("Madame Vesper confesses.") and saved_game(tab).seed == 77
}

test "a second click that's far from the first does start one" {
  set_time_limit(60s)
  tab = open_last_lesson()
  tab.click("See how it ends")
  wait(700ms)
  tab.click("Play against Madame Vesper")
  game = saved_game(tab)
  expect game.seed != 77 and game == Game(game.seed, :vesper)
}
