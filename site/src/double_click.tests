import test_tabs { BoundingBox, BrowserTab, css, open_blank_tab, wait }
import ./game { Game }
import ./habit { Habit }
import ./helpers/clicks { choose_habit, open_game, pane_of, postscript, switch_to }
import ./helpers/games {
  accused_at, accused_rightly, accused_wrongly, after_lessons, after_miss, at_practice,
  rain_after_misses, stocking_game,
}
import ./helpers/readings { saved_game }

with test_tabs

const last_lesson = `{"seed":77,"neighbor":"vesper","misses":0,"stage":{"practicing":"dots"},`
  + `"learned":["slant","loops","joins","tails","crossbars","dots"]}`

fn open_in(game: Game, width: Int, height: Int) -> BrowserTab {
  tab = open_game(game)
  tab.resize(width, height)
  tab
}

fn open_last_lesson() -> BrowserTab {
  tab = open_blank_tab()
  tab.add_touch_screen()
  tab.resize(390, 800)
  tab.store(:local, "game", last_lesson)
  tab.visit("/")
  tab
}

// Clicks wherever the pointer was left.
fn click_again(tab: BrowserTab, after: Duration) {
  wait(after)
  tab.pointer_down()
  tab.pointer_up()
}

test "a slow double click on the glass's button spends no sheet" {
  set_time_limit(60s)
  tab = open_in(rain_after_misses, 1366, 730)
  tab.set_reduced_motion(each(false, true))
  tab.click("Magnifying glass")
  click_again(tab, 700ms)
  expect tab.is_visible("2 sheets left") and tab.count(css(".tracing")) == 0

  wait(2s)
  tab.click("Trace")
  expect tab.is_visible("1 sheet left") and saved_game(tab).traced == [Habit.slant]
}

test "a slow double click on Accuse names no habit, from the paper or the glass" {
  set_time_limit(60s)
  tab = open_in(rain_after_misses, 390, 700)
  tab.click(postscript(2))
  is_from_glass = each(false, true)
  if is_from_glass { tab.click("Magnifying glass") }
  wait(2s)
  tab.click(css(if is_from_glass { "dialog .accuse" } else { ".desk .primary" }))
  click_again(tab, 700ms)
  expect tab.is_visible("Caught! No. 3 is Madame Vesper’s.")
  tab.reload()
  expect tab.is_visible("Caught! No. 3 is Madame Vesper’s.") and saved_game(tab).learned == []

  wait(2s)
  tab.click("“It was the slant!”")
  expect saved_game(tab).learned == [Habit.slant]
}

test "a slow double click on the way to the ending starts no game" {
  set_time_limit(60s)
  tab = open_last_lesson()

  // The button is 44 pixels high, and Mrs. Pruitt's comes up under the last quarter of it.
  tab.point_at("See how it ends", 185, each(22.0, 40.0))
  click_again(tab, 0s)
  click_again(tab, 700ms)
  expect tab.is_visible("Madame Vesper confesses.") and saved_game(tab).seed == 77
}

test "a second click that's far from the first starts a game from the ending" {
  set_time_limit(60s)
  tab = open_last_lesson()
  tab.click("See how it ends")
  wait(700ms)
  tab.click("Play against Madame Vesper")
  game = saved_game(tab)
  expect game.seed != 77 and game == Game(game.seed, :vesper)
}

// A control that brings something up, and the game and the clicks that lead to it.
data Opener { game: Game, way: List<Text>, control: Text }

fn every_opener() -> List<Opener> {
  last = after_lessons(stocking_game, Habit.all[..5])
  won = after_lessons(stocking_game, Habit.all)
  (line, glass) = (postscript(2), Text("Magnifying glass"))
  [
    Opener { game: rain_after_misses, way: [line], control: glass },
    Opener { game: rain_after_misses, way: [line, glass], control: "Close" },
    Opener { game: rain_after_misses, way: [line], control: "Accuse no. 3" },
    Opener { game: rain_after_misses, way: [line, glass], control: css("dialog .accuse") },
    Opener { game: accused_rightly(rain_after_misses), way: [], control: "“It was the slant!”" },
    Opener { game: accused_rightly(last), way: [], control: "“It was the dots!”" },
    Opener { game: accused_wrongly(after_miss(stocking_game)), way: [], control: "Next letter" },
    Opener { game: at_practice(rain_after_misses, :slant), way: [], control: "Next letter" },
    Opener { game: accused_at(rain_after_misses, 0), way: [], control: "See how it ends" },
    Opener { game: at_practice(last, :dots), way: [], control: "See how it ends" },
    Opener { game: won, way: [], control: "New game" },
    Opener { game: won, way: ["New game"], control: "Cancel" },
  ]
}

fn Opener.reach(self, tab: BrowserTab) {
  switch_to(tab, @game)
  for control in @way { tab.click(control) }
  wait(2s)
  tab.hover(@control)
}

// The buttons that would make a move.
fn moves(tab: BrowserTab) -> List<BoundingBox> {
  scope = if tab.count(css("dialog")) > 0 { "dialog" } else { "main" }
  buttons = css("{scope} :is(.primary, .trace:enabled, .neighbors button)")
  if tab.count(buttons) == 0 { [] } else { tab.bounding_boxes(buttons) }
}

// Clicks three times in one spot, and expects a move from the third click but not the second.
fn expect_a_pause(tab: BrowserTab) {
  click_again(tab, 0s)
  (game, screen) = (saved_game(tab), tab.screen())
  click_again(tab, 700ms)
  expect saved_game(tab) == game and tab.screen() == screen
  click_again(tab, 400ms)
  expect saved_game(tab) != game
}

test "wherever a click brings up a button that makes a move, that spot is dead for a second" {
  set_time_limit(300s)
  (width, height, overlaps) = each((390, 700, 4), (1366, 730, 2))
  tab = open_in(rain_after_misses, width, height)
  tab.set_reduced_motion(true)
  var tried = 0
  for opener in every_opener() {
    opener.reach(tab)
    box = tab.bounding_box(opener.control)
    click_again(tab, 0s)
    for button in moves(tab) {
      (left, right) = (max(box.x, button.x), min(box.x + box.width, button.x + button.width))
      (top, bottom) = (max(box.y, button.y), min(box.y + box.height, button.y + button.height))
      if right - left < 4 or bottom - top < 4 { continue }
      opener.reach(tab)
      tab.point_at(opener.control, (left + right) / 2 - box.x, (top + bottom) / 2 - box.y)
      expect_a_pause(tab)
      tried += 1
    }
  }

  expect tried >= overlaps
}

test "a spot outside a dialog is dead for a second after a click there closes it" {
  set_time_limit(60s)
  tab = open_in(rain_after_misses, 1366, 730)
  tab.set_reduced_motion(true)
  tab.click(postscript(2))
  button = tab.bounding_box("Accuse no. 3")
  tab.click(each("Magnifying glass", "New game"))
  wait(2s)
  dialog = tab.bounding_box(css("dialog"))
  tab.point_at(css("dialog"), button.x + button.width - 9 - dialog.x, button.y + 9 - dialog.y)
  expect_a_pause(tab)
}

test "a spot on a line is dead for a second after marking it brings up the Accuse bar" {
  set_time_limit(60s)
  tab = open_in(rain_after_misses, 390, 700)
  tab.set_reduced_motion(true)
  tab.scroll_by(css("h1"), 0, 400)
  tab.point_at(css("main"), 300, 400 + 660)
  expect_a_pause(tab)
}

fn click_at(tab: BrowserTab, target: Str, x: F64, y: F64, after: Duration = 0s) {
  box = tab.bounding_box(target)
  tab.point_at(target, x - box.x, y - box.y)
  click_again(tab, after)
}

// In this window, Trace comes up all around this spot on the glass's button.
const spot_x = 244.0
const spot_y = 672.0

fn open_over_trace() -> BrowserTab {
  tab = open_in(rain_after_misses, 1366, 730)
  tab.set_reduced_motion(true)
  click_at(tab, "Magnifying glass", spot_x, spot_y)
  tab
}

test "the pause reaches ten pixels and lasts one second, and no more" {
  set_time_limit(60s)
  (across, down, delay, sheets_used) = each(
    (10.0, 0.0, 700ms, 0),
    (-6.0, -8.0, 700ms, 0),
    (0.0, 0.0, 999ms, 0),
    (11.0, 0.0, 700ms, 1),
    (-8.0, -8.0, 700ms, 1),
    (0.0, 0.0, 1001ms, 1),
  )
  tab = open_over_trace()
  click_at(tab, "Trace", spot_x + across, spot_y + down, after: delay)
  expect saved_game(tab).sheets_used == sheets_used
}

test "clicks elsewhere work in the meantime, and don't end the pause" {
  set_time_limit(60s)
  tab = open_over_trace()
  tab.click("Close")
  tab.press_in("Magnifying glass", "enter")
  tab.click(css("{pane_of(2)} input"))
  click_at(tab, "Trace", spot_x, spot_y, after: 700ms)
  expect tab.is_visible("2 sheets left") and tab.is_enabled(css("dialog .accuse"))
}

test "the keyboard works during the pause, even after a stray click" {
  set_time_limit(60s)
  tab = open_over_trace()
  click_again(tab, 700ms)
  tab.press_in("Trace", each("enter", "space"))
  expect tab.is_visible("1 sheet left")

  tab.press_in(css("{pane_of(2)} input"), "space")
  tab.press("enter")
  expect tab.is_visible("Caught! No. 3 is Madame Vesper’s.")
}

test "a click that brings nothing up starts no pause" {
  set_time_limit(60s)
  tab = open_over_trace()
  click_again(tab, 2s)
  choose_habit(tab, :loops)
  click_at(tab, "Trace", spot_x, spot_y, after: 700ms)
  expect saved_game(tab).traced == [Habit.slant, :loops]
}
