import test_tabs { BrowserTab, becomes_true, css, open_tab, wait }
import ./game { Game }
import ./helpers/clicks { accuse, open_game, postscript }
import ./helpers/games { accused_wrongly, skylight_game }
import ./helpers/readings { hearts }

with test_tabs

test "nobody can be accused until a line is marked, and the mark can be moved" {
  tab = open_game(skylight_game)
  expect tab.is_disabled("Accuse")
  tab.click(postscript(0))
  tab.click(postscript(3))
  expect tab.is_enabled("Accuse no. 4") and not tab.is_checked(postscript(0))
  expect hearts(tab) == "3 of 3 hearts left"
}

test "before an accusation, every postscript is dressed alike" {
  tab = open_game(skylight_game)
  for nth in 1..=5 {
    expect tab.attribute(css(".postscript:nth-of-type({nth})"), "class")
      == tab.attribute(css(".postscript:nth-of-type(2)"), "class")
  }

  expect tab.count(css(".stamp")) == 0
}

test "a true accusation stamps the forgery and costs nothing" {
  tab = open_game(skylight_game)
  accuse(tab, 1)
  expect tab.texts(css("#headline")) == ["Caught! No. 2 is Mrs. Pruitt’s."]
  expect tab.texts(css(".stamp")) == ["Forged"] and tab.is_visible(css(".forged:nth-of-type(2)"))
  expect hearts(tab) == "3 of 3 hearts left" and tab.is_disabled(postscript(0))
  expect tab.is_focused(css("#headline")) and not tab.is_visible("Next letter")
}

test "a false accusation costs one heart, shows the real forgery, and leads to a fresh letter" {
  tab = open_game(skylight_game)
  note = tab.name_of(css(".note .passage"))
  accuse(tab, 4)
  expect tab.texts(css("#headline")) == ["Oh dear. Silas wrote no. 5."]
  expect tab.is_visible("Mrs. Pruitt got away with no. 2, and Posy loses heart.")
  expect tab.texts(css(".stamp")) == ["Forged", "Genuine"]
  expect hearts(tab) == "2 of 3 hearts left" and tab.count(css(".hearts .lost")) == 1

  tab.click("Next letter")
  expect tab.name_of(css(".note .passage")) != note
  expect hearts(tab) == "2 of 3 hearts left" and tab.is_disabled("Accuse")
  expect not tab.is_checked(postscript(4))
}

test "the keyboard can mark a line and accuse it" {
  tab = open_game(skylight_game)
  tab.press_in(postscript(0), "space")
  tab.press("down")
  tab.press("enter")
  expect tab.is_visible("Caught! No. 2 is Mrs. Pruitt’s.")
}

test "a reload doesn't take back an accusation, even the first of a first visit" {
  tab = open_tab("/")
  accuse(tab, 0)
  before = tab.screen()
  tab.reload()
  expect tab.screen() == before
}

test "a mark and a picked card are dropped when another tab moves the game on" {
  tab = open_game(skylight_game)
  other = open_tab("/")
  tab.click(postscript(2))
  tab.click("Loops")
  expect tab.count(css(".cards [aria-pressed=true]")) == 1
  accuse(other, 0)
  other.click("Next letter")
  expect tab.count(css(".cards [aria-pressed=true]")) == 0
  expect tab.is_disabled("Accuse") and hearts(tab) == "2 of 3 hearts left"
}

test "the game goes on when the browser can't save it" {
  tab = open_game(skylight_game)
  tab.set_storage_full(true)
  accuse(tab, 0)
  tab.click("Next letter")
  expect hearts(tab) == "2 of 3 hearts left" and tab.is_disabled("Accuse")
}

test "a new game can be started when the browser can't save it" {
  tab = open_game(skylight_game)
  tab.set_storage_full(true)
  accuse(tab, 0)
  tab.click("New game")
  tab.click("Play against Mr. Finch")
  expect hearts(tab) == "3 of 3 hearts left" and tab.has_text(css(".story"), "Mr. Finch")
}

test "the Forged stamp doesn't hide the end of a line that fills the paper" {
  tab = open_game(Game(5, :pruitt))
  tab.resize(390, 800)
  accuse(tab, 0)
  wait(1s)
  stamp = tab.bounding_box(css(".forged .stamp"))
  expect tab.bounding_boxes(css(".forged svg")).count(word => word.overlaps(stamp)) == 0
}

test "no stamp covers a word of any line, on any size of screen" {
  set_time_limit(120s)
  tab = open_game(accused_wrongly(Game(each(0..6), :pruitt)))
  tab.set_reduced_motion(true)
  for width in [320, 390, 600, 1024, 1366] {
    tab.resize(width, 768)
    words = tab.bounding_boxes(css(".paper svg"))
    stamps = tab.bounding_boxes(css(".stamp"))
    expect stamps.size == 2
    expect words.count(word => stamps.any(stamp => stamp.overlaps(word))) == 0
  }
}

// Whether the line shows from top to bottom, with the Accuse bar clear of it.
fn is_in_sight(tab: BrowserTab, place: Int) -> Bool {
  (line, bar) = (tab.bounding_box(postscript(place)), tab.bounding_box(css("form footer")))
  line.y > -1 and line.y + line.height < bar.y + 1
}

test "in a small window, the Accuse bar doesn't hide the last line when the keys go down to it" {
  set_time_limit(60s)
  tab = open_game(skylight_game)
  tab.resize(390, 700)
  tab.press_in(postscript(0), "space")
  for _ in 0..4 { tab.press("down") }
  expect tab.is_checked(postscript(4))
  expect becomes_true(2s, () => is_in_sight(tab, 4))
}

test "each line that the keys mark is in sight, going down or up, in any window" {
  set_time_limit(120s)
  (width, height) = each((320, 568), (390, 700), (683, 384), (1366, 500))
  tab = open_game(skylight_game)
  tab.resize(width, height)
  tab.press_in(postscript(0), "space")
  for (key, places) in [("down", [1, 2, 3, 4, 0]), ("up", [4, 3, 2, 1, 0])] {
    for place in places {
      tab.press(key)
      expect tab.is_checked(postscript(place))
      expect becomes_true(2s, () => is_in_sight(tab, place))
    }
  }
}
