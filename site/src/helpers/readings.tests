// Reading back what the page shows and saves.
import json
import test_tabs { BrowserTab, css }
import ../game { Game }
import ../hand { Mark }
import ../script

pub fn saved_game(tab: BrowserTab) -> Game {
  json.try_decode<Game>(tab.stored(:local, "game") else "") else panic("no game is saved")
}

pub fn hearts(tab: BrowserTab) -> Text { tab.name_of(css(".hearts")) }

pub fn sheets(tab: BrowserTab) -> Text { tab.name_of(css(".sheets")) }

// The paths that these marks should be drawn as.
pub fn paths_of(marks: [Mark]) -> List<Text> {
  words = script.paragraphs(marks).flat_map(words => copy words)
  words.flat_map(word => word.characters.map(placed => placed.glyph.path()))
}

// The `d` of each path in a passage. Passages 0 to 4 are the postscripts, and 5 is the note.
pub fn drawn_passage(tab: BrowserTab, name: Int, marks: [Mark]) -> List<Text> {
  var drawn = List<Text>()
  for word in script.paragraphs(marks).flat_map(words => copy words) {
    for nth in 1..=tab.count(css("#word-{name}-{word.start} .ink")) {
      path = css("#word-{name}-{word.start} .ink:nth-of-type({nth})")
      drawn.push(tab.attribute(path, "d") else "")
    }
  }

  drawn
}

// The habit that the glass is on, the characters that it offers, and the one that's selected.
pub fn glass_state(tab: BrowserTab) -> Text {
  habit = tab.texts(css(".habits [aria-pressed=true] .title")).join("")
  offered = tab.texts(css(".characters button")).join("")
  "{habit}: {offered}, on {tab.texts(css(".characters [aria-pressed=true]")).join("")}"
}

// How many of these are in each pane, from the note's to the last postscript's.
pub fn pane_counts(tab: BrowserTab, selector: Str) -> List<Int> {
  List.filled_by(6, i => tab.count(css("dialog .pane:nth-child({i + 1}) {selector}")))
}
