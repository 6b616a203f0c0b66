// Reading back what the page shows and saves.
import json
import test_tabs { BrowserTab, css }
import ../game { Game }
import ../hand { Mark }
import ../script

pub fn saved_game(tab: BrowserTab) -> Game {
  json.try_decode<Game>(tab.stored(:local, "game") else "") else panic("no game is saved")
}

pub fn hearts(tab: BrowserTab) -> Text { tab.name_of(css(".hearts")) }

pub fn sheets(tab: BrowserTab) -> Text { tab.name_of(css(".sheets")) }

// The paths that these marks should be drawn as.
pub fn paths_of(marks: [Mark]) -> List<Text> {
  words = script.paragraphs(marks).flat_map(words => copy words)
  words.flat_map(word => word.characters.map(placed => placed.glyph.path()))
}

// The selector of each word of the handwriting that's inside this element.
pub fn words_in(tab: BrowserTab, selector: Str) -> List<Text> {
  var words = List<Text>()
  for row in 1..=tab.count(css("{selector} .paragraph")) {
    paragraph = "{selector} .paragraph:nth-child({row})"
    for nth in 1..=tab.count(css("{paragraph} > svg")) {
      words.push("{paragraph} > svg:nth-child({nth})")
    }
  }

  words
}

// The paths that it's drawn as.
pub fn drawn_in(tab: BrowserTab, selector: Str) -> List<Text> {
  var drawn = List<Text>()
  for word in words_in(tab, selector) {
    for nth in 1..=tab.count(css("{word} .ink")) {
      drawn.push(tab.attribute(css("{word} .ink:nth-of-type({nth})"), "d") else "")
    }
  }

  drawn
}

// The habit that the glass is on, the characters that it offers, and the one that's selected.
pub fn glass_state(tab: BrowserTab) -> Text {
  habit = tab.texts(css(".habits [aria-pressed=true] .title")).join("")
  offered = tab.texts(css(".characters button")).join("")
  "{habit}: {offered}, on {tab.texts(css(".characters [aria-pressed=true]")).join("")}"
}

// How many of these are in each pane, from the note's to the last postscript's.
pub fn pane_counts(tab: BrowserTab, selector: Str) -> List<Int> {
  List.filled_by(6, i => tab.count(css("dialog .pane:nth-child({i + 1}) {selector}")))
}
