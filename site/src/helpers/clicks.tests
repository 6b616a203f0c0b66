// Opening the page, finding its controls and pressing them.
import json
import test_tabs { BrowserTab, css, open_blank_tab, wait }
import ../game { Game }
import ../habit { Habit }

// Opens the page partway through a game.
pub fn open_game(game: Game) -> BrowserTab { open_save(json.encode(game)) }

pub fn open_save(save: Str) -> BrowserTab {
  tab = open_blank_tab()
  tab.visit("/")
  tab.store(:local, "game", save)
  tab.reload()
  tab
}

// Puts another game in a tab that's already open.
pub fn switch_to(tab: BrowserTab, game: Game) {
  tab.store(:local, "game", json.encode(game))
  tab.reload()
}

// The selector of a passage on the paper. Passages 0 to 4 are the postscripts, and 5 is the note.
pub fn passage_of(number: Int) -> Text {
  if number == 5 { ".note .passage" } else { ".postscript:nth-of-type({number + 1}) .passage" }
}

pub fn postscript(place: Int) -> Text { css(".postscript:nth-of-type({place + 1}) input") }

// This reads the letter first, or its click would be taken for a repeat of the last accusation's.
pub fn accuse(tab: BrowserTab, place: Int) {
  wait(2s)
  tab.click(postscript(place))
  tab.click("Accuse no. {place + 1}")
}

pub fn open_glass(game: Game) -> BrowserTab {
  tab = open_game(game)
  tab.click("Magnifying glass")
  tab
}

// The selector of a passage's pane. The note's comes first, and then the postscripts'.
pub fn pane_of(passage: Int) -> Text { "dialog .pane:nth-child({(passage + 1) % 6 + 1})" }

pub fn choose_habit(tab: BrowserTab, habit: Habit) {
  tab.click(css(".habits button", showing: habit.title))
}

pub fn choose_character(tab: BrowserTab, character: u8) {
  tab.click(css(".characters button", text: "{Char(character)}"))
}

pub fn trace_habit(tab: BrowserTab, habit: Habit) {
  choose_habit(tab, habit)
  tab.click("Trace")
}

pub fn accuse_from_glass(tab: BrowserTab, place: Int) {
  tab.click(css("{pane_of(place)} input"))
  tab.click(css("dialog button", text: "Accuse no. {place + 1}"))
}
