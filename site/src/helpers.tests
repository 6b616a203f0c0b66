import json
import test_tabs { BrowserTab, css, open_blank_tab, wait }
import ./game { Game }
import ./habit { Habit }
import ./hand { Mark, transcript }
import ./letter { Letter, Place }
import ./rain { Shower, Splash }
import ./script
import ./wording

// Opens the page partway through a game.
pub fn open_game(game: Game) -> BrowserTab {
  tab = open_blank_tab()
  tab.visit("/")
  tab.store(:local, "game", json.encode(game))
  tab.reload()
  tab
}

pub fn saved_game(tab: BrowserTab) -> Game {
  json.try_decode<Game>(tab.stored(:local, "game") else "") else panic("no game is saved")
}

// The paths that these marks should be drawn as.
pub fn paths_of(marks: [Mark]) -> List<Text> {
  words = script.paragraphs(marks).flat_map(words => copy words)
  words.flat_map(word => word.letters.map(placed => placed.glyph.path()))
}

// The `d` of each path in a passage. Passages 0 to 4 are the postscripts, and 5 is the note.
pub fn drawn_passage(tab: BrowserTab, name: Int, marks: [Mark]) -> List<Text> {
  var drawn = List<Text>()
  for word in script.paragraphs(marks).flat_map(words => copy words) {
    for nth in 1..=tab.count(css("#word-{name}-{word.start} .ink")) {
      path = css("#word-{name}-{word.start} .ink:nth-of-type({nth})")
      drawn.push(tab.attribute(path, "d") else "")
    }
  }

  drawn
}

pub fn letter_of(game: Game) -> Letter { game.letter() else panic("no letter is on the table") }

pub fn postscript(place: Int) -> Text { css(".postscript:nth-of-type({place + 1}) input") }

// This reads the letter first, or its click would be taken for a repeat of the last accusation's.
pub fn accuse(tab: BrowserTab, place: Int) {
  wait(2s)
  tab.click(postscript(place))
  tab.click("Accuse no. {place + 1}")
}

pub fn hearts(tab: BrowserTab) -> Text { tab.name_of(css(".hearts")) }

// A game in which the forger has been caught once for each of these habits.
pub fn after_lessons(start: Game, habits: [Habit]) -> Game {
  var game = copy start
  for habit in habits {
    game.accuse(letter_of(game).forged)
    game.teach(habit)
    game.move_on()
  }

  game
}

// Puts another game in a tab that's already open.
pub fn switch_to(tab: BrowserTab, game: Game) {
  tab.store(:local, "game", json.encode(game))
  tab.reload()
}

pub fn after_miss(start: Game) -> Game {
  var game = copy start
  game.accuse((letter_of(game).forged + 1) % 5)
  game.move_on()
  game
}

// The postscripts of this game's first letter are:
//   1. P.S. Sunday night is for polishing boots.
//   2. P.S. your aunt is hiding by the fountain.
//   3. P.S. still waiting for my butter dish.
//   4. P.S. kindly bring my good kettle back.
//   5. P.S. your singing frightens the cat. (forged)
pub const stocking_game = Game(77, :vesper)

pub fn open_glass(game: Game) -> BrowserTab {
  tab = open_game(game)
  tab.click("Magnifying glass")
  tab
}

pub fn choose_habit(tab: BrowserTab, habit: Habit) {
  tab.click(css(".habits button", showing: habit.title))
}

pub fn choose_character(tab: BrowserTab, character: u8) {
  tab.click(css(".characters button", text: "{Char(character)}"))
}

// The selector of a passage's pane. The note's comes first, and then the postscripts'.
pub fn pane_of(passage: Int) -> Text { "dialog .pane:nth-child({(passage + 1) % 6 + 1})" }

// How many of these are in each pane, from the note's to the last postscript's.
pub fn pane_counts(tab: BrowserTab, selector: Str) -> List<Int> {
  List.filled_by(6, i => tab.count(css("dialog .pane:nth-child({i + 1}) {selector}")))
}

// The habit that the glass is on, the characters that it offers, and the one that's selected.
pub fn glass_state(tab: BrowserTab) -> Text {
  habit = tab.texts(css(".habits [aria-pressed=true] .title")).join("")
  offered = tab.texts(css(".characters button")).join("")
  "{habit}: {offered}, on {tab.texts(css(".characters [aria-pressed=true]")).join("")}"
}

pub fn sheets(tab: BrowserTab) -> Text { tab.name_of(css(".sheets")) }

pub fn trace_habit(tab: BrowserTab, habit: Habit) {
  choose_habit(tab, habit)
  tab.click("Trace")
}

pub fn accuse_from_glass(tab: BrowserTab, place: Int) {
  tab.click(css("{pane_of(place)} input"))
  tab.click(css("dialog button", text: "Accuse no. {place + 1}"))
}

fn splash_on(text: Str, word: Str) -> Splash {
  start = text.bytes.find_bytes(word) else panic("the passage has no such word")
  Splash { start, end: start + word.size }
}

// The first letter of the stocking game, with these two words smudged.
pub fn wet_stocking(in_note: Str, place: Place, in_postscript: Str) -> Letter {
  words = wording.deal(77, 0)
  letter_of(stocking_game).rained_on(words, Shower {
    on_note: splash_on(words.note, in_note),
    place,
    on_postscript: splash_on(words.postscripts[place], in_postscript),
  })
}

pub data SmudgedWord { passage: Int, start: Int, text: Text }

// Each word with any smudged mark in it, from the first postscript to the note.
pub fn smudged_words(letter: Letter) -> List<SmudgedWord> {
  var found = List<SmudgedWord>()
  for passage in 0..6 {
    for word in script.paragraphs(letter.passage(passage)).flat_map(words => copy words) {
      marks = word.letters.map(placed => placed.mark)
      if marks.any(mark => mark.is_smudged) {
        found.push(SmudgedWord { passage, start: word.start, text: transcript(marks) })
      }
    }
  }

  found
}
