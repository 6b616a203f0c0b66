// Until there's an accusation, only the handwriting may set the forgery apart. So five games that
// are each forged at a different place must give the same page, but for their words and their ink.
// A page is described by selectors, each of which has to match just one element.
import test_tabs { BrowserTab, css }
import ./curve { nib_transform }
import ./evidence { Clipping }
import ./game { Game }
import ./habit { Habit }
import ./hand { Mark, transcript }
import ./helpers/clicks { choose_character, open_game, pane_of, postscript, switch_to }
import ./helpers/games { after_lessons, after_miss, letter_of }
import ./lens
import ./letter { Letter, note_passage }
import ./pile { Frame, Specimen }
import ./rivals { Neighbor }
import ./script

with test_tabs

fn listed(names: Str) -> List<Text> { names.split(' ').list().map(name => Text(name)) }

// A test can only ask about a tag or an attribute by its name.
const tags =
  listed("path span g div button svg label input p text rect circle strong em h1 h2 dialog")

const attributes = listed(
  "class style id title hidden inert role tabindex autofocus lang dir name type value for disabled "
    + "required checked draggable aria-label aria-labelledby aria-description aria-describedby "
    + "aria-hidden aria-pressed aria-invalid aria-current aria-disabled opacity color display "
    + "visibility filter mask clip-path cursor fill fill-opacity stroke stroke-opacity stroke-width "
    + "stroke-dasharray stroke-linecap stroke-linejoin vector-effect transform d pathLength viewBox "
    + "preserveAspectRatio x y width height x1 x2 y1 y2 aria-haspopup aria-live open"
)

// Narrows a selector to an element that has these attributes and no others. A value of none stands
// for any value.
fn exactly(selector: Str, values: [(Text, Text?)]) -> Text {
  absent = attributes.filter(name => not values.any(pair => pair.0 == name))
  present = values.map(((name, value)) => if value is some(text) {
    "[{name}=\"{text}\"]"
  } else {
    "[{name}]"
  })

  "{selector}{present.join("")}:not([{absent.join("],[")}])"
}

fn is_there(tab: BrowserTab, selector: Str) -> Bool { tab.count(css(selector)) == 1 }

// These follow the words and Silas's hand, so they differ from game to game.
fn is_free(tab: BrowserTab, selector: Str, name: Str) -> Bool {
  (name == "aria-label" and is_there(tab, "{selector}:is(.paper .passage, input)"))
    or (name == "style" and is_there(tab, "{selector}.writing"))
}

// What's inside these follows the words and the ink, so it's described from the letter.
const drawings = ":is(.passage, .enlargement, .characters)"

// Describes an element and all that shows inside it, down to the drawings.
fn describe(tab: BrowserTab, selector: Str, names: [Text]) -> List<Text> {
  used = names.filter(name => tab.count(css("{selector}[{name}], {selector} [{name}]")) > 0)
  var values = List<(Text, Text?)>()
  for name in used {
    value = tab.attribute(css(selector), name) else continue
    values.push((name, if is_free(tab, selector, name) { none } else { value }))
  }

  tag = tags.first_where(each => is_there(tab, "{selector}:is({each})")) else "*"
  var found: List<Text> = [exactly("{selector}:is({tag})", values)]
  var left = tab.count(css("{selector}:not({drawings}) > *")), nth = 0
  while left > 0 {
    nth += 1
    child = "{selector} > :nth-child({nth})"
    if not is_there(tab, child) { continue }
    found.append(describe(tab, child, used))
    left -= 1
  }

  found
}

// Describes all that should be inside a postscript's passage, from its marks alone.
fn describe_ink(marks: [Mark], place: Int, studied: Habit?) -> List<Text> {
  paragraph = ".postscript:nth-of-type({place + 1}) .passage > span"
  var found: List<Text> = [exactly(paragraph, [("class", "paragraph")])]
  for word in script.paragraphs(marks)[0] {
    (id, width) = ("word-{place}-{word.start}", (word.width + 9.0).round_to(1))
    bounce = F64(word.characters[0].mark.swell) / 80.0
    style = "width: {(width / 10.0).round_to(2)}em; top: {bounce}em;"
    var values: List<(Text, Text?)> = [
      ("id", id),
      ("viewBox", "0 -27 {width} 46"),
      ("style", style),
    ]
    is_smudged = marks[word.start].is_smudged
    if is_smudged { values.push(("class", "smudged")) }
    found.push(exactly("{paragraph} > svg", values))
    for placed in word.characters {
      transform = "translate({placed.x.round_to(2)}) {nib_transform}"
      found.push(exactly("#{id} > path", [
        ("class", "ink"),
        ("d", placed.glyph.path()),
        ("transform", transform),
        ("pathLength", "1"),
        ("style", "--turn: {placed.index};"),
      ]))
      if studied is some(habit) and habit.shows_in(placed.mark.character) and not is_smudged {
        d = placed.glyph.path_of(habit)
        found.push(exactly("#{id} > path", [("class", "lit"), ("d", d), ("transform", transform)]))
      }
    }
  }

  found
}

// Describes a character under the glass, as the child of `parent` at this place.
fn describe_lifted(
  parent: Str,
  nth: Int,
  specimen: Specimen,
  zoom: F64,
  habit: Habit,
) -> List<Text> {
  lifted = "{parent} > g:nth-child({nth})"
  [
    exactly(lifted, [("transform", "scale({zoom}) translate({-specimen.anchor}) {nib_transform}")]),
    exactly("{lifted} > path", [("class", "whole"), ("d", specimen.glyph.path())]),
    exactly("{lifted} > path", [("class", "telling"), ("d", specimen.glyph.path_of(habit))]),
  ]
}

fn specimens_of(letter: Letter, passage: Int, character: u8, habit: Habit) -> List<Specimen> {
  var found = List<Specimen>()
  for index, mark in letter.passage(passage) {
    if mark.character == character and not mark.is_smudged {
      found.push(Specimen(letter, Clipping { passage, index, mark }, habit))
    }
  }

  found
}

// Describes all that should be inside a postscript's pane, from its marks and the note's alone.
fn describe_pane(
  letter: Letter,
  place: Int,
  habit: Habit,
  character: u8,
  is_traced: Bool,
) -> List<Text> {
  (box, frame) = ("{pane_of(place)} .enlargement", Frame.for_any_hand(character, habit, 87, 108))
  uses = specimens_of(letter, place, character, habit)
  models = specimens_of(letter, note_passage, character, habit)
  shown = min(2, uses.size)
  count = shown.with_noun("{Char(character)}", "{Char(character)}’s")
  var found: List<Text> = [
    exactly("{box} > svg", [
      ("viewBox", "-90 -60 180 120"),
      ("role", "img"),
      ("aria-label", if is_traced { "{count}, over a tracing of Silas’s" } else { count }),
      ("aria-hidden", "{shown == 0}"),
      ("style", "--nib: {(3.2 / frame.zoom).round_to(2)};"),
    ]),
    exactly("{box} > svg > line", [
      ("class", "baseline"),
      ("x1", "-87"),
      ("x2", "87"),
      ("y1", "{frame.y}"),
      ("y2", "{frame.y}"),
    ]),
  ]
  if shown == 0 { found.push(exactly("{box} > span", [("class", "absent")])) }
  for i in 0..shown {
    use = "{box} > svg > g:nth-of-type({i + 1})"
    middle = if shown == 1 { 0.0 } else { 87.0 * F64(i) - 43.5 }
    found.push(exactly(use, [
      ("class", "use"),
      ("transform", "translate({middle + frame.x} {frame.y})"),
    ]))
    found.append(describe_lifted(use, if is_traced { 2 } else { 1 }, uses[i], frame.zoom, habit))
    if not is_traced { continue }
    faintness = (0.45 / F64(models.size).sqrt()).round_to(2)
    found.push(exactly("{use} > g", [("class", "tracing"), ("style", "--opacity: {faintness};")]))
    for j, model in models {
      found.append(describe_lifted("{use} > .tracing", j + 1, model, frame.zoom, habit))
    }
  }

  found
}

fn expect_plain_glass(tab: BrowserTab, letter: Letter, habit: Habit, is_traced: Bool) {
  offered = lens.characters(letter, habit)
  expect tab.texts(css(".characters > *")).join("") == offered.utf8_lossy()
  expect tab.count(css(exactly(".characters > button", [("aria-pressed", none)]))) == offered.size
  expect tab.count(css(".characters *")) == 2 * offered.size

  // The rarest character is the likeliest to leave some panes empty.
  expect_plain_panes(tab, letter, habit, offered[offered.size - 1], is_traced)
}

fn expect_plain_panes(
  tab: BrowserTab,
  letter: Letter,
  habit: Habit,
  character: u8,
  is_traced: Bool,
) {
  choose_character(tab, character)
  for place, marks in letter.postscripts {
    pane = describe_pane(letter, place, habit, character, is_traced)
    expect pane.filter(selector => not is_there(tab, selector)) == []
    expect tab.count(css("{pane_of(place)} .enlargement *")) == pane.size
    absence = if marks.any(mark => mark.character == character and not mark.is_smudged) {
      ""
    } else {
      " No {Char(character)} here"
    }

    expect tab.texts(css(pane_of(place))) == ["Postscript {place + 1}{absence}"]
  }
}

// All that's read out or written in type, with the letter's own words left blank.
fn text_around(tab: BrowserTab, letter: Letter) -> Text {
  desk = copy tab.screen().cut_text("(dialog:").0
  var text = desk.replace(transcript(letter.note).replace("\n", " "), "…")
  for marks in letter.postscripts { text = text.replace(transcript(marks), "…") }
  "{tab.title()}\n{text}\n{tab.texts(css("dialog :is(header, .habits, footer)")).join("\n")}"
}

data Scene {
  neighbor: Neighbor,
  lessons: List<Habit>,
  misses: Int,
  suspect: Int?,
  studied: Habit?,
  is_magnified: Bool = false,
  is_traced: Bool = false,
}

fn Scene.game(self, forged: Int) -> Game {
  var seed = 0
  loop {
    var game = after_lessons(Game(seed, @neighbor), @lessons)
    for _ in 0..@misses { game = after_miss(game) }
    if letter_of(game).forged == forged { return game }
    seed += 1
  }
}

// The habit that the glass opens on.
fn Scene.habit(self, game: Game) -> Habit { @studied else game.unlearned()[0] }

fn Scene.stage(self, tab: BrowserTab, game: Game) {
  switch_to(tab, game)
  if @studied is some(habit) { tab.click(habit.title) }
  if @suspect is some(place) { tab.click(postscript(place)) }
  if @is_magnified { tab.click("Magnifying glass") }
  if @is_traced { tab.click("Trace") }
}

fn expect_no_giveaway(scene: Scene) {
  first = scene.game(0)
  tab = open_game(first)
  scene.stage(tab, first)
  page = describe(tab, "main", attributes)
  text = text_around(tab, letter_of(first))

  for forged in 0..5 {
    game = scene.game(forged)
    letter = letter_of(game)
    scene.stage(tab, game)
    expect page.filter(selector => not is_there(tab, selector)) == []
    expect tab.count(css("main, main :not({drawings} *)")) == page.size
    expect text_around(tab, letter) == text

    for place, marks in letter.postscripts {
      ink = describe_ink(marks, place, scene.studied)
      expect ink.filter(selector => not is_there(tab, selector)) == []
      expect tab.count(css(".postscript:nth-of-type({place + 1}) .passage *")) == ink.size
    }

    if scene.is_magnified {
      expect_plain_glass(tab, letter, scene.habit(game), scene.is_traced)
    }
  }
}

test "a first letter looks the same wherever it's forged, but for its words and ink" {
  set_time_limit(180s)
  expect_no_giveaway(Scene {
    neighbor: :pruitt,
    lessons: [],
    misses: 0,
    suspect: none,
    studied: none,
  })
}

test "marking a line and studying a habit tell nothing of where a letter is forged" {
  set_time_limit(180s)
  expect_no_giveaway(Scene {
    neighbor: :finch,
    lessons: [:dots, :slant],
    misses: 1,
    suspect: 2,
    studied: :loops,
  })
}

test "the last letter doesn't give its forgery away, with one heart and one habit left" {
  set_time_limit(180s)
  expect_no_giveaway(Scene {
    neighbor: :vesper,
    lessons: Habit.all[..5],
    misses: 2,
    suspect: 0,
    studied: none,
  })
}

test "the glass tells nothing of where a letter is forged" {
  set_time_limit(240s)
  expect_no_giveaway(Scene {
    neighbor: :pruitt,
    lessons: [],
    misses: 0,
    suspect: none,
    studied: none,
    is_magnified: true,
  })
}

test "a tracing of a rainy letter, with a pane marked, tells nothing of where it's forged" {
  set_time_limit(240s)
  expect_no_giveaway(Scene {
    neighbor: :vesper,
    lessons: [:loops],
    misses: 1,
    suspect: 3,
    studied: :joins,
    is_magnified: true,
    is_traced: true,
  })
}

test "on each habit, traced or not, the glass sets the forgery apart by nothing but its strokes" {
  set_time_limit(300s)
  scene = Scene {
    neighbor: :vesper,
    lessons: [],
    misses: 0,
    suspect: none,
    studied: each(Habit.all),
    is_magnified: true,
    is_traced: each(false, true),
  }

  (game, other) = (scene.game(4), scene.game(1))
  (letter, habit) = (letter_of(game), scene.habit(game))
  tab = open_game(game)
  scene.stage(tab, game)
  for character in lens.characters(letter, habit) {
    expect_plain_panes(tab, letter, habit, character, scene.is_traced)
  }

  // All that's around the drawings is the same when another line is forged.
  (glass, text) = (describe(tab, "dialog", attributes), text_around(tab, letter))
  scene.stage(tab, other)
  expect glass.filter(selector => not is_there(tab, selector)) == []
  expect tab.count(css("dialog, dialog :not({drawings} *)")) == glass.size
  expect text_around(tab, letter_of(other)) == text
}
