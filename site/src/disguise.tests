// Until there's an accusation, only the handwriting may set the forgery apart. So five games that
// are each forged at a different place must give the same page, but for their words and their ink.
// A page is described by selectors, each of which has to match just one element.
import test_tabs { BrowserTab, css }
import ./curve { nib_transform }
import ./game { Game }
import ./habit { Habit }
import ./hand { Mark, transcript }
import ./helpers { after_lessons, after_miss, letter_of, open_game, postscript, switch_to }
import ./letter { Letter }
import ./rivals { Neighbor }
import ./script

with test_tabs

fn listed(names: Str) -> List<Text> { names.split(' ').list().map(name => Text(name)) }

// A test can only ask about a tag or an attribute by its name.
const tags = listed("path span g div button svg label input p text rect circle strong em h1 h2")

const attributes = listed(
  "class style id title hidden inert role tabindex autofocus lang dir name type value for disabled "
    + "required checked draggable aria-label aria-labelledby aria-description aria-describedby "
    + "aria-hidden aria-pressed aria-invalid aria-current aria-disabled opacity color display "
    + "visibility filter mask clip-path cursor fill fill-opacity stroke stroke-opacity stroke-width "
    + "stroke-dasharray stroke-linecap stroke-linejoin vector-effect transform d pathLength viewBox "
    + "preserveAspectRatio x y width height"
)

// Narrows a selector to an element that has these attributes and no others. A value of none stands
// for any value.
fn exactly(selector: Str, values: [(Text, Text?)]) -> Text {
  absent = attributes.filter(name => not values.any(pair => pair.0 == name))
  present = values.map(((name, value)) => if value is some(text) {
    "[{name}=\"{text}\"]"
  } else {
    "[{name}]"
  })

  "{selector}{present.join("")}:not([{absent.join("],[")}])"
}

fn is_there(tab: BrowserTab, selector: Str) -> Bool { tab.count(css(selector)) == 1 }

// These follow the words and Silas's hand, so they differ from game to game.
fn is_free(tab: BrowserTab, selector: Str, name: Str) -> Bool {
  (name == "aria-label" and is_there(tab, "{selector}:is(.paper .passage, input)"))
    or (name == "style" and is_there(tab, "{selector}.writing"))
}

// Describes an element and all that shows inside it, down to the passages of ink.
fn describe(tab: BrowserTab, selector: Str, names: [Text]) -> List<Text> {
  used = names.filter(name => tab.count(css("{selector}[{name}], {selector} [{name}]")) > 0)
  var values = List<(Text, Text?)>()
  for name in used {
    value = tab.attribute(css(selector), name) else continue
    values.push((name, if is_free(tab, selector, name) { none } else { value }))
  }

  tag = tags.first_where(each => is_there(tab, "{selector}:is({each})")) else "*"
  var found: List<Text> = [exactly("{selector}:is({tag})", values)]
  var left = tab.count(css("{selector}:not(.passage) > *")), nth = 0
  while left > 0 {
    nth += 1
    child = "{selector} > :nth-child({nth})"
    if not is_there(tab, child) { continue }
    found.append(describe(tab, child, used))
    left -= 1
  }

  found
}

// Describes all that should be inside a postscript's passage, from its marks alone.
fn describe_ink(marks: [Mark], place: Int, studied: Habit?) -> List<Text> {
  paragraph = ".postscript:nth-of-type({place + 1}) .passage > span"
  var found: List<Text> = [exactly(paragraph, [("class", "paragraph")])]
  for word in script.paragraphs(marks)[0] {
    (id, width) = ("word-{place}-{word.start}", (word.width + 9.0).round_to(1))
    bounce = F64(word.letters[0].mark.swell) / 80.0
    style = "width: {(width / 10.0).round_to(2)}em; top: {bounce}em;"
    found.push(exactly("{paragraph} > svg", [
      ("id", id),
      ("viewBox", "0 -27 {width} 46"),
      ("style", style),
    ]))
    for placed in word.letters {
      transform = "translate({placed.x.round_to(2)}) {nib_transform}"
      found.push(exactly("#{id} > path", [
        ("class", "ink"),
        ("d", placed.glyph.path()),
        ("transform", transform),
        ("pathLength", "1"),
        ("style", "--turn: {placed.index};"),
      ]))
      if studied is some(habit) and habit.shows_in(placed.mark.letter) {
        d = placed.glyph.path_of(habit)
        found.push(exactly("#{id} > path", [("class", "lit"), ("d", d), ("transform", transform)]))
      }
    }
  }

  found
}

// All that's read out or written in type, with the letter's own words left blank.
fn text_around(tab: BrowserTab, letter: Letter) -> Text {
  var text = tab.screen().replace(transcript(letter.note).replace("\n", " "), "…")
  for marks in letter.postscripts { text = text.replace(transcript(marks), "…") }
  "{tab.title()}\n{text}"
}

data Scene { neighbor: Neighbor, lessons: List<Habit>, misses: Int, suspect: Int?, studied: Habit? }

fn Scene.game(self, forged: Int) -> Game {
  var seed = 0
  loop {
    var game = after_lessons(Game(seed, @neighbor), @lessons)
    for _ in 0..@misses { game = after_miss(game) }
    if letter_of(game).forged == forged { return game }
    seed += 1
  }
}

fn Scene.stage(self, tab: BrowserTab, game: Game) {
  switch_to(tab, game)
  if @studied is some(habit) { tab.click(habit.title) }
  if @suspect is some(place) { tab.click(postscript(place)) }
}

fn expect_no_giveaway(scene: Scene) {
  first = scene.game(0)
  tab = open_game(first)
  scene.stage(tab, first)
  page = describe(tab, "main", attributes)
  text = text_around(tab, letter_of(first))

  for forged in 0..5 {
    game = scene.game(forged)
    letter = letter_of(game)
    scene.stage(tab, game)
    expect page.filter(selector => not is_there(tab, selector)) == []
    expect tab.count(css("main, main :not(.passage *)")) == page.size
    expect text_around(tab, letter) == text

    for place, marks in letter.postscripts {
      ink = describe_ink(marks, place, scene.studied)
      expect ink.filter(selector => not is_there(tab, selector)) == []
      expect tab.count(css(".postscript:nth-of-type({place + 1}) .passage *")) == ink.size
    }
  }
}

test "a first letter looks the same wherever it's forged, but for its words and ink" {
  set_time_limit(180s)
  expect_no_giveaway(Scene {
    neighbor: :pruitt,
    lessons: [],
    misses: 0,
    suspect: none,
    studied: none,
  })
}

test "marking a line and studying a habit tell nothing of where a letter is forged" {
  set_time_limit(180s)
  expect_no_giveaway(Scene {
    neighbor: :finch,
    lessons: [:dots, :slant],
    misses: 1,
    suspect: 2,
    studied: :loops,
  })
}

test "nor does the last letter give itself away, with one heart and one habit left" {
  set_time_limit(180s)
  expect_no_giveaway(Scene {
    neighbor: :vesper,
    lessons: Habit.all[..5],
    misses: 2,
    suspect: 0,
    studied: none,
  })
}
