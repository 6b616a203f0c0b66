import test_tabs { BrowserTab, BoundingBox, css }
import ./curve { Curve, Point }
import ./evidence
import ./habit { Form }
import ./hand { Mark }
import ./helpers/clicks { choose_character, choose_habit, open_glass, pane_of, trace_habit }
import ./helpers/games { after_lessons, letter_of, stocking_game }
import ./pen { Glyph, high_entry, low_entry }
import ./wording { shared_characters }

// This cuts the corners again and again, which isn't how the frame finds its points.
fn point_on(curve: Curve, t: F64) -> Point {
  var points: List<Point> = [curve.from, curve.lead, curve.trail, curve.to]
  while points.size > 1 {
    points = List.filled_by(points.size - 1, i => points[i] * (1.0 - t) + points[i + 1] * t)
  }

  points[0]
}

// Whether the whole of each curve, and the nib round it, is inside the pane from either slot.
fn is_inside(mark: Mark, habit: Habit, entry: pen.Course) -> Bool {
  (glyph, frame) = (Glyph(mark, entry: entry), frame_for(mark.character, habit))
  anchor = if habit == :joins { glyph.strokes[glyph.strokes.size - 1].curve.from.x } else { 0.0 }
  glyph.strokes.all(stroke => List.filled_by(21, i => F64(i) / 20).all(t => {
    point = point_on(stroke.curve, t)
    (x, y) = ((point.x - anchor) * frame.zoom + frame.x, frame.y - point.y * frame.zoom)
    x.abs() + slot_width / 2 + 2 <= width / 2 and y.abs() + 2 <= height / 2
  }))
}

fn offerable(habit: Habit) -> List<u8> {
  habit.characters.bytes.filter(character => shared_characters.bytes.has(character))
}

test "no ink leaves its pane, even in the most extreme hands" {
  (habit, entry, swell) = (each(Habit.all), each(low_entry, high_entry), each(-6, 6))
  for character in offerable(habit) {
    for bits in 0..64 {
      form = Form.of(each => 100 * ((bits >> Int(each)) & 1))
      expect is_inside(Mark { character, form, swell }, habit, entry)
    }
  }
}

test "no ink leaves its pane in a hand between the extremes" (levels: [u8; 6], habit: Habit) {
  form = Form.of(each => Int(levels[Int(each)]) % 101)
  expect offerable(habit).all(character => is_inside(Mark { character, form }, habit, low_entry))
}

// The selector of the character at this index of a passage on the paper.
fn on_paper(marks: [Mark], passage: Int, index: Int) -> Text {
  start = (marks[..index].find_last_where(mark => mark.character.is_space()) else -1) + 1
  "#word-{passage}-{start} .ink:nth-of-type({index - start + 1})"
}

fn path_at(tab: BrowserTab, selector: Str) -> Text {
  tab.attribute(css(selector), "d") else panic("{selector} isn't a path")
}

test "each pane has the very strokes of its passage's first two uses, lit as on the paper"
    with test_tabs {
  set_time_limit(120s)
  (habit, character) = each((Habit.slant, u8('t')), (Habit.loops, u8('l')), (Habit.joins, u8('u')))
  letter = letter_of(stocking_game)
  tab = open_glass(stocking_game)
  choose_habit(tab, habit)
  choose_character(tab, character)
  for passage in 0..6 {
    marks = letter.passage(passage)
    var shown = 0
    for index, mark in marks {
      if mark.character != character or shown == 2 { continue }
      shown += 1
      use = "{pane_of(passage)} .use:nth-of-type({shown})"
      expect path_at(tab, "{use} .whole") == path_at(tab, on_paper(marks, passage, index))
      lit = path_at(tab, "{use} .telling")
      expect tab.count(css("[id^=word-{passage}-] .lit[d=\"{lit}\"]")) > 0
    }

    expect tab.count(css("{pane_of(passage)} .use")) == shown
  }
}

test "under each character lie the note's own strokes, lined up as on the light table"
    with test_tabs {
  set_time_limit(120s)
  (habit, character) = each((Habit.tails, u8('y')), (Habit.joins, u8('u')))
  letter = letter_of(stocking_game)
  tab = open_glass(stocking_game)
  trace_habit(tab, habit)
  choose_character(tab, character)

  // The light table's stack begins with the note's uses.
  stack = evidence.stacks(letter, 4, habit).first_where(each => each.character == character)
  models = (stack else panic("no. 5 has a y and a u")).genuine.filter(each => each.passage == 5)
  uses = tab.count(css("label .use"))
  expect uses >= 3 and tab.count(css(".tracing > g")) == uses * models.size
  for i, clipping in models {
    path = path_at(tab, on_paper(letter.note, 5, clipping.index))
    anchor = Specimen(letter, clipping, habit).anchor
    placing = "scale({frame_for(character, habit).zoom}) translate({-anchor}) "
    model = ".use > .tracing:first-child > :nth-child({i + 1})[transform^=\"{placing}\"]"
    expect tab.count(css("{model} > .whole[d=\"{path}\"]")) == uses
  }
}

fn holds(box: BoundingBox, other: BoundingBox) -> Bool {
  box.x <= other.x
    and other.x + other.width <= box.x + box.width
    and box.y <= other.y
    and other.y + other.height <= box.y + box.height
}

// How many pixels high ten of the alphabet's units are in each pane, which is a small character.
fn small_heights(tab: BrowserTab, zoom: F64) -> List<F64> {
  boxes = tab.bounding_boxes(css(".enlargement svg"))
  boxes.map(box => 10 * zoom * min(box.width / width, box.height / height))
}

test "the whole glass is in sight, and its panes share a large enough scale" with test_tabs {
  set_time_limit(180s)
  (across, down, least) = each((390, 700, 24.0), (1366, 768, 36.0))
  window = BoundingBox { x: 0, y: 0, width: F64(across), height: F64(down) }
  game = after_lessons(stocking_game, [:slant, :loops, :tails, :crossbars])
  tab = open_glass(game)
  tab.resize(across, down)
  tab.click(css("{pane_of(4)} input"))
  for habit in Habit.all {
    choose_habit(tab, habit)
    expect tab.bounding_boxes(css("dialog :is(.pane, button, p, h2, [role=status])"))
      .all(box => holds(window, box))
    expect not tab.overflows_horizontally(css("dialog"))
    (panes, drawings) =
      (tab.bounding_boxes(css("dialog .pane")), tab.bounding_boxes(css("dialog .pane svg")))
    for i, drawing in drawings { expect holds(panes[i], drawing) }

    // A character can be written six percent small.
    for character in offerable(habit) {
      heights = small_heights(tab, frame_for(character, habit).zoom)
      expect heights.size == 6 and heights.all(each => each.is_near(heights[0], 0.01))
      expect 0.94 * heights[0] >= least
    }
  }
}

test "an a is drawn at the scale of its frame, and stands on the baseline" with test_tabs {
  tab = open_glass(stocking_game)
  choose_habit(tab, :joins)
  frame = frame_for('a', :joins)
  expect tab.count(css(".baseline[y1=\"{frame.y}\"][y2=\"{frame.y}\"]")) == 6
  expect tab.count(css(".use:not([transform$=\" {frame.y})\"])")) == 0
  expect tab.count(css(".use > [transform^=\"scale({frame.zoom}) \"]")) == tab.count(css(".use"))
}
