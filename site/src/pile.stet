// Lines up lifted characters on one spot, and magnifies them to fill a frame.
import ./curve { Point }
import ./evidence { Clipping }
import ./habit { Form, Habit }
import ./hand { Mark, most_swell }
import ./letter { Letter }
import ./pen { Glyph, high_entry, low_entry }
import ./script

// A lifted character, just as it was drawn on the page.
pub data Specimen {
  clipping: Clipping,
  glyph: Glyph,
  // The x in the glyph that it's lined up by.
  anchor: F64,
  // The word that it came from, and how far along that word the anchor was.
  word_start: Int,
  along: F64,
}

pub fn Specimen.new(letter: Letter, clipping: Clipping, habit: Habit) -> Specimen {
  word = script.word_up_to(letter.passage(clipping.passage), clipping.index)
  placed = word.characters.last() else panic("a word has a character")
  anchor = anchor_of(placed.glyph, habit)
  Specimen {
    clipping,
    glyph: placed.glyph,
    anchor,
    word_start: word.start,
    along: placed.x + anchor,
  }
}

// Joins are lined up where they begin, so that their ends show how long they are.
fn anchor_of(glyph: Glyph, habit: Habit) -> F64 {
  join = glyph.strokes.first_where(stroke => habit == :joins and stroke.habit == habit)
  join?.curve.from.x else 0.0
}

// How to draw a pile so that it's centered on the origin: magnify it, and then shift it by (x, y).
pub data Frame { zoom: F64, x: F64, y: F64 }

const most_zoom = 8.0

pub fn Frame.around(specimens: [Specimen], width: F64, height: F64) -> Frame {
  points = specimens.flat_map(
    specimen => specimen.glyph.strokes
      .flat_map(stroke => [stroke.curve.from, stroke.curve.to])
      .map(point => point - Point { x: specimen.anchor, y: 0 })
  )
  Frame.fitting(points, width, height)
}

// A frame with room for this character in any hand at all, which so tells nothing about a writer.
pub fn Frame.for_any_hand(character: u8, habit: Habit, width: F64, height: F64) -> Frame {
  var points = List<Point>()
  for slant in [0, 100] {
    for level in [0, 100] {
      form = Form { ..Form.of(_ => level), slant }
      for entry in [low_entry, high_entry] {
        for swell in [-most_swell, most_swell] {
          points.append(outline(Glyph(Mark { character, form, swell }, entry: entry), habit))
        }
      }
    }
  }

  Frame.fitting(points, width, height)
}

// A leaning loop bulges past the ends of its strokes, so this takes points all along them.
fn outline(glyph: Glyph, habit: Habit) -> List<Point> {
  anchor = anchor_of(glyph, habit)
  points = glyph.strokes.flat_map(stroke => List.filled_by(9, i => stroke.curve.at(F64(i) / 8)))
  points.map(point => point - Point { x: anchor, y: 0 })
}

fn Frame.fitting(points: [Point], width: F64, height: F64) -> Frame {
  (left, right) = extent(points.map(point => point.x))
  (bottom, top) = extent(points.map(point => point.y))
  zoom = min(most_zoom, min(width / (right - left), height / (top - bottom)))
  Frame { zoom, x: -zoom * (left + right) / 2, y: zoom * (top + bottom) / 2 }
}

fn extent(values: [F64]) -> (F64, F64) {
  var least = F64.infinity(), most = -F64.infinity()
  for value in values {
    least = min(least, value)
    most = max(most, value)
  }

  (least, most)
}
