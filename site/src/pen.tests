import ./habit { Form }
import ./wording

type Level = Int where 0 <= it <= 100
type Swell = Int where -6 <= it <= 6

// Reads a habit off the drawn curves, as someone with a ruler and a protractor would.
fn ruler(glyph: Glyph, habit: Habit, slant: F64) -> F64 {
  part = glyph.strokes.filter(stroke => stroke.habit == habit).map(stroke => stroke.curve)
  upright = part.map(curve => curve.leaned(-slant))
  (first, last) = (upright[0], upright[upright.size - 1])
  match habit {
    :slant => (part[0].from.x - part[0].to.x).atan2(part[0].from.y - part[0].to.y).to_degrees()
    :loops => first.to.x - last.to.x
    :joins | :crossbars => first.to.x - first.from.x
    :tails => -upright[1].to.y
    :dots => first.from.y - 10
  }
}

test "a habit is drawn at its measure in every character that shows it, whatever the others are" (
  level: Level,
  others: Level,
  swell: Swell,
) {
  for habit in Habit.all {
    form = Form.of(other => if other == habit { level } else { others })
    for character in habit.characters.bytes {
      drawn = ruler(Glyph(Mark { character, form, swell }), habit, measure(:slant, form.slant))
      expect drawn.is_near(measure(habit, level), 0.001)
    }
  }
}

test "a higher level is a larger measure" {
  expect Habit.all.map(habit => measure(habit, 25)) == [2.0, 3.25, 3.75, 9.5, 8.0, 5.75]
  expect Habit.all.map(habit => measure(habit, 75)) == [22.0, 7.75, 7.25, 18.5, 18.0, 13.25]
}

fn can_draw(text: Str) -> Bool {
  form = Form.of(_ => 50)
  text.bytes.all(
    character => character.is_space() or Glyph(Mark { character, form }).strokes.size > 0
  )
}

test "the alphabet has every character that a letter uses" {
  expect can_draw("abcdefghijklmnopqrstuvwxyz") and not can_draw("?")
  for round in 0..10 {
    words = wording.deal(0, round)
    expect can_draw(words.note) and words.postscripts.all(text => can_draw(text))
  }
}

test "every curve stays near its character" (level: Level, swell: Swell) {
  for character in "abcdefghijklmnopqrstuvwxyzADEIMPSTY.,".bytes {
    for entry in [low_entry, high_entry] {
      for stroke in Glyph(
        Mark { character, form: Form.of(_ => level), swell },
        entry: entry,
      ).strokes {
        points = [stroke.curve.lead, stroke.curve.trail, stroke.curve.to]
        expect points.all(point => -22 < point.x < 42 and -24 < point.y < 30)
      }
    }
  }
}

test "a habit's part of a character is just the strokes that show it" {
  form = Form.of(_ => 50)
  (t, l) = (Glyph(Mark { character: 't', form }), Glyph(Mark { character: 'l', form }))
  expect t.path().ends_with(t.path_of(:crossbars)) and curve_count(t.path_of(:crossbars)) == 1
  expect l.path().starts_with(l.path_of(:loops)) and curve_count(l.path_of(:loops)) == 4
  expect t.path_of(:dots) == ""
}

fn curve_count(path: Str) -> Int { path.bytes.count(byte => byte == 'C') }
