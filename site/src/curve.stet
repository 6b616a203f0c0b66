// The geometry of a pen stroke. Here y points up from the baseline, as it does on paper.

pub data Point { x: F64, y: F64 }
pub Point is vector

// A cubic Bézier curve.
pub data Curve { from: Point, lead: Point, trail: Point, to: Point }

// Headings are in degrees, where 0 is to the right and 90 is straight up.
fn direction(heading: F64) -> Point {
  Point { x: heading.to_radians().cos(), y: heading.to_radians().sin() }
}

fn cross(a: Point, b: Point) -> F64 { a.x * b.y - a.y * b.x }

// A smooth curve that leaves one point on one heading, and arrives at another on another.
pub fn Curve.between(from: Point, leaving: F64, to: Point, arriving: F64) -> Curve {
  (out, into, chord) = (direction(leaving), direction(arriving), to - from)
  length = chord.x.hypot(chord.y)

  // If the two headings meet at a corner nearby, rounding that corner gives an arc that never
  // overshoots its ends. Otherwise the curve is a straight line or an S.
  ahead = cross(chord, into) / cross(out, into)
  behind = cross(out, chord) / cross(out, into)
  has_corner = 0.0 < ahead < 1.5 * length and 0.0 < behind < 1.5 * length
  (first, last) = if has_corner { (0.6 * ahead, 0.6 * behind) } else { (length / 3, length / 3) }
  Curve { from, lead: from + out * first, trail: to - into * last, to }
}

// The point that the pen has reached, as t goes from 0 to 1.
pub fn Curve.at(self, t: F64) -> Point {
  s = 1.0 - t
  @from * (s * s * s) + @lead * (3 * s * s * t) + @trail * (3 * s * t * t) + @to * (t * t * t)
}

// Tips a point to the right by this many degrees, about the baseline.
pub fn Point.leaned(self, degrees: F64) -> Point {
  Point { x: @x + @y * degrees.to_radians().tan(), y: @y }
}

pub fn Curve.leaned(self, degrees: F64) -> Curve {
  Curve {
    from: @from.leaned(degrees),
    lead: @lead.leaned(degrees),
    trail: @trail.leaned(degrees),
    to: @to.leaned(degrees),
  }
}

// A dip pen draws thick one way and thin the other. An SVG stroke does too if it's squashed and
// turned, so a path is drawn under `nib_transform`, and its points are given with that undone.
const nib_angle = 25.0
const nib_flatness = 0.45
pub const nib_transform: Text = "rotate({-nib_angle}) scale(1 {nib_flatness})"

fn under_nib(point: Point) -> Text {
  along = direction(nib_angle)
  x = point.x * along.x + point.y * along.y
  y = cross(point, along) / nib_flatness
  "{x.round_to(2)} {y.round_to(2)}"
}

// The `d` of an SVG path, in which the pen lifts wherever one curve doesn't go on from the last.
pub fn path_data(curves: [Curve]) -> Text {
  var path = ""
  for i, curve in curves {
    if i == 0 or curves[i - 1].to != curve.from { path.add("M{under_nib(curve.from)}") }
    path.add("C{under_nib(curve.lead)} {under_nib(curve.trail)} {under_nib(curve.to)}")
  }

  path
}
