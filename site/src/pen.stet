// The pen follows a character's moves in a writer's hand, and leaves its strokes.
import ./alphabet { Move }
import ./curve { Curve, Point }
import ./habit { Habit }
import ./hand { Mark }

const small_height = 10.0
const tall_height = 25.0

// What a habit's levels 0 and 100 come to. Slant is in degrees, and the rest are lengths, in the
// alphabet's units.
table extremes(habit: Habit) -> (F64, F64) {
  :slant     => (-8.0, 32.0)
  :loops     => (1.0, 10.0)
  :joins     => (2.0, 9.0)
  :tails     => (5.0, 23.0)
  :crossbars => (3.0, 23.0)
  :dots      => (2.0, 17.0)
}

pub fn measure(habit: Habit, level: Int) -> F64 {
  (least, most) = extremes(habit)
  least + (most - least) * F64(level) / 100.0
}

// How far to the right a character leans at this height.
pub fn lean(mark: Mark, height: F64) -> F64 {
  Point { x: 0, y: height }.leaned(measure(:slant, mark.form.slant)).x
}

// A piece of a character, and the habit that shaped it, if any did.
pub data Stroke { curve: Curve, habit: Habit? }

// Where the pen is, and which way it's going.
pub data Course { at: Point, heading: F64 }

// A join ends low, except from characters such as o that finish at the top.
pub const low_entry = Course { at: Point { x: 0, y: 4 }, heading: 50 }
pub const high_entry = Course { at: Point { x: 0, y: 7 }, heading: 25 }

// A character as it's drawn. The next one takes over at its exit.
pub data Glyph { strokes: List<Stroke>, exit: Course }

pub fn Glyph.new(mark: Mark, entry: Course = low_entry) -> Glyph {
  var pen = Pen { mark, at: Point { x: 0, y: entry.at.y }, heading: entry.heading }
  for move in alphabet.moves(mark.character) { pen.make(move) }

  slant = pen.measure(:slant)
  strokes = pen.strokes + pen.finishing
  Glyph {
    strokes: strokes.map(stroke => Stroke { ..stroke, curve: stroke.curve.leaned(slant) }),
    exit: Course { at: pen.at.leaned(slant), heading: pen.heading },
  }
}

pub fn Glyph.path(self) -> Text { curve.path_data(@strokes.map(stroke => stroke.curve)) }

// Just the part of the character that shows a habit. A loop needs its stem, which closes it.
pub fn Glyph.path_of(self, habit: Habit) -> Text {
  part =
    @strokes.filter(stroke => stroke.habit == habit or (habit == :loops and stroke.habit == :slant))
  curve.path_data(part.map(stroke => stroke.curve))
}

type Pen {
  mark: Mark,
  at: Point,
  heading: F64,
  strokes: List<Stroke> = [],
  // A writer dots an i and crosses a t after the rest of the character.
  finishing: List<Stroke> = [],
}

fn Pen.measure(self, habit: Habit) -> F64 { measure(habit, @mark.form.level(habit)) }

fn Pen.make(edit self, move: Move) {
  match move {
    :to(dx, y, heading) => @swing(dx, y, heading)
    :hop(dx, y, heading) => @hop(dx, y, heading)
    :turn(heading) => @heading = heading
    :rise => @swing(2.6, small_height, 80)
    :bowl => @bowl()
    :hump => @over(3, 1.7)
    :arch => @arch()
    :stem => @down_to(0)
    :foot => @foot()
    :tall_loop => @tall_loop()
    :tail => @tail()
    :crossbar => @crossbar()
    :dot => @dot()
    :join => @join(low_entry)
    :high_join => @join(high_entry)
  }
}

fn Pen.draw(edit self, dx: F64, y: F64, heading: F64, habit: Habit? = none) {
  to = Point { x: @at.x + dx, y }
  @strokes.push(Stroke { curve: Curve.between(@at, @heading, to, heading), habit })
  @at = to
  @heading = heading
}

// The body of a character swells or shrinks a little each time that it's written. The parts that
// show a habit never do, so they're drawn at exactly their measure.
fn Pen.swollen(self, length: F64) -> F64 { length * (1.0 + F64(@mark.swell) / 100.0) }

fn Pen.swing(edit self, dx: F64, y: F64, heading: F64) { @draw(@swollen(dx), @swollen(y), heading) }

fn Pen.hop(edit self, dx: F64, y: F64, heading: F64) {
  @at = Point { x: @at.x + @swollen(dx), y: @swollen(y) }
  @heading = heading
}

fn Pen.bowl(edit self) {
  @hop(6.8, 8.6, 120)
  @swing(-2.4, small_height, 180)
  @swing(-4.4, 4, 270)
  @swing(2.6, 0, 0)
  @swing(4.4, 7.5, 82)
}

fn Pen.over(edit self, up: F64, down: F64) {
  @swing(up, small_height, 0)
  @swing(down, 7, 270)
}

fn Pen.arch(edit self) {
  @heading = 86
  @over(4, 1.9)
}

// Every downstroke leans, but only a tall one is long enough to show it well.
fn Pen.down_to(edit self, y: F64) {
  @heading = 270
  @draw(0, y, 270, habit: if @at.y > 1.5 * small_height { :slant } else { none })
}

fn Pen.foot(edit self) {
  @down_to(2.6)
  @swing(1.9, 0, 0)
}

fn Pen.tall_loop(edit self) {
  width = @measure(:loops)
  @draw(1.8 + width, 19.5, 90, habit: :loops)
  @draw(-0.45 * width, tall_height, 180, habit: :loops)
  @draw(-0.55 * width, 18, 270, habit: :loops)
}

fn Pen.tail(edit self) {
  depth = @measure(:tails)
  @heading = 270
  @draw(0, -0.55 * depth, 270, habit: :tails)
  @draw(-2.8, -depth, 180, habit: :tails)
  @draw(-2.2, -0.74 * depth, 90, habit: :tails)
  @draw(5.6, 0.5, 38, habit: :tails)
}

fn Pen.crossbar(edit self) {
  length = @measure(:crossbars)
  from = Point { x: @at.x - 0.35 * length, y: 14 }
  to = Point { x: from.x + length, y: 14 + 0.07 * length }
  @finishing.push(Stroke { curve: Curve.between(from, 10, to, 0), habit: :crossbars })
}

fn Pen.dot(edit self) {
  from = Point { x: @at.x, y: small_height + @measure(:dots) }
  to = from + Point { x: 0.9, y: 0.7 }
  @finishing.push(Stroke { curve: Curve.between(from, 110, to, 330), habit: :dots })
  @finishing.push(Stroke { curve: Curve.between(to, 290, from, 150), habit: :dots })
}

fn Pen.join(edit self, entry: Course) {
  @draw(@measure(:joins), entry.at.y, entry.heading, habit: :joins)
}
