// The six things that tell one hand from another.
import json { Json }

pub table Habit | title: Str  | characters: Str {
  slant         | "Slant"     | "bdhklt"
  loops         | "Loops"     | "bfhkl"
  joins         | "Joins"     | "acemnru"
  tails         | "Tails"     | "gjy"
  crossbars     | "Crossbars" | "t"
  dots          | "Dots"      | "i"
}

pub Habit is Json

// Whether the habit is plain to see in this character of the alphabet.
pub fn Habit.shows_in(self, character: u8) -> Bool { @characters.bytes.has(character) }

// How far each habit is taken, from 0 to 100. The pen turns these levels into angles and lengths.
pub data Form { slant: Int, loops: Int, joins: Int, tails: Int, crossbars: Int, dots: Int }

pub fn Form.of(level: fn(Habit) -> Int) -> Form {
  Form {
    slant: level(:slant),
    loops: level(:loops),
    joins: level(:joins),
    tails: level(:tails),
    crossbars: level(:crossbars),
    dots: level(:dots),
  }
}

pub fn Form.level(self, habit: Habit) -> Int {
  match habit {
    :slant => @slant
    :loops => @loops
    :joins => @joins
    :tails => @tails
    :crossbars => @crossbars
    :dots => @dots
  }
}
