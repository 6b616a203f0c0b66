// A handwriting examiner's words and figures.
import ./evidence { Finding }
import ./habit { Habit }
import ./pen

// On paper a small character is four millimeters high, and in the alphabet it's ten units.
const millimeters_per_unit = 0.4

fn figure(habit: Habit, level: Int) -> Text {
  measure = pen.measure(habit, level)
  if habit == :slant {
    "{measure.round().to_int_clamped()}"
  } else {
    (measure * millimeters_per_unit).to_fixed(1)
  }
}

// Such as "10 to 14°", or "2.1 mm" if the ends round to the same figure.
pub fn range(habit: Habit, least: Int, most: Int) -> Text {
  (low, high) = (figure(habit, least), figure(habit, most))
  unit = if habit == :slant { "°" } else { " mm" }
  if low == high { "{low}{unit}" } else { "{low} to {high}{unit}" }
}

// This follows a postscript's number.
pub table remark(habit: Habit, finding: Finding) -> Str {
  :slant     | :less   => "leans less to the right than Silas ever does."
  :slant     | :normal => "leans just as Silas does."
  :slant     | :more   => "leans further to the right than Silas ever does."
  :loops     | :less   => "has thinner loops than Silas ever makes."
  :loops     | :normal => "has loops just like Silas’s."
  :loops     | :more   => "has fatter loops than Silas ever makes."
  :joins     | :less   => "has tighter joins than Silas ever makes."
  :joins     | :normal => "has joins just like Silas’s."
  :joins     | :more   => "has longer joins than Silas ever makes."
  :tails     | :less   => "has shorter tails than Silas ever makes."
  :tails     | :normal => "has tails just like Silas’s."
  :tails     | :more   => "has deeper tails than Silas ever makes."
  :crossbars | :less   => "has shorter crossbars than Silas ever makes."
  :crossbars | :normal => "has crossbars just like Silas’s."
  :crossbars | :more   => "has longer crossbars than Silas ever makes."
  :dots      | :less   => "puts its dots lower than Silas ever does."
  :dots      | :normal => "puts its dots just where Silas does."
  :dots      | :more   => "puts its dots higher than Silas ever does."
}
