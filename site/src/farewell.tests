import ./habit { Habit }
import ./helpers/games { after_lessons }
import ./pen { Glyph }

test "the alphabet has every character of both endings" {
  var rng = random.new(1)
  marks = Game(1, :pruitt).rivals().writer.write(confession + last_hope, edit rng)
  expect marks.all(mark => mark.character.is_space() or Glyph(mark).strokes.size > 0)
}

test "the confession is in Silas's hand, and its postscript is in the neighbor's own" {
  game = after_lessons(Game(1, :pruitt), Habit.all)
  (farewell, rivals) = (Farewell(game), game.rivals())
  for habit in Habit.all {
    expect farewell.note.all(mark => rivals.writer.is_normal(habit, mark))
    expect farewell.postscript.all(mark => rivals.neighbor.is_normal(habit, mark))
  }
}
