import ./pen { Glyph }

test "the alphabet has every character of both endings" {
  var rng = random.new(1)
  marks = Game(1, :pruitt).rivals().writer.write(confession + last_hope, edit rng)
  expect marks.all(mark => mark.letter.is_space() or Glyph(mark).strokes.size > 0)
}
