import random
import ./habit { Form }
import ./hand { Hand, transcript }

fn written(text: Str, seed: Int) -> List<List<Word>> {
  var rng = random.new(seed)
  paragraphs(Hand(Form.of(_ => 50)).write(text, edit rng))
}

test "a passage is split at its spaces and line breaks" {
  found = written("Dear Posy,\ncome  soon", 1)
  spelled =
    found.map(words => words.map(word => transcript(word.characters.map(each => each.mark))))
  expect spelled == [["Dear", "Posy,"], ["come", "soon"]]
  expect found[1].map(word => word.start) == [11, 17]
}

test "each character starts where the one before it ended" (seed: Int) {
  characters = written("brewiest", seed)[0][0].characters
  for i in 1..characters.size {
    (before, after) = (characters[i - 1], characters[i])
    (end, start) = (before.glyph.exit.at, after.glyph.strokes[0].curve.from)
    expect (before.x + end.x).is_near(after.x + start.x, 0.001) and end.y == start.y
  }
}
