import ../evidence
import ../hand { transcript }
import ../helpers/games { letter_of }
import ../helpers/smudges { smudged_words }
import ../lens

// A figure that changes with any character's shape or size.
fn fingerprint(letter: Letter) -> Int {
  marks = letter.note + letter.postscripts.flat_map(line => copy line)
  marks.sum(mark => {
    shape = Habit.all.sum(habit => mark.form.level(habit) * (Int(habit) + 1))
    mark.swell + shape * Int(mark.character)
  })
}

test "the rainy letters have the strokes and the forgery that they had before there was rain" {
  letters = [2, 4, 6].map(round => letter_of(at_round(77, round)))
  expect letters.map(letter => (letter.forged, fingerprint(letter)))
    == [(2, 24906347), (0, 24839897), (0, 23993279)]
}

test "it rains on letters 3, 5 and 7 while they're on the table, and at no other time" (seed: Int) {
  for round in 0..8 {
    var game = at_round(seed, round)
    (is_rainy, smudges) = (round is 2 | 4 | 6, smudged_words(letter_of(game)))
    expect game.is_raining() == is_rainy and smudges.size == (if is_rainy { 2 } else { 0 })

    game.accuse(game.forged())
    expect game.is_raining() == is_rainy and smudged_words(letter_of(game)) == smudges
    game.teach(game.unlearned()[0])
    expect not game.is_raining()
  }
}

test "in 200 games, a long word is smudged in the note's sentences and in any one postscript" {
  var places = Set<Int>()
  for seed in 1..=200 {
    letter = letter_of(at_round(seed, 2))
    [in_postscript, in_note] = smudged_words(letter) else panic("there are two smudges")
    expect in_postscript.passage < 5 and in_note.passage == 5
    places.add(in_postscript.passage)

    lines = transcript(letter.note).lines().map(line => line.size)
    expect lines[0] < in_note.start < lines[0] + 1 + lines[1]
    for word in [in_postscript, in_note] {
      expect word.text.bytes.count(each => each is 'a'..='z' | 'A'..='Z') >= 4
      expect letter.passage(word.passage).count(mark => mark.is_smudged) == word.text.size
    }
  }

  expect places.size == 5
}

test "in the rain, every line still has something to stack, magnify and trace for every habit" {
  for seed in 0..300 {
    letter = letter_of(at_round(seed, 2 + 2 * (seed % 3)))
    for habit in Habit.all {
      offered = lens.characters(letter, habit)
      expect offered.all(character => not lens.tracing(letter, character).is_empty())
      for place in 0..5 {
        expect offered.any(character => not lens.pane(letter, place, character).is_empty())
        stacks = evidence.stacks(letter, place, habit)
        expect not stacks.is_empty() and stacks.all(stack => not stack.genuine.is_empty())
      }
    }
  }
}
