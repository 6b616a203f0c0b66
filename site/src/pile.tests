import ./game { Game }
import ./helpers/games { letter_of }

test "every pile fits its frame, and its joins start from one spot" (seed: Int, habit: Habit) {
  letter = letter_of(Game(seed, :pruitt))
  for stack in evidence.stacks(letter, letter.forged, habit) {
    specimens = (stack.genuine + stack.questioned).map(each => Specimen(letter, each, habit))
    frame = Frame.around(specimens, 100, 120)
    for specimen in specimens {
      for stroke in specimen.glyph.strokes {
        x = (stroke.curve.to.x - specimen.anchor) * frame.zoom + frame.x
        y = -stroke.curve.to.y * frame.zoom + frame.y
        expect x.abs() < 50.01 and y.abs() < 60.01
        if habit == :joins and stroke.habit == habit {
          expect stroke.curve.from.x == specimen.anchor
        }
      }
    }
  }
}
