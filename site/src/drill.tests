import ./helpers/games { at_practice }
import ./rivals { Neighbor }

test "practice takes one habit from the forger's range to Silas's, and leaves the rest" (
  seed: Int,
  neighbor: Neighbor,
  habit: Habit,
) {
  game = at_practice(Game(seed, neighbor), habit)
  (drill, rivals) = (Drill(game, habit), game.rivals())

  expect drill.model.count(mark => habit.shows_in(mark.character)) >= 5
  for other in Habit.all {
    expect drill.model.all(mark => rivals.writer.is_normal(other, mark))
    expect drill.attempts[0].all(mark => rivals.neighbor.is_normal(other, mark))
    ending = if other == habit { rivals.writer } else { rivals.neighbor }
    expect drill.attempts[3].all(mark => ending.is_normal(other, mark))
  }
}
