// The game's tests are in game/, by subject. Those of its parts share this.

// A game that's had this many letters put away. It's built and not played, which is much quicker.
fn at_round(seed: Int, round: Size) -> Game {
  misses = min(round, 2)
  Game { seed, neighbor: :finch, learned: Habit.all[..round - misses], misses }
}
