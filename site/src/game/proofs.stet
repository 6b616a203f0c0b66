// Proofs that compare two games, to show what a letter doesn't depend on.
part of game

// No two kinds of choice share a stream, in any two letters.
pub proof fn streams_are_not_shared(game: Game, other: Game, one: Choice, another: Choice) {
  require one != another

  claim one.stream + game.round() != another.stream + other.round()
}

// Neither the neighbor nor the way that the earlier letters went has any say in the pick.
pub proof fn pick_follows_seed_and_round(one: Game, other: Game) {
  require one.seed == other.seed and one.round() == other.round()

  claim one.forged() == other.forged()
}

// A letter's smudges never move. No move, no neighbor and no lesson has any say in them.
pub proof fn smudges_follow_seed_and_round(one: Game, other: Game, passage: Int, index: Int) {
  require one.seed == other.seed and one.round() == other.round() and 0 <= passage <= 5

  claim if one.letter() is some(first) and other.letter() is some(second) {
    first.passage(passage).get(index)?.is_smudged == second.passage(passage).get(index)?.is_smudged
  }

  first = one.letter() else return
  second = other.letter() else return
  prove one.is_raining() == other.is_raining()
  prove first.passage(passage).size == second.passage(passage).size
  if not (0 <= index < first.passage(passage).size) { return }
  if one.is_raining() {
    smudges_lie_under_shower(first, one.dry_letter(), one.shower(), passage, index)
    smudges_lie_under_shower(second, other.dry_letter(), other.shower(), passage, index)
  } else {
    prove not first.passage(passage)[index].is_smudged
    prove not second.passage(passage)[index].is_smudged
  }
}

// Every letter is the same whether or not any tracing paper was used.
pub proof fn letters_ignore_tracing(one: Game, other: Game) {
  require one.seed == other.seed and one.neighbor == other.neighbor
  require one.learned == other.learned and one.misses == other.misses and one.stage == other.stage

  claim one.letter() == other.letter() and one.hearts() == other.hearts()
}
