import random

test "each of a neighbor's habits is their gap away from the writer's" (seed: Int) {
  (neighbor, gap) = each((Neighbor.pruitt, 36), (Neighbor.finch, 27), (Neighbor.vesper, 20))
  var rng = random.new(seed)
  rivals = Rivals(neighbor, edit rng)
  for habit in Habit.all {
    expect (rivals.writer.usual.level(habit) - rivals.neighbor.usual.level(habit)).abs() == gap
  }
}

test "a neighbor may overdo a habit or underdo it" {
  var rng = random.new(2)
  var overdone = 0
  for _ in 0..200 {
    rivals = Rivals(:vesper, edit rng)
    if rivals.neighbor.usual.loops > rivals.writer.usual.loops { overdone += 1 }
  }

  expect 80 <= overdone <= 120
}

test "a lesson changes that habit alone" (seed: Int) {
  var rng = random.new(seed)
  rivals = Rivals(:finch, edit rng)
  (own, copied) = (rivals.neighbor.usual, rivals.writer.usual)
  expect rivals.forging_hand([]).usual == own
  expect rivals.forging_hand([:tails]).usual == Form { ..own, tails: copied.tails }
  expect rivals.forging_hand(Habit.all).usual == copied
}
