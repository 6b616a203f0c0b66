// When it rains, and which shower falls.
part of game

// Whether a rainy letter is on the table.
pub fn Game.is_raining(self) -> Bool {
  claim result == (@stage is :reading | :accused(_) and @round() + 1 is 3 | 5 | 7)

  @stage is :reading | :accused(_) and rainy_letters.has(@round() + 1)
}

fn Game.shower(self) -> Shower {
  var rng = random.stream(@seed, Choice.rain.stream + @round())
  Shower(wording.deal(@seed, @round()), edit rng)
}
