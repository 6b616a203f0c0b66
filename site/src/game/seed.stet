// How the hands, the pick and each letter follow from a game's seed.
part of game

// Each kind of choice draws on its own stream of numbers, so that none says anything of another.
table Choice | stream: Int {
  hands      | 100
  forgery    | 200
  penmanship | 300
  rain       | 400
}

pub fn Game.rivals(self) -> Rivals {
  claim never panics

  var rng = random.stream(@seed, Choice.hands.stream)
  Rivals(@neighbor, edit rng)
}

fn Game.forged(self) -> Place {
  var rng = random.stream(@seed, Choice.forgery.stream + @round())
  rng.below(postscript_count)
}

// The letter as it left the pen, before any rain.
fn Game.dry_letter(self) -> Letter {
  proved require @stage is :reading | :accused(_)

  var rng = random.stream(@seed, Choice.penmanship.stream + @round())
  Letter(wording.deal(@seed, @round()), @rivals(), @learned, @forged(), edit rng)
}

// The letter that's on the table, if there is one.
pub fn Game.letter(self) -> Letter? {
  claim (result is not none) == (@stage is :reading | :accused(_))
  claim if result is some(letter) {
    letter.forged == @forged() and letter.writer == @rivals().writer
  }

  claim if result is some(letter) { letter.says(wording.deal(@seed, @round())) }

  // The forger imitates every habit that they've been told of, and no other.
  claim if result is some(letter) {
    every habit: Habit {
      forgery = letter.postscripts[letter.forged]
      if @learned.has(habit) {
        imitates(forgery, habit, letter.writer)
      } else {
        betrays(forgery, habit, letter.writer)
      }
    }
  }

  // Each habit of the forgery is the neighbor's own until it's been learned.
  claim if result is some(letter) {
    every habit: Habit {
      @learned.has(habit) or imitates(letter.postscripts[letter.forged], habit, @rivals().neighbor)
    }
  }

  // Rain smudges two long words of a rainy letter, and changes nothing else.
  claim if result is some(letter) {
    if @is_raining() {
      letter.is_rained_on(@dry_letter(), @shower())
        and @shower().hits_two_words(wording.deal(@seed, @round()))
    } else {
      letter == @dry_letter() and letter.is_dry()
    }
  }

  if @stage is :practicing(_) | :ended { return none }
  if not @is_raining() { return @dry_letter() }
  @dry_letter().rained_on(wording.deal(@seed, @round()), @shower())
}
