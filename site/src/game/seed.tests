// The hands that a seed gives, and the fairness of its picks.
import ../habit { Form }
import ../hand { Mark }
import ../helpers/games { after_lessons, after_miss, letter_of }

// The average level of a habit, as someone who measured the page would find it.
fn average(marks: [Mark], habit: Habit) -> Int {
  marks.sum(mark => mark.form.level(habit)) / marks.size
}

test "both hands stay as they were in the first letter, through misses and lessons" (
  seed: Int,
  neighbor: Neighbor,
) {
  var game = Game(seed, neighbor)
  first = game.rivals()
  for lesson in [none, some(Habit.dots), none, :slant, :tails, :loops, :joins, :crossbars] {
    letter = letter_of(game)
    for habit in Habit.all {
      forger = if game.learned.has(habit) { first.writer } else { first.neighbor }
      expect (average(letter.note, habit) - first.writer.usual.level(habit)).abs() <= 6
      expect (average(letter.postscripts[letter.forged], habit) - forger.usual.level(habit)).abs()
        <= 6
    }

    game = if lesson is some(habit) { after_lessons(game, [habit]) } else { after_miss(game) }
    expect game.rivals() == first
  }
}

test "a game has the hands of the neighbor who was chosen, and each seed has its own" {
  (neighbor, gap) = each((Neighbor.pruitt, 36), (Neighbor.finch, 27), (Neighbor.vesper, 20))
  var writers = Set<Form>()
  for seed in 0..100 {
    rivals = Game(seed, neighbor).rivals()
    expect (rivals.writer.usual.slant - rivals.neighbor.usual.slant).abs() == gap
    writers.add(rivals.writer.usual)
  }

  expect writers.size == 100
}

test "neither a postscript's words nor its place make it likelier to be the forgery" {
  var dealt = Map<Text, Int>(), forged = Map<Text, Int>(), by_place = [0; 5]
  for seed in 0..8000 {
    game = Game { seed, neighbor: :pruitt, misses: seed % 3 }
    by_place[game.forged()] += 1
    for place, words in wording.deal(seed, game.round()).postscripts {
      dealt.get_or_insert(words, 0) += 1
      if place == game.forged() { forged.get_or_insert(words, 0) += 1 }
    }
  }

  // Chance gives one in five. These bounds are about four standard deviations either side of that.
  expect by_place.all(count => 1450 <= count <= 1750)
  for words, times in dealt {
    expect 145 <= 1000 * (forged.get(words) else 0) / times <= 255
  }
}

test "the forgery's place in one letter says nothing of its place in the next" {
  var repeats = 0
  for seed in 0..2000 {
    game = Game(seed, :pruitt)
    if after_lessons(game, [:slant]).forged() == game.forged() { repeats += 1 }
  }

  expect 330 <= repeats <= 470
}

// Seeds from all over the range that the page draws from.
fn spread_seeds(count: Size) -> List<Int> { List.filled_by(count, i => i * 999_999_937 / count) }

// Whether each place has a fifth of these picks, to within five standard deviations.
fn is_fair(picks: [Place]) -> Bool {
  (expected, deviation) = (F64(picks.size) / 5.0, (0.16 * F64(picks.size)).sqrt())
  [0, 1, 2, 3, 4].all(
    place => F64(picks.count(pick => pick == place)).is_near(expected, 5.0 * deviation)
  )
}

test "a lopsided count isn't taken for a fair one" {
  expect is_fair(List.filled_by(1000, i => i % 5))
  expect not is_fair(List.filled_by(1000, i => if i % 10 == 0 { 4 } else { i % 5 }))
}

test "the pick is fair in every letter, against every neighbor, however the game has gone" {
  (neighbor, lessons, misses) = (each(Neighbor.all), each(0..6), each(0..3))
  learned = Habit.all[..lessons]
  expect is_fair(spread_seeds(5000).map(seed => Game { seed, neighbor, learned, misses }.forged()))
}

// What a player might bet on in place of the handwriting.
fn tips(game: Game) -> List<Text> {
  words = wording.deal(game.seed, game.round())
  var found: List<Text> = [words.note]
  for place, line in words.postscripts { found.push("no. {place + 1} is {line}") }
  for round in 0..game.round() {
    found.push("letter {round + 1} was forged at {at_round(game.seed, round).forged()}")
  }

  if game.is_raining() {
    shower = game.shower()
    found.push("no. {shower.place + 1} is smudged")
    found.push("the smudge in the note begins with {words.note[shower.on_note.start]}")
  }

  writer = game.rivals().writer
  for habit in Habit.all {
    found.push("Silas's {habit.name}: {writer.usual.level(habit) > 50}")
  }

  found
}

test "in no letter do the words, the smudges, the earlier picks or Silas's hand hint at the pick" {
  set_time_limit(120s)
  round = each(0..8)
  var picks = Map<Text, List<Place>>()
  for seed in spread_seeds(10_000) {
    game = at_round(seed, round)
    for tip in tips(game) { picks.get_or_insert(tip, []).push(game.forged()) }
  }

  expect picks.keys().filter(tip => not is_fair(picks[tip])) == []
}
