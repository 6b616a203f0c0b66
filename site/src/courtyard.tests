import test_tabs { BrowserTab, css }
import ./habit { Habit }
import ./helpers/clicks { accuse, open_game }
import ./helpers/games {
  after_lessons, after_miss, finch_game, innocent_place, letter_of, stocking_game,
}

test "the courtyard follows the game" with test_tabs {
  tab = open_game(finch_game)
  expect tab.texts(css(".courtyard text")) == ["Silas", "Mr. Finch", "Posy"]
  expect tab.count(css(".envelope")) == 1
  accuse(tab, 1)
  expect tab.name_of(css(".courtyard")) == "The neighbor is caught at the window, pen in hand."
  tab.click("“It was the slant!”")
  expect tab.count(css(".courtyard .lit")) == 1 and tab.count(css(".envelope")) == 0
}

test "the neighbor curses when caught, and laughs when Silas is accused" with test_tabs {
  (place, outburst, caption) = each(
    (4, "Drat!", "The neighbor is caught at the window, pen in hand."),
    (0, "Hee hee", "The neighbor is laughing behind the shutters."),
  )
  tab = open_game(stocking_game)
  tab.resize(1366, 900)
  expect tab.count(css(".outburst")) == 0
  accuse(tab, place)
  expect tab.texts(css(".outburst text")) == [outburst]
  expect tab.name_of(css(".courtyard")) == caption
}

fn expect_weather(tab: BrowserTab, is_rainy: Bool) {
  expect tab.count(css(".rain")) == (if is_rainy { 1 } else { 0 })
  expect tab.count(css(".moon")) == (if is_rainy { 0 } else { 1 })
  expect tab.name_of(css(".courtyard")).ends_with(" It’s raining.") == is_rainy
  expect tab.count(css(".smudged")) == (if is_rainy { 2 } else { 0 })
}

test "on the way to a win it rains on letters 3 and 5, and on no practice sheet or ending"
    with test_tabs {
  set_time_limit(120s)
  tab = open_game(stocking_game)
  var game = copy stocking_game
  for round, habit in Habit.all {
    is_rainy = round + 1 is 3 | 5
    weather = if is_rainy { " in the rain" } else { "" }
    expect tab.texts(css("#headline")) == ["Letter {round + 1} has crossed the courtyard{weather}."]
    expect_weather(tab, is_rainy)
    accuse(tab, letter_of(game).forged)
    expect_weather(tab, is_rainy)
    tab.click("“It was the {habit.name}!”")
    expect_weather(tab, false)
    tab.click(if habit == :dots { "See how it ends" } else { "Next letter" })
    game = after_lessons(game, [habit])
  }

  expect tab.texts(css("#headline")) == ["Madame Vesper confesses."]
  expect_weather(tab, false)
}

test "it rains on letter 7 until it's put away, even if that loses the game" with test_tabs {
  set_time_limit(60s)
  game = after_miss(after_miss(after_lessons(stocking_game, Habit.all[..4])))
  tab = open_game(game)
  expect tab.texts(css("#headline")) == ["Letter 7 has crossed the courtyard in the rain."]
  accuse(tab, innocent_place(game))
  expect_weather(tab, true)
  tab.click("See how it ends")
  expect_weather(tab, false)
}
