import test_tabs { css, open_tab }
import ./habit { Habit }
import ./helpers/clicks { accuse, open_game, open_save, postscript }
import ./helpers/games { after_lessons, after_miss, finch_game, innocent_place, letter_of }
import ./helpers/readings { hearts }

with test_tabs

test "a whole game can be won, with one mistake on the way" {
  set_time_limit(120s)
  tab = open_game(finch_game)
  accuse(tab, 0)
  tab.click("Next letter")

  var game = after_miss(finch_game)
  for habit in Habit.all.reversed() {
    accuse(tab, letter_of(game).forged)
    tab.click(habit.title)
    tab.click("“It was the {habit.name}!”")
    tab.click(if habit == :slant { "See how it ends" } else { "Next letter" })
    game = after_lessons(game, [habit])
  }

  expect tab.texts(css("#headline")) == ["Mr. Finch confesses."]
  expect tab.texts(css(".summary"))
    == ["You exposed every habit, with 1 wrong accusation. Silas forgives you."]
  expect tab.name_of(css(".note .passage")).ends_with("Yours, a neighbor")
}

test "a game without a mistake says so" {
  tab = open_game(after_lessons(finch_game, Habit.all))
  expect tab.has_text(css(".summary"), "never once doubted Silas")
}

test "a win forgives two mistakes, hangs out nine hearts and ends in the neighbor's own words" {
  tab = open_save(
    `{"seed":77,"neighbor":"vesper","misses":2,"stage":"ended",`
      + `"learned":["slant","loops","joins","tails","crossbars","dots"]}`
  )
  expect tab.texts(css(".summary"))
    == ["You exposed every habit, with 2 wrong accusations. Silas forgives you."]
  expect tab.count(css(".courtyard .heart")) == 9
  expect tab.name_of(css(".last-word .passage")) == "P.S. this is how I used to write."
}

test "a loss closes Posy's shutters, hangs out no heart and ends in Silas's last note" {
  tab = open_save(`{"seed":77,"neighbor":"vesper","learned":[],"misses":3,"stage":"ended"}`)
  expect tab.count(css(".courtyard .heart")) == 0
  expect tab.name_of(css(".courtyard")) == "Posy’s shutters are closed."
  expect tab.name_of(css(".note .passage")).ends_with("Still yours, Silas")
  expect tab.name_of(css(".last-word .passage")) == "P.S. do not trouble to reply."
}

test "a win says how many sheets of tracing paper it took" {
  (habits, line) = each(
    (0, "You used no tracing paper."),
    (1, "You used 1 sheet of tracing paper."),
    (2, "You used 2 sheets of tracing paper."),
  )
  var game = copy finch_game
  for habit in Habit.all[..habits] { game.trace(habit) }
  expect open_game(after_lessons(game, Habit.all)).texts(css(".sheets-used")) == [line]
}

test "three mistakes lose, and a new game starts afresh" {
  var game = after_lessons(finch_game, [:dots, :joins])
  tab = open_game(game)
  for way_on in ["Next letter", "Next letter", "See how it ends"] {
    accuse(tab, innocent_place(game))
    tab.click(way_on)
    game = after_miss(game)
  }

  expect tab.texts(css("#headline")) == ["Posy has closed her shutters."]
  expect tab.texts(css(".summary")) == ["Mr. Finch wins, with 2 of 6 habits exposed."]
  expect hearts(tab) == "0 of 3 hearts left"

  tab.click("Play against Madame Vesper")
  expect hearts(tab) == "3 of 3 hearts left" and tab.is_visible("0 of 6 habits exposed")
  accuse(tab, 0)
  expect tab.has_text(css(".panel"), "Madame Vesper")
}

test "New game can be canceled, and otherwise drops the marked line with the game" {
  tab = open_game(after_lessons(finch_game, [:dots]))
  tab.click(postscript(2))
  tab.click("New game")
  tab.press("escape")
  expect tab.is_visible("1 of 6 habits exposed") and tab.is_enabled("Accuse no. 3")

  tab.click("New game")
  tab.click("Play against Mrs. Pruitt")
  expect tab.is_visible("0 of 6 habits exposed") and tab.is_disabled("Accuse")
  expect not tab.is_visible("Cancel")
}

test "the New game dialog stays open while another tab makes a move" {
  (tab, other) = (open_game(finch_game), open_tab("/"))
  tab.click("New game")
  accuse(other, 0)
  expect tab.is_visible("Cancel") and tab.has_text(css("main"), "Silas wrote no. 1.")
}
