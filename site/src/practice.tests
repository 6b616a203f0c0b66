import test_tabs { css }
import ./drill { Drill }
import ./game { Game }
import ./helpers/clicks { accuse, open_game }
import ./helpers/games { after_lessons, letter_of }
import ./helpers/readings { drawn_passage, paths_of }

with test_tabs

const start = Game(11, :pruitt)

test "the forger learns the habit that's named, and the next forgery shows it" {
  tab = open_game(start)
  accuse(tab, 1)
  tab.click("Loops")
  tab.click("“It was the loops!”")
  expect tab.texts(css("#headline")) == ["Mrs. Pruitt overheard you."]
  expect tab.is_visible("That leaves 5 habits to watch: slant, joins, tails, crossbars, dots.")
  expect tab.is_visible("1 of 6 habits exposed")

  tab.click("Next letter")
  forged = letter_of(after_lessons(start, [:loops])).forged
  accuse(tab, forged)
  expect tab.texts(css(".remark"))
    == ["No. {forged + 1} leans less to the right than Silas ever does."]
  tab.click("Loops")
  expect tab.texts(css(".remark")) == ["No. {forged + 1} has loops just like Silas’s."]
  expect tab.is_disabled("Already copied. Name another habit.")
}

test "the light table starts on a habit that's still to be learned" {
  game = after_lessons(start, [:slant, :loops, :tails])
  tab = open_game(game)
  accuse(tab, letter_of(game).forged)
  expect tab.is_enabled("“It was the joins!”")
  expect tab.texts(css(".copied")) == ["Slant", "Loops", "Tails"]
}

test "the practice sheet shows the model and each attempt, and survives a reload" {
  var game = copy start
  game.accuse(1)
  game.teach(:dots)
  drill = Drill(game, :dots)
  tab = open_game(game)
  expect drawn_passage(tab, 4, drill.model) == paths_of(drill.model)
  for i, marks in drill.attempts { expect drawn_passage(tab, i, marks) == paths_of(marks) }
}
