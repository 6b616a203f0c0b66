import test_tabs { BrowserTab, css }
import ./drill { Drill }
import ./helpers/clicks { accuse, open_game, open_save }
import ./helpers/games { after_lessons, at_practice, letter_of, skylight_game }
import ./helpers/readings { drawn_in, paths_of }

with test_tabs

test "the forger learns the habit that's named, and the next forgery shows it" {
  tab = open_game(skylight_game)
  accuse(tab, 1)
  tab.click("Loops")
  tab.click("“It was the loops!”")
  expect tab.texts(css("#headline")) == ["Mrs. Pruitt overheard you."]
  expect tab.is_visible("That leaves 5 habits to watch: slant, joins, tails, crossbars, dots.")
  expect tab.is_visible("1 of 6 habits exposed")

  tab.click("Next letter")
  forged = letter_of(after_lessons(skylight_game, [:loops])).forged
  accuse(tab, forged)
  expect tab.texts(css(".remark"))
    == ["No. {forged + 1} leans less to the right than Silas ever does."]
  tab.click("Loops")
  expect tab.texts(css(".remark")) == ["No. {forged + 1} has loops just like Silas’s."]
  expect tab.is_disabled("Already copied. Name another habit.")
}

test "the light table starts on a habit that's still to be learned" {
  game = after_lessons(skylight_game, [:slant, :loops, :tails])
  tab = open_game(game)
  accuse(tab, letter_of(game).forged)
  expect tab.is_enabled("“It was the joins!”")
  expect tab.texts(css(".copied")) == ["Slant", "Loops", "Tails"]
}

test "the practice sheet shows the model and each attempt, and survives a reload" {
  game = at_practice(skylight_game, :dots)
  drill = Drill(game, :dots)
  tab = open_game(game)
  expect drawn_in(tab, ".model") == paths_of(drill.model)
  for i, marks in drill.attempts {
    expect drawn_in(tab, ".attempt:nth-child({i + 2})") == paths_of(marks)
  }
}

fn open_practice(learned: Str) -> BrowserTab {
  open_save(
    `{"seed":77,"neighbor":"vesper","stage":{"practicing":"dots"},"learned":` + learned + "}"
  )
}

test "the model and each attempt have a caption over the habit's phrase" {
  tab = open_practice(`["slant","loops","joins","tails","dots"]`)
  expect tab.texts(css("figure > figcaption:first-child")) == [
    "Silas’s dots, from a scrap in the gutter",
    "Nine o’clock",
    "Midnight",
    "Three o’clock",
    "Dawn",
  ]
  for nth in 1..=5 {
    expect tab.name_of(css("figure:nth-child({nth}) .passage")) == "insist it is in his ink"
  }
}

test "the lesson names the one habit that's left, or says that none is" {
  tab = open_practice(`["slant","loops","joins","tails","dots"]`)
  expect tab.texts(css(".left, .left + button"))
    == ["That leaves 1 habit to watch: crossbars.", "Next letter"]

  last = open_practice(`["slant","loops","joins","tails","crossbars","dots"]`)
  expect last.texts(css(".left, .left + button"))
    == ["That was the last habit that could give the game away.", "See how it ends"]
}
