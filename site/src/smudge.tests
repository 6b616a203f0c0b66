// Smudged words, as a player meets them on the paper, in the glass and on the light table.
import test_tabs { BoundingBox, BrowserTab, css, open_tab }
import ./game { Game }
import ./habit { Habit }
import ./hand
import ./helpers/clicks {
  accuse, accuse_from_glass, choose_character, choose_habit, open_game, open_glass, open_save,
  pane_of, passage_of, postscript, trace_habit,
}
import ./helpers/games { letter_of, rain_after_lessons, rain_after_misses }
import ./helpers/readings { drawn_in, glass_state, hearts, pane_counts, paths_of, sheets }
import ./script

with test_tabs

// The two words that the rain smudges.
const have = "#word-5-59"
const getting = "#word-4-29"

const passages: List<Text> = [
  "P.S. that hat is slightly too big.",
  "P.S. the gravy stain is not symbolic.",
  "P.S. leave a light in your kitchen.",
  "P.S. this ring is only for the curtain.",
  "P.S. shut your blinds, it is getting late.",
  "My own Posy, The courtyard is a bleak twelve steps wide. I have counted them every night, and "
    + "forgive not a single one of them. Yours, Silas",
]

fn expect_smudges(tab: BrowserTab) {
  expect tab.count(css(".smudged")) == 2 and tab.count(css(".smudged:is({have}, {getting})")) == 2
}

fn expect_all_words(tab: BrowserTab) {
  expect List.filled_by(6, number => tab.name_of(css(passage_of(number)))) == passages
}

test "a rainy letter has two smudges, and is still drawn and read aloud in full" {
  set_time_limit(60s)
  (tab, letter) = (open_game(rain_after_lessons), letter_of(rain_after_lessons))
  expect_smudges(tab)
  expect_all_words(tab)
  for number in 0..6 {
    dry = letter.passage(number).map(mark => hand.Mark { ..mark, is_smudged: false })
    expect drawn_in(tab, passage_of(number)) == paths_of(dry)
  }
}

test "the smudges stay put through a reload, a second tab, a tracing and an accusation" {
  set_time_limit(60s)
  tab = open_game(rain_after_lessons)
  tab.reload()
  expect_smudges(tab)
  other = open_tab("/")
  expect_smudges(other)

  tab.click("Magnifying glass")
  trace_habit(tab, :tails)
  expect_smudges(tab)
  accuse_from_glass(tab, 0)
  for each in [tab, other] {
    expect_smudges(each)
    expect hearts(each) == "2 of 3 hearts left" and sheets(each) == "1 sheet of tracing paper left"
  }
}

test "each card lights all that it would on a dry letter, but for the smudged words" {
  set_time_limit(60s)
  tab = open_game(rain_after_lessons)
  for habit in Habit.all {
    tab.click(css(".cards button", showing: habit.title))
    expect tab.count(css(".smudged .lit")) == 0
    for number, words in passages {
      legible = words.replace("have", "").replace("getting", "")
      expect tab.count(css("{passage_of(number)} .lit"))
        == legible.bytes.count(character => habit.shows_in(character))
    }
  }
}

test "the glass and a tracing pass over the smudged words" {
  set_time_limit(60s)
  tab = open_glass(rain_after_lessons)
  trace_habit(tab, :crossbars)
  expect pane_counts(tab, ".use") == [2, 2, 2, 2, 2, 2]
  expect pane_counts(tab, ".tracing > g") == [0, 16, 16, 16, 16, 16]

  // No. 5's only g's are in "getting".
  choose_habit(tab, :tails)
  expect glass_state(tab) == "Tails: yg, on y"
  choose_character(tab, 'g')
  expect tab.texts(css("{pane_of(4)} .absent")) == ["No g here"]
}

test "a tracing leaves out the note's smudged word" {
  // The note has five h's, and one is in "have".
  tab = open_glass(rain_after_misses)
  trace_habit(tab, :loops)
  choose_character(tab, 'h')
  expect tab.count(css("{pane_of(4)} .tracing > g")) == 4
}

test "the light table stacks and lights nothing from a smudged word" {
  tab = open_game(rain_after_lessons)
  accuse(tab, 2)
  expect tab.texts(css("#headline")) == ["Caught! No. 3 is Madame Vesper’s."]

  // One of Silas's 20 i's is in "getting".
  tab.click("Dots")
  expect tab.texts(css("#piles text")) == ["Silas × 19", "No. 3 × 3", "stacked"]
  expect tab.count(css(".paper .lit")) == 22 and tab.count(css(".smudged .lit")) == 0
}

test "a line is marked by a press on its smudge, and accused as any other is" {
  tab = open_game(rain_after_lessons)
  (line, word) = (tab.bounding_box(postscript(4)), tab.bounding_box(css(getting)))
  tab.point_at(postscript(4), word.x - line.x + 20, word.y - line.y + 20)
  tab.pointer_down()
  tab.pointer_up()
  tab.click("Accuse no. 5")
  tab.click("Dots")
  tab.click("Your pick")
  expect tab.texts(css("#piles text")) == ["Silas × 16", "No. 5 × 3", "stacked"]
}

test "an old save opens with its smudges, which keep to their own room in either window" {
  set_time_limit(60s)
  (width, height) = each((390, 700), (1366, 768))
  tab = open_save(`{"seed":77,"neighbor":"vesper","learned":[],"misses":2,"stage":"reading"}`)
  tab.resize(width, height)
  tab.set_reduced_motion(true)
  expect_smudges(tab)
  expect_all_words(tab)
  expect hearts(tab) == "1 of 3 hearts left" and sheets(tab) == "2 sheets of tracing paper left"
  expect tab.is_visible(css(".rain"))
  expect not tab.overflows_horizontally(css("html"))

  // Each is as wide as its dry word would be, and has its box to itself.
  (letter, others) =
    (letter_of(rain_after_lessons), tab.bounding_boxes(css(".paper svg:not(.smudged)")))
  for (word, marks) in [(have, letter.note[59..63]), (getting, letter.postscripts[4][29..36])] {
    dry = script.paragraphs(marks.map(mark => hand.Mark { ..mark, is_smudged: false }))[0][0]
    box = tab.bounding_box(css(word))
    expect box.width.is_near((dry.width + 9) * box.height / 46, 0.2)

    // Words bounce a little on their line, so neighboring rows' boxes touch.
    inner = BoundingBox { x: box.x + 1, y: box.y + 3, width: box.width - 2, height: box.height - 6 }
    expect not others.any(other => other.overlaps(inner))
  }
}
