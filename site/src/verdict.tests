import test_tabs { BrowserTab, css }
import ./evidence { Finding }
import ./game { Game }
import ./hand { Mark }
import ./helpers/clicks { accuse, open_game, passage_of }
import ./helpers/games { after_lessons, after_miss, letter_of, skylight_game }
import ./helpers/readings { drawn_in, paths_of }
import ./rivals { Neighbor }

with test_tabs

fn attributes(tab: BrowserTab, parent: Str, child: Str, name: Str) -> List<Text> {
  var found = List<Text>()
  for nth in 1..=tab.count(css("{parent} > *")) {
    found.push(tab.attribute(css("{parent} > :nth-child({nth}){child}"), name) else "")
  }

  found
}

// How each use of one character was drawn in a passage.
fn drawings(marks: [Mark], character: u8) -> List<Text> {
  paths = paths_of(marks)
  var found = List<Text>()
  for i, mark in marks.filter(each => not each.character.is_space()) {
    if mark.character == character { found.push(paths[i]) }
  }

  found
}

test "the stacked characters are the very ones on the page" {
  letter = letter_of(skylight_game)
  tab = open_game(skylight_game)
  accuse(tab, 1)
  tab.click("Loops")
  expect tab.texts(css("#piles text")) == ["Silas × 13", "No. 2 × 3", "stacked"]

  genuine = [5, 0, 2, 3, 4].flat_map(passage => drawings(letter.passage(passage), 'l'))
  for pile in [".apart", ".together"] {
    expect attributes(tab, ".genuine {pile}", " .whole", "d") == genuine
    expect attributes(tab, ".questioned {pile}", " .whole", "d")
      == drawings(letter.postscripts[1], 'l')
  }
}

test "the gauge and its figures give Silas's range and the forgery's measures" {
  letter = letter_of(skylight_game)
  levels = letter.postscripts[1].filter(mark => mark.character == 'l').map(mark => mark.form.loops)
  expect (letter.writer.usual.loops, levels) == (32, [66, 66, 70])

  tab = open_game(skylight_game)
  accuse(tab, 1)
  tab.click("Loops")

  // A loop is 0.4 mm wide at level 0, and each level adds 0.036 mm.
  expect tab.texts(css(".figures span")) == ["Silas’s range: 1.3 to 1.8 mm", "No. 2: 2.8 to 2.9 mm"]
  expect tab.texts(css(".remark")) == ["No. 2 has fatter loops than Silas ever makes."]
  expect attributes(tab, ".gauge g.questioned", "", "x1") == ["66", "66", "70"]
  expect tab.count(css(".gauge g.genuine line")) == 13
  expect tab.attribute(css(".gauge rect"), "x") == "25.5"
  expect tab.attribute(css(".gauge rect"), "width") == "13"
}

test "another of the line's characters can be stacked, until the habit changes" {
  tab = open_game(skylight_game)
  accuse(tab, 1)
  tab.click("Loops")
  expect tab.texts(css(".choices button")) == ["l", "h", "f"]
  tab.click("Stack each h")
  expect tab.name_of(css("#piles")) == "Each h of no. 2, stacked on Silas’s"
  tab.click("Slant")
  expect tab.name_of(css("#piles")) == "Each l of no. 2, stacked on Silas’s"
  expect tab.texts(css(".remark")) == ["No. 2 leans less to the right than Silas ever does."]
}

test "after a mistake, both the forgery and the innocent line can be examined" {
  tab = open_game(skylight_game)
  accuse(tab, 3)
  tab.click("Loops")
  tab.click("Stack each f")
  expect tab.texts(css(".remark")) == ["No. 2 has fatter loops than Silas ever makes."]

  // No. 4 reads "P.S. shut your blinds, it is getting late.", which has no f.
  tab.click("Your pick")
  expect tab.texts(css(".remark")) == ["No. 4 has loops just like Silas’s."]
  expect tab.texts(css("#piles text")) == ["Silas × 11", "No. 4 × 2", "stacked"]
  tab.click("Forgery")
  expect tab.name_of(css("#piles")) == "Each f of no. 2, stacked on Silas’s"
}

test "late in a game, the verdict names the real forgery and measures each habit truly" {
  set_time_limit(120s)
  (neighbor, seed) = each((Neighbor.finch, 3), (Neighbor.vesper, 4))
  game = after_lessons(after_miss(Game(seed, neighbor)), [:tails, :slant, :dots])
  (letter, own) = (letter_of(game), game.rivals().neighbor.usual)
  (forged, innocent) = (letter.forged + 1, (letter.forged + 2) % 5 + 1)
  tab = open_game(game)
  accuse(tab, innocent - 1)
  expect tab.is_visible("{neighbor.called} got away with no. {forged}, and Posy loses heart.")
  expect tab.texts(css(".postscript:nth-of-type({forged}) .stamp")) == ["Forged"]
  expect tab.texts(css(".postscript:nth-of-type({innocent}) .stamp")) == ["Genuine"]
  expect tab.count(css(".stamp")) == 2
  expect drawn_in(tab, passage_of(5)) == paths_of(letter.note)

  for habit in Habit.all {
    (theirs, his) = (own.level(habit), letter.writer.usual.level(habit))
    finding: Finding = if habit is :tails | :slant | :dots {
      :normal
    } else if theirs < his {
      :less
    } else {
      :more
    }

    tab.click(habit.title)
    tab.click("Forgery")
    expect tab.texts(css(".remark")) == ["No. {forged} {report.remark(habit, finding)}"]
    expect tab.texts(css(".figures .genuine"))
      == ["Silas’s range: {report.range(habit, his - 6, his + 6)}"]
    tab.click("Your pick")
    expect tab.texts(css(".remark")) == ["No. {innocent} {report.remark(habit, :normal)}"]
  }
}
