import test_tabs { css }
import ./evidence
import ./helpers/clicks { accuse, open_game }
import ./helpers/games { letter_of, skylight_game }

// The number that follows `label` in an attribute, up to `unit`.
fn number_after(attribute: Text?, label: Str, unit: Str) -> F64 {
  rest = (attribute else "").cut_text(label).1 else panic("the attribute has no {label}")
  rest.cut_text(unit).0.trim().to_float() else panic("{label} isn't a number")
}

test "a lifted character takes off from its own place on the page" with test_tabs {
  tab = open_game(skylight_game)
  accuse(tab, 1)
  tab.click("Crossbars")
  expect tab.count(css(".questioned .flying")) == 3

  // The forgery's first t begins its second word, "the".
  (word, piles) = (tab.bounding_box(css("#word-1-5")), tab.bounding_box(css("#piles")))
  scale = piles.width / 420.0
  style = tab.attribute(css(".questioned .flying:first-child"), "style")
  pile_x = number_after(tab.attribute(css("#piles .questioned > g"), "transform"), "(", " ") + 138
  pile_y = (tab.attribute(css(".baseline"), "y1") else "").to_float() else panic("no baseline")
  x = piles.x + (pile_x + number_after(style, "--x:", "px")) * scale
  y = piles.y + (pile_y + number_after(style, "--y:", "px")) * scale
  expect x.is_near(word.x, 2) and y.is_near(word.y + word.height * 27 / 46, 1)
}

test "stacked joins are inked in full, and all start from one spot" with test_tabs {
  game = skylight_game
  letter = letter_of(game)
  tab = open_game(game)
  accuse(tab, 1)
  tab.click("Joins")

  for i, clipping in evidence.stacks(letter, 1, :joins)[0].questioned {
    glyph = Specimen(letter, clipping, :joins).glyph
    lifted = ".questioned .together > :nth-child({i + 1})"
    expect tab.attribute(css("{lifted} .telling"), "d") == glyph.path_of(:joins)
    shift = number_after(tab.attribute(css(lifted), "transform"), "translate(", ")")
    expect (glyph.strokes[glyph.strokes.size - 1].curve.from.x + shift).is_near(0, 0.001)
  }
}
