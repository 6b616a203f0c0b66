import test_tabs { css, role }
import ./helpers/clicks { open_game }
import ./helpers/games { stocking_game }

with test_tabs

const warning = "Sure? A wrong accusation costs a heart."

test "only the paper asks for a pick, and the glass warns as the paper does unless it's on a phone" {
  set_time_limit(60s)
  (width, height, glass_warns) = each((1366, 768, true), (390, 700, false))
  tab = open_game(stocking_game)
  tab.resize(width, height)
  expect tab.texts(css(".desk footer > *"))
    == ["Pick the postscript that Silas didn’t write.", "Accuse"]
  expect tab.is_disabled("Accuse")

  tab.click("Magnifying glass")
  expect tab.texts(css("dialog footer > *")) == ["Trace", "2 sheets left", "Accuse"]
  expect tab.is_disabled(css("dialog .accuse"))

  tab.click(role(:radio, "Postscript 2"))
  expect tab.texts(css("dialog footer > *"))[2..]
    == if glass_warns { [warning, "Accuse no. 2"] } else { ["Accuse no. 2"] }
  expect tab.is_enabled(css("dialog .accuse"))

  tab.click("Close")
  expect tab.texts(css(".desk footer > *")) == [warning, "Accuse no. 2"]
  expect tab.is_enabled("Accuse no. 2")
}
