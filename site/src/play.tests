import json
import test_tabs { BrowserTab, css, open_tab }
import ./helpers/clicks { accuse, open_game, open_save, postscript, switch_to }
import ./helpers/games {
  accused_at, accused_rightly, accused_wrongly, after_lessons, after_miss, at_practice,
  innocent_place, letter_of, skylight_game,
}
import ./helpers/readings { hearts, saved_game }

with test_tabs

// A tab that's frozen, or in the back/forward cache, doesn't hear of another tab's moves.
fn play_elsewhere(tab: BrowserTab, game: Game) {
  tab.store(:local, "game", json.encode(game), is_heard: false)
}

test "an accusation from a tab that has fallen behind doesn't land on a letter that it never showed" {
  tab = open_game(skylight_game)
  tab.click(postscript(1))
  ahead = after_miss(skylight_game)
  play_elsewhere(tab, ahead)
  tab.click("Accuse no. 2")
  expect saved_game(tab) == ahead
  expect tab.texts(css("#headline")) == ["Letter 2 has crossed the courtyard."]
  expect tab.is_disabled("Accuse") and hearts(tab) == "2 of 3 hearts left"
}

test "a tab that has fallen behind names no habit for a later catch, and skips no later verdict" {
  later = after_lessons(skylight_game, [:dots])
  tab = open_game(accused_at(skylight_game, 1))
  play_elsewhere(tab, accused_rightly(later))
  tab.click("“It was the slant!”")
  expect saved_game(tab) == accused_rightly(later)

  switch_to(tab, accused_at(skylight_game, 0))
  play_elsewhere(tab, accused_wrongly(later))
  tab.click("Next letter")
  expect saved_game(tab) == accused_wrongly(later)
}

test "each first visit and each new game has a seed of its own, so the picks can't be learned" {
  set_time_limit(120s)
  var seeds = Set<Int>()
  for browser in ["one", "another"] {
    tab = open_tab("/", browser: browser)
    accuse(tab, 0)
    seeds.add(saved_game(tab).seed)
    for neighbor in Neighbor.all {
      tab.click("New game")
      tab.click("Play against {neighbor.called}")
      game = saved_game(tab)
      expect game == Game(game.seed, neighbor)
      seeds.add(game.seed)
    }
  }

  expect seeds.size == 8
}

test "an old ending left open in a tab doesn't wipe out the game that's been played since" {
  tab = open_game(after_lessons(skylight_game, Habit.all))
  since = after_lessons(Game(5, :finch), [:slant, :loops, :joins, :tails])
  play_elsewhere(tab, since)
  tab.click("Play against Mrs. Pruitt")
  expect saved_game(tab) == since
  expect tab.texts(css("#headline")) == ["Letter 5 has crossed the courtyard in the rain."]
}

// One game for each screen that the page can show.
fn every_screen() -> List<Game> {
  [
    skylight_game,
    accused_at(skylight_game, 1),
    accused_at(skylight_game, 0),
    at_practice(skylight_game, :dots),
    after_lessons(skylight_game, Habit.all),
    after_miss(after_miss(after_miss(skylight_game))),
  ]
}

// Another game at the same stage, so that the rules alone wouldn't refuse a move in it.
fn twin_of(game: Game) -> Game {
  json.try_decode<Game>(json.encode(game).replace("pruitt", "finch")) else panic("it's reachable")
}

// `show` brings up the buttons, and each is then pressed in a tab that has just fallen behind.
fn expect_no_button_moves(tab: BrowserTab, shown: Game, buttons: Str, show: fn()) {
  show()
  labels = tab.texts(css(buttons))
  expect labels.size >= 2
  for label in labels {
    play_elsewhere(tab, twin_of(shown))
    tab.click(css(buttons, text: label))
    expect saved_game(tab) == twin_of(shown)
    switch_to(tab, shown)
    show()
  }
}

test "no button on any screen changes a saved game that its tab hasn't shown" {
  set_time_limit(180s)
  shown = each(every_screen())
  tab = open_game(shown)
  expect_no_button_moves(tab, shown, "button:enabled", () => {
    if shown.stage is :reading { tab.click(postscript(1)) }
  })
}

test "no button in the New game dialog changes a saved game that its tab hasn't shown" {
  set_time_limit(120s)
  tab = open_game(skylight_game)
  expect_no_button_moves(tab, skylight_game, "dialog button", () => tab.click("New game"))
}

test "Trace, Accuse and Close in the glass don't change a saved game that their tab hasn't shown" {
  set_time_limit(180s)
  tab = open_game(skylight_game)
  expect_no_button_moves(tab, skylight_game, "dialog footer button, dialog header button", () => {
    tab.click(postscript(1))
    tab.click("Magnifying glass")
  })
}

test "a reload doesn't swap the first letter of a first visit for another" {
  tab = open_tab("/")
  before = tab.screen()
  tab.reload()
  expect tab.screen() == before
}

fn expect_kept(tab: BrowserTab) {
  shown = tab.screen()
  other = open_tab("/")
  expect other.screen() == shown
  other.close()
  tab.reload()
  expect tab.screen() == shown
}

test "from a first visit on, a reload or a second tab shows the game that's on the screen" {
  set_time_limit(120s)
  tab = open_tab("/")
  expect_kept(tab)
  for is_right in [true, false] {
    game = saved_game(tab)
    accuse(tab, if is_right { letter_of(game).forged } else { innocent_place(game) })
    expect_kept(tab)
    if is_right {
      tab.click("“It was the slant!”")
      expect_kept(tab)
    }

    tab.click("Next letter")
    expect_kept(tab)
  }

  tab.click("New game")
  tab.click("Play against Mr. Finch")
  expect_kept(tab)
}

test "just opening the page doesn't replace a save that it can't read" {
  tab = open_save("from a newer page")
  expect tab.is_disabled("Accuse") and tab.stored(:local, "game") == "from a newer page"
}
