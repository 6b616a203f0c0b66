// The game in progress. It's saved at every move, so a reload can't take an accusation back.
import storage
import ./evidence
import ./game { Game }
import ./habit { Habit }
import ./lens
import ./letter { Place }
import ./rivals { Neighbor }

fn fresh_seed() -> Int { Random.below(1_000_000_000) }

var first_game = Game(fresh_seed(), :pruitt)
live saved = storage.slot("game", @first_game, on.outside_change: @focus = Focus {})

// A first game is saved before any move, so that a reload or a second tab has the same letter. A
// save that can't be read may be a newer page's, so it stays until the player makes a move.
task keep_first_game {
  if @saved.found is none and not @saved.is_unreadable { @saved.set(@first_game) }
}

pub live current = @saved.value
pub live letter = @current.letter()
pub live accused: Place? = if @current.stage is :accused(place) { place } else { none }

// What the player has chosen to look at in this letter. None of it is saved.
data Focus {
  suspect: Place? = none,
  habit: Habit? = none,
  stacked_character: u8? = none,
  is_on_accused: Bool = false,
  is_glass_open: Bool = false,
  magnified_character: u8? = none,
}

var focus = Focus {}

// The postscript that the player has marked, but not yet accused. It brings up the paper's Accuse
// bar.
pub live suspect = @focus.suspect
pub live is_bar_up = @suspect is not none

// The habit that the player has picked out to study, if any.
pub live studied = @focus.habit

// What's under the glass before an accusation, and on the light table after one. It starts with a
// habit that gives the forgery away.
pub live habit = @focus.habit else @current.unlearned().first() else Habit.slant
pub live examined = if @focus.is_on_accused { @accused } else { @letter?.forged }

pub live stacks = match (@letter, @accused, @examined) {
  (some(letter), some(_), some(place)) => evidence.stacks(letter, place, @habit)
  else => []
}

pub live stack =
  @stacks.first_where(each => each.character == @focus.stacked_character) else @stacks.first()

pub live is_glass_open = @focus.is_glass_open

pub live offered_characters = if @letter is some(letter) {
  lens.characters(letter, @habit)
} else {
  []
}

pub live magnified_character = if @focus.magnified_character is some(chosen) {
  chosen
} else {
  @offered_characters.first()
}

pub fn open_glass() { @focus.is_glass_open = true }
pub fn close_glass() { @focus.is_glass_open = false }
pub fn magnify(chosen: u8) { @focus.magnified_character = chosen }

pub fn mark_suspect(place: Place) { @focus.suspect = place }

pub fn look_at(chosen: Habit?) {
  @focus = Focus { ..@focus, habit: chosen, stacked_character: none, magnified_character: none }
}

pub fn stack_character(chosen: u8) { @focus.stacked_character = chosen }
pub fn examine(place: Place) { @focus.is_on_accused = place == @accused }

// This isn't part of the focus, since the New game dialog stays open through another tab's moves.
pub var is_choosing_neighbor = false

pub fn open_new_game() { @is_choosing_neighbor = true }
pub fn close_new_game() { @is_choosing_neighbor = false }

// What a player can do that changes the game. A view asks for one by `double_click.try_move`.
pub type Move = accuse | trace | teach(Habit) | move_on | start(Neighbor)

pub fn make_move(move: Move) {
  match move {
    :accuse => accuse_suspect()
    :trace => trace_habit()
    :teach(named) => save_move(game => game.teach(named))
    :move_on => move_on()
    :start(neighbor) => start(neighbor)
  }
}

// A tab that was frozen may have missed another tab's moves. A move that was meant for what it
// still shows is then dropped, and the tab catches up.
fn save_move(move: pure fn(edit Game)) {
  shown = copy @current
  @saved.change(game => if game == shown { move(edit game) })
}

fn accuse_suspect() {
  place = @suspect else return
  close_glass()

  // The light table opens on the habit being studied, but a copied one would expose nothing.
  if @studied is some(studied) and @current.learned.has(studied) { look_at(none) }
  save_move(game => game.accuse(place))
}

fn trace_habit() {
  chosen = @habit
  save_move(game => game.trace(chosen))
}

fn move_on() {
  save_move(game => game.move_on())
  @focus = Focus {}
}

fn start(neighbor: Neighbor) {
  fresh = Game(fresh_seed(), neighbor)
  save_move(game => game = copy fresh)
  @focus = Focus {}
  Window.focus("headline")
  close_new_game()
}
