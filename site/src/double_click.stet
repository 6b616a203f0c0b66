// The second half of a slow double click lands on whatever the first half brought up. The page
// can't know what was meant, so a click that repeats such an opening click makes no move.
import browser
import ./play { Move }

const pause_ms = 1000.0
const reach = 10.0

data Click { x: F64, y: F64, time_ms: F64 }

fn Click.is_soon_after(self, first: Click) -> Bool { @time_ms - first.time_ms <= pause_ms }

fn Click.repeats(self, first: Click) -> Bool {
  (across, down) = (@x - first.x, @y - first.y)
  @is_soon_after(first) and across * across + down * down <= reach * reach
}

// The click that the page is acting on, which is none if a key pressed the control.
var latest: Click? = none
var openers: List<Click> = []

// Every move is asked for here, as app.stet claims.
pub fn try_move(move: Move) {
  if not is_stray() { play.make_move(move) }
}

fn is_stray() -> Bool {
  click = @latest else return false
  @openers.any(first => click.repeats(first))
}

// A click brings something up if it leads to another screen, opens or closes a dialog, or raises
// the paper's Accuse bar. On a small screen that comes over the line that was clicked, but it's out
// of reach while the glass is open.
live current_screen = (play.current.seed, play.current.round(), play.current.stage)
live is_bar_in_reach = play.is_bar_up and not play.is_glass_open

task note_each_opening {
  restart on @current_screen, play.is_glass_open, play.is_choosing_neighbor, @is_bar_in_reach

  click = @latest else return
  @openers.retain(first => click.is_soon_after(first))
  @openers.push(click)
}

// A tap's click is moved onto the nearest button, so only its release says where the finger was.
pub fn note_release(event: PointerEvent) {
  // A page that's been pinched larger may pan under a finger that hasn't moved.
  view = browser.window.visual_viewport
  @latest = Click {
    x: event.client_x - (view?.offset_left else 0.0),
    y: event.client_y - (view?.offset_top else 0.0),
    time_ms: event.time_stamp,
  }
}

// A key's click has a count of 0. This hears it before the control does.
pub fn listen_for_keys() {
  browser.window.on_click(event => if event.detail == 0 { @latest = none }, capture: true)
}
