// The second half of a slow double click lands on whatever the first half brought up. The page
// can't know what was meant, so a click that repeats such an opening click makes no move.
import browser

const pause_ms = 1000.0
const reach = 10.0

data Click { x: F64, y: F64, time_ms: F64 }

fn Click.is_soon_after(self, first: Click) -> Bool { @time_ms - first.time_ms <= pause_ms }

fn Click.repeats(self, first: Click) -> Bool {
  (across, down) = (@x - first.x, @y - first.y)
  @is_soon_after(first) and across * across + down * down <= reach * reach
}

// The click that the page is acting on, which is none if a key pressed the control.
var latest: Click? = none
var openers: List<Click> = []

// A tap's click is moved onto the nearest button, so only its release says where the finger was.
pub fn note_release(event: PointerEvent) {
  // A page that's been pinched larger may pan under a finger that hasn't moved.
  view = browser.window.visual_viewport
  @latest = Click {
    x: event.client_x - (view?.offset_left else 0.0),
    y: event.client_y - (view?.offset_top else 0.0),
    time_ms: event.time_stamp,
  }
}

// A key's click has a count of 0. This hears it before the control does.
pub fn listen_for_keys() {
  browser.window.on_click(event => if event.detail == 0 { @latest = none }, capture: true)
}

// Notes that something new has come up, which may be under the pointer.
pub fn note_opening() {
  click = @latest else return
  @openers.retain(first => click.is_soon_after(first))
  @openers.push(click)
}

pub fn is_stray() -> Bool {
  click = @latest else return false
  @openers.any(first => click.repeats(first))
}
