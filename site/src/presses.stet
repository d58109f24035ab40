// One button often takes the place of another, as Hint does of Next heap. So a costly one ignores a
// press that was made before it showed, or so soon after as to be the second half of a double tap.
//
// A busy page may hear of a press seconds after it was made, so only the press's own time counts.

// Times are in milliseconds, on the clock that events and frames share. A spent press has none.
pub type Press { made_at: F64? }

const double_tap_ms = 500.0

var pointer_down_at: F64? = 0.0

// This is none until the latest change of buttons has shown.
var shown_at: F64? = 0.0

pub fn note_pointer_down(event: PointerEvent) { @pointer_down_at = event.time_stamp }

// Call this as a pointer goes down, if it's dealt with there and any click that follows mustn't be.
pub fn spend(event: PointerEvent) {
  @pointer_down_at = none
  event.stop_propagation()
}

pub fn is_spent(click: PointerEvent) -> Bool { of_click(click).made_at is none }

// A click is timed as it's let go, which may be much later. A key's or a screen reader's has no
// count, and no pointer went down for it.
pub fn of_click(event: PointerEvent) -> Press {
  Press { made_at: if event.click_count == 0 { event.time_stamp } else { @pointer_down_at } }
}

pub fn of_key(event: KeyEvent) -> Press { Press { made_at: event.time_stamp } }

// Call this whenever a costly button takes another's place.
pub action settle() {
  restart if running

  @shown_at = none

  // The first frame draws the change, however long that takes, and the second begins after it.
  _ = await Window.next_frame()
  @shown_at = await Window.next_frame()
}

pub fn is_too_soon(press: Press) -> Bool {
  (some(made), some(shown)) = (press.made_at, @shown_at) else return true
  made < shown + double_tap_ms
}
