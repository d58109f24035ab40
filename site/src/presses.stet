// Decides whether a press on a costly button counts. Those are Hint, and the buttons that leave the
// report.
//
// One button often takes the place of another, as Hint does of Next heap. So a costly one ignores a
// press that was made before it showed, or so soon after as to be the second half of a double tap.
// A busy page may hear of a press seconds after it was made, so only the press's own time counts.
import ./taps

// Times are in milliseconds, on the clock that events and frames share.
const double_tap_ms = 500.0

var pointer_down_at = 0.0

// This is none until the latest change of buttons has shown.
var shown_at: F64? = 0.0

pub fn pointer_down(event: PointerEvent) { @pointer_down_at = event.time_stamp }

// Call this whenever a costly button takes another's place.
pub action note_new_buttons() {
  restart if running

  @shown_at = none

  // The first frame draws the change, however long that takes, and the second begins after it.
  _ = await Window.next_frame()
  @shown_at = await Window.next_frame()
}

// A click is timed as it's let go, which may be long after its pointer went down. A key's or a
// screen reader's has no count, and no pointer went down for it.
pub fn click_counts(click: PointerEvent) -> Bool {
  made_at = if click.click_count == 0 { click.time_stamp } else { @pointer_down_at }
  is_late_enough(made_at) and not taps.is_echo(click)
}

pub fn key_counts(key: KeyEvent) -> Bool { is_late_enough(key.time_stamp) }

fn is_late_enough(made_at: F64) -> Bool {
  @shown_at is some(shown) and made_at >= shown + double_tap_ms
}
