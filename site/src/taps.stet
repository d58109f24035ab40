// Decides which presses on a sock are taps, whether by a finger, a mouse or a key. The views only
// pass their events on.
//
// A browser sends no click for fingers that overlap, so each finger is followed from when it lands
// to when it leaves. After a lone finger it does send one. That click is an *echo*, since the
// finger has had its tap.
import ./fingers { Fingers }
import ./game
import ./geometry { Point }

var on_socks = Fingers()
var last_clicked: Int? = none

// This is true if the latest pointer to go down, anywhere on the page, was a finger on a sock.
var expects_echo = false

// A press on a heap that has gone, or been hidden, has no bearing on the one that shows.
task forget_presses {
  restart on game.stage, game.wash?.earlier.size

  @on_socks = Fingers()
  @last_clicked = none
}

fn place_of(event: PointerEvent) -> Point { Point { x: event.client_x, y: event.client_y } }

// The lifted sock counts as the one that it shows.
pub fn pointer_down_on(sock: Int, event: PointerEvent) {
  if not event.touch { return }
  @on_socks.land(event.id, sock, place_of(event))
  @expects_echo = true
  event.stop_propagation()
}

// The page hears of every pointer that `pointer_down_on` hasn't stopped.
pub fn other_pointer_down() { @expects_echo = false }

pub fn pointer_move(event: PointerEvent) { @on_socks.move(event.id, place_of(event)) }

pub fn pointer_up(event: PointerEvent) {
  pointer_move(event)
  if @on_socks.leave(event.id) is some(sock) { game.tap(sock) }
}

// The browser has taken the finger, to scroll or to zoom.
pub fn pointer_cancel(event: PointerEvent) { @on_socks.cancel(event.id) }

// A key's or a screen reader's click has no count, and is never an echo.
pub fn is_echo(click: PointerEvent) -> Bool { @expects_echo and click.click_count > 0 }

// A double click would otherwise undo itself, or sweep away the rings of a false match.
pub fn click_on(sock: Int, event: PointerEvent) {
  if is_echo(event) { return }
  if event.click_count < 2 or @last_clicked != sock { game.tap(sock) }
  @last_clicked = sock
}

// This click can only put a sock down, so an echo or a double click finds nothing left to do.
pub fn click_on_lifted_sock() { game.put_down() }

// Enter or Space acts once, however long it's held down.
pub fn key_on(sock: Int, event: KeyEvent) {
  if not event.repeat { game.tap(sock) }
}

// An echo begins with a mousedown, which would take the focus back from Next heap.
pub fn mouse_down_in_heap(event: PointerEvent) {
  if is_echo(event) and game.wash?.hunt.is_solved == true { event.prevent_default() }
}

// A desktop's touch screen opens a menu for two fingers, or for one that stays.
pub fn menu_in_heap(event: PointerEvent) {
  if event.touch { event.prevent_default() }
}
