// Taps on socks by finger. A browser sends no click for fingers that overlap, so each is followed
// from when it lands to when it leaves.
import ./fingers { Fingers }
import ./game
import ./geometry { Point }
import ./presses

var on_socks = Fingers()

fn place_of(event: PointerEvent) -> Point { Point { x: event.client_x, y: event.client_y } }

pub fn land(event: PointerEvent, sock: Int) {
  if not event.touch { return }
  @on_socks.land(event.id, sock, place_of(event))
  presses.spend(event)
}

pub fn move(event: PointerEvent) { @on_socks.move(event.id, place_of(event)) }

pub fn leave(event: PointerEvent) {
  move(event)
  if @on_socks.leave(event.id) is some(sock) { game.tap(sock) }
}

// The browser has taken the finger, to scroll or to zoom.
pub fn cancel(event: PointerEvent) { @on_socks.cancel(event.id) }

pub fn forget() { @on_socks = Fingers() }
