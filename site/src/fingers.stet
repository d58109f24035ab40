// The fingers that are on socks, and could still be taps.
import ./geometry { Point }

// A finger that goes further than this many pixels is being dragged. It's Chromium's own limit.
const most_wobble = 15.0

data Finger { id: Int, sock: Int, landed_at: Point }

pub type Fingers { down: List<Finger> = [] }

pub fn Fingers.new() -> Fingers { Fingers {} }

pub fn Fingers.land(edit self, id: Int, sock: Int, at: Point) {
  @cancel(id)
  @down.push(Finger { id, sock, landed_at: at })
}

// One finger that's dragged makes a pinch of any others, even if they keep still.
pub fn Fingers.move(edit self, id: Int, to: Point) {
  if @down.any(finger => finger.id == id and (to - finger.landed_at).length() > most_wobble) {
    @down.clear()
  }
}

pub fn Fingers.cancel(edit self, id: Int) { @down.retain(finger => finger.id != id) }

// Returns the sock that this finger has tapped, if it has.
pub fn Fingers.leave(edit self, id: Int) -> Int? {
  claim (result is none) == every finger in old @down { finger.id != id }
  claim if result is some(sock) {
    any finger in old @down { finger.id == id and finger.sock == sock }
  }

  // Fingers that overlap on one sock are one tap, and those on other socks still have theirs.
  claim identical(@down, (old @down).filter(finger => result != finger.sock))

  sock = try @down.first_where(finger => finger.id == id)?.sock
  @down.retain(finger => finger.sock != sock)
  sock
}
