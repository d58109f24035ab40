// Where the socks lie. They may rest on each other's legs, but never on a feature.
//
// Nothing here knows what the socks look like, so a sock's place can't give the true pair away.
import ./footprint { Footprint, leaves_in_view }
import ./geometry { Bounds, discs_that_share_a_spot_touch, holds, is_within }

// The socks are listed from the bottom up, which is the order to draw them in.
pub type Pile { pub readonly layers: List<Footprint> }
  claim every upper in 0..@layers.size {
    every lower in 0..upper { leaves_in_view(@layers[upper], @layers[lower]) }
  }

pub fn Pile.new() -> Pile { Pile { layers: [] } }

pub fn Pile.has_room_for(self, sock: Footprint) -> Bool {
  @has_room_over(sock) or @has_room_under(sock)
}

fn Pile.has_room_over(self, sock: Footprint) -> Bool {
  claim result == every lower in @layers { leaves_in_view(sock, lower) }

  not @layers.any(lower => sock.hides(lower))
}

fn Pile.has_room_under(self, sock: Footprint) -> Bool {
  claim result == every upper in @layers { leaves_in_view(upper, sock) }

  not @layers.any(upper => upper.hides(sock))
}

// Lays a sock on top or tucks it underneath. Returns false if either way would hide a feature.
pub fn Pile.add(edit self, sock: Footprint) -> Bool {
  claim result == old @has_room_for(sock)
  claim if result { @layers.size == old @layers.size + 1 } else { identical(self, old self) }

  if @has_room_over(sock) {
    @layers.push(sock)
  } else if @has_room_under(sock) {
    @layers.insert(0, sock)
  } else {
    return false
  }

  true
}

// A rectangle that holds every sock.
pub fn Pile.bounds(self) -> Bounds {
  claim every layer in @layers {
    every disc in layer.body { is_within(disc, result) }
  }

  Bounds.around(@layers.flat_map(layer => layer.body))
}

// No spot in the window around a feature is under any part of a sock that lies higher up.
pub proof fn no_spot_is_covered(pile: Pile, upper: Size, lower: Size, x: Int, y: Int) {
  require lower < upper < pile.layers.size
  claim every window in pile.layers[lower].windows {
    every disc in pile.layers[upper].body { not (holds(window, x, y) and holds(disc, x, y)) }
  }

  prove every window in pile.layers[lower].windows {
    every disc in pile.layers[upper].body { not (holds(window, x, y) and holds(disc, x, y)) }
  } by {
    discs_that_share_a_spot_touch(disc, window, x, y)
  }
}
