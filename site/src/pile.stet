// Where the socks lie. They may rest on each other's legs, but never on a feature.
//
// Nothing here knows what the socks look like, so a sock's place can't give the true pair away.
import ./geometry { Disc, Point }
import ./outlines
import ./pose { Pose, length }
import ./sock { Feature }

const body_slices = 14

// A sock's pose, with discs that hold all of its `body`, and a window around each of its features.
pub type Footprint {
  pub readonly pose: Pose,
  pub readonly body: List<Disc>,
  pub readonly windows: List<Disc>,
}

pub fn Footprint.new(pose: Pose) -> Footprint {
  step = length / F64(body_slices)
  body = List.filled_by(body_slices, i => {
    Disc.around(pose.place_all(outlines.slice(step * F64(i), step * F64(i + 1))))
  })

  windows = Feature.all.map(feature => Disc.around(pose.place_all(outlines.of(feature))))
  Footprint { pose, body, windows }
}

pub fn Footprint.moved(self, x: Int, y: Int) -> Footprint {
  Footprint {
    pose: Pose { ..@pose, start: @pose.start + Point { x: F64(x), y: F64(y) } },
    body: @body.map(disc => disc.moved(x, y)),
    windows: @windows.map(disc => disc.moved(x, y)),
  }
}

pub fn Footprint.middle(self) -> Disc { @body[body_slices / 2] }

fn Footprint.hides(self, lower: Footprint) -> Bool {
  claim result == not leaves_in_view(self, lower)

  lower.windows.any(window => @body.any(disc => disc.touches(window)))
}

// The socks are listed from the bottom up, which is the order to draw them in.
pub type Pile { pub readonly layers: List<Footprint> }
  claim every upper in 0..@layers.size {
    every lower in 0..upper { leaves_in_view(@layers[upper], @layers[lower]) }
  }

spec fn leaves_in_view(upper: Footprint, lower: Footprint) -> Bool {
  every window in lower.windows {
    every disc in upper.body { are_apart(disc, window) }
  }
}

spec fn are_apart(a: Disc, b: Disc) -> Bool {
  spec reach = a.radius + b.radius
  (a.x - b.x) * (a.x - b.x) + (a.y - b.y) * (a.y - b.y) > reach * reach
}

pub fn Pile.new() -> Pile { Pile { layers: [] } }

pub fn Pile.has_room_for(self, sock: Footprint) -> Bool {
  claim result == every lower in @layers { leaves_in_view(sock, lower) }

  not @layers.any(lower => sock.hides(lower))
}

// Lays a sock on top, unless it would hide a feature.
pub fn Pile.add(edit self, sock: Footprint) -> Bool {
  claim result == every lower in old @layers { leaves_in_view(sock, lower) }
  claim if result { identical(@layers, old @layers + [sock]) } else { identical(self, old self) }

  if not @has_room_for(sock) { return false }
  @layers.push(sock)
  true
}

pub data Bounds { left: Int, top: Int, right: Int, bottom: Int }

// A rectangle that holds every sock, and the origin too.
pub fn Pile.bounds(self) -> Bounds {
  var bounds = Bounds { left: 0, top: 0, right: 0, bottom: 0 }
  for disc in @layers.flat_map(layer => layer.body) {
    bounds = Bounds {
      left: min(bounds.left, disc.x - disc.radius),
      top: min(bounds.top, disc.y - disc.radius),
      right: max(bounds.right, disc.x + disc.radius),
      bottom: max(bounds.bottom, disc.y + disc.radius),
    }
  }

  bounds
}

spec fn holds(disc: Disc, x: Int, y: Int) -> Bool {
  (x - disc.x) * (x - disc.x) + (y - disc.y) * (y - disc.y) <= disc.radius * disc.radius
}

// No spot in the window around a feature is under any part of a sock that lies higher up.
pub proof fn no_spot_is_covered(pile: Pile, upper: Size, lower: Size, x: Int, y: Int) {
  require lower < upper < pile.layers.size
  claim every window in pile.layers[lower].windows {
    every disc in pile.layers[upper].body { not (holds(window, x, y) and holds(disc, x, y)) }
  }

  prove every window in pile.layers[lower].windows {
    every disc in pile.layers[upper].body { not (holds(window, x, y) and holds(disc, x, y)) }
  } by {
    discs_that_share_a_spot_touch(disc, window, x, y)
  }
}

proof fn discs_that_share_a_spot_touch(a: Disc, b: Disc, x: Int, y: Int) {
  claim if holds(a, x, y) and holds(b, x, y) { not are_apart(a, b) }

  if holds(a, x, y) and holds(b, x, y) {
    triangle_inequality(a.x - x, a.y - y, a.radius, x - b.x, y - b.y, b.radius)
  }
}

// A step (a, b) that's no longer than r, and a step (c, d) no longer than s, go at most r + s.
proof fn triangle_inequality(a: Int, b: Int, r: Size, c: Int, d: Int, s: Size) {
  require a * a + b * b <= r * r and c * c + d * d <= s * s
  claim (a + c) * (a + c) + (b + d) * (b + d) <= (r + s) * (r + s)

  spec dot = a * c + b * d
  spec cross = a * d - b * c
  prove dot * dot + cross * cross == (a * a + b * b) * (c * c + d * d)
  products_keep_order(a * a + b * b, r * r, c * c + d * d, s * s)
  prove dot * dot <= (r * s) * (r * s)
  if dot > r * s { products_keep_order(r * s + 1, dot, r * s + 1, dot) }
}

proof fn products_keep_order(a: Int, most_a: Int, b: Int, most_b: Int) {
  require 0 <= a <= most_a and 0 <= b <= most_b
  claim a * b <= most_a * most_b
}
