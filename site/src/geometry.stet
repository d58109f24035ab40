// Points and discs in the plane, with y pointing down.

pub data Point { x: F64 = 0.0, y: F64 = 0.0 }
pub Point is vector

pub fn Point.length(self) -> F64 { @x.hypot(@y) }

// The point that's one unit from the origin, at an angle in radians.
pub fn Point.toward(angle: F64) -> Point { Point { x: angle.cos(), y: angle.sin() } }

// Discs are in whole numbers, so that whether two of them touch is never a matter of rounding.
pub data Disc { x: Int, y: Int, radius: Size }

// Room for the line that's drawn around a shape.
const ink_margin = 1.5

// A disc that holds all of these points, and so any polygon that joins them.
pub fn Disc.around(points: [Point]) -> Disc {
  (x, y) = (midway(points.map(point => point.x)), midway(points.map(point => point.y)))
  var reach = 0.0
  for point in points {
    reach = max(reach, (point - Point { x: F64(x), y: F64(y) }).length())
  }

  Disc { x, y, radius: Size(whole((reach + ink_margin).ceil())) }
}

fn midway(values: [F64]) -> Int {
  (some(least), some(most)) = (values.min(), values.max()) else panic("a shape has no points")
  whole((least + most) / 2.0)
}

pub fn whole(value: F64) -> Int { value.round().to_int() else panic("a length isn't finite") }

pub fn Disc.center(self) -> Point { Point { x: F64(@x), y: F64(@y) } }

pub fn Disc.moved(self, x: Int, y: Int) -> Disc { Disc { ..self, x: @x + x, y: @y + y } }

pub fn Disc.touches(self, other: Disc) -> Bool {
  claim result == not are_apart(self, other)

  (across, down, reach) = (@x - other.x, @y - other.y, Int(@radius) + other.radius)
  across * across + down * down <= reach * reach
}

pub data Bounds { left: Int, top: Int, right: Int, bottom: Int }

pub fn Bounds.around(discs: [Disc]) -> Bounds {
  claim every disc in discs { is_within(disc, result) }

  first = discs.first() else panic("there are no discs to go around")
  var left = first.x, top = first.y, right = first.x, bottom = first.y
  for disc in discs {
    left = min(left, disc.x - disc.radius)
    top = min(top, disc.y - disc.radius)
    right = max(right, disc.x + disc.radius)
    bottom = max(bottom, disc.y + disc.radius)
  }

  Bounds { left, top, right, bottom }
}

pub fn Bounds.is_near(self, disc: Disc) -> Bool {
  claim every inner: Disc {
    if is_within(inner, self) and not result { are_apart(inner, disc) }
  }

  @left - disc.radius <= disc.x <= @right + disc.radius
    and @top - disc.radius <= disc.y <= @bottom + disc.radius
}

pub spec fn is_within(disc: Disc, bounds: Bounds) -> Bool {
  bounds.left + disc.radius <= disc.x <= bounds.right - disc.radius
    and bounds.top + disc.radius <= disc.y <= bounds.bottom - disc.radius
}

pub spec fn are_apart(a: Disc, b: Disc) -> Bool {
  spec reach = a.radius + b.radius
  (a.x - b.x) * (a.x - b.x) + (a.y - b.y) * (a.y - b.y) > reach * reach
}

pub spec fn holds(disc: Disc, x: Int, y: Int) -> Bool {
  (x - disc.x) * (x - disc.x) + (y - disc.y) * (y - disc.y) <= disc.radius * disc.radius
}

pub proof fn discs_that_share_a_spot_touch(a: Disc, b: Disc, x: Int, y: Int) {
  claim if holds(a, x, y) and holds(b, x, y) { not are_apart(a, b) }

  if holds(a, x, y) and holds(b, x, y) {
    triangle_inequality(a.x - x, a.y - y, a.radius, x - b.x, y - b.y, b.radius)
  }
}

// A step (a, b) that's no longer than r, and a step (c, d) no longer than s, go at most r + s.
proof fn triangle_inequality(a: Int, b: Int, r: Size, c: Int, d: Int, s: Size) {
  require a * a + b * b <= r * r and c * c + d * d <= s * s
  claim (a + c) * (a + c) + (b + d) * (b + d) <= (r + s) * (r + s)

  spec dot = a * c + b * d
  spec cross = a * d - b * c
  prove dot * dot + cross * cross == (a * a + b * b) * (c * c + d * d)
  products_keep_order(a * a + b * b, r * r, c * c + d * d, s * s)
  prove dot * dot <= (r * s) * (r * s)
  if dot > r * s { products_keep_order(r * s + 1, dot, r * s + 1, dot) }
}

proof fn products_keep_order(a: Int, most_a: Int, b: Int, most_b: Int) {
  require 0 <= a <= most_a and 0 <= b <= most_b
  claim a * b <= most_a * most_b
}
