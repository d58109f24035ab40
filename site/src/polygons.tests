// A plain way to tell whether shapes overlap, which knows nothing of discs.
import ./geometry { Point }

// Counts how many of the polygon's sides a ray from the point crosses.
pub fn is_inside(point: Point, polygon: [Point]) -> Bool {
  var crossings = 0
  for i, a in polygon {
    b = polygon[(i + 1) % polygon.size]
    if (a.y > point.y) == (b.y > point.y) { continue }
    if point.x < a.x + (b.x - a.x) * (point.y - a.y) / (b.y - a.y) { crossings += 1 }
  }

  crossings % 2 == 1
}

pub fn do_overlap(a: [Point], b: [Point]) -> Bool {
  a.any(point => is_inside(point, b)) or b.any(point => is_inside(point, a))
}

// Whether the point is inside the polygon, or so near a side that only rounding put it outside.
pub fn is_on(point: Point, polygon: [Point]) -> Bool {
  is_inside(point, polygon) or distance_to_outline(point, polygon) < 0.3
}

pub fn distance_to_outline(point: Point, polygon: [Point]) -> F64 {
  var least = (point - polygon[0]).length()
  for i, a in polygon {
    least = min(least, distance_to_side(point, a, polygon[(i + 1) % polygon.size]))
  }

  least
}

fn distance_to_side(point: Point, a: Point, b: Point) -> F64 {
  (side, step) = (b - a, point - a)
  if side == Point {} { return step.length() }
  along = (step.x * side.x + step.y * side.y) / (side.x * side.x + side.y * side.y)
  (step - side * along.clamp(0.0, 1.0)).length()
}

pub fn middle(polygon: [Point]) -> Point {
  Point { x: polygon.sum(point => point.x), y: polygon.sum(point => point.y) }
    * (1.0 / F64(polygon.size))
}

// Its sign says which way round the corners go, so a polygon's mirror image has the opposite one.
pub fn signed_area(polygon: [Point]) -> F64 {
  var doubled = 0.0
  for i, a in polygon {
    b = polygon[(i + 1) % polygon.size]
    doubled += a.x * b.y - b.x * a.y
  }

  doubled / 2.0
}
