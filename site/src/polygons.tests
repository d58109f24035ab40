// A plain way to tell whether shapes overlap, which knows nothing of discs.
import ./geometry { Point }

// Counts how many of the polygon's sides a ray from the point crosses.
fn is_inside(point: Point, polygon: [Point]) -> Bool {
  var crossings = 0
  for i, a in polygon {
    b = polygon[(i + 1) % polygon.size]
    if (a.y > point.y) == (b.y > point.y) { continue }
    if point.x < a.x + (b.x - a.x) * (point.y - a.y) / (b.y - a.y) { crossings += 1 }
  }

  crossings % 2 == 1
}

pub fn do_overlap(a: [Point], b: [Point]) -> Bool {
  a.any(point => is_inside(point, b)) or b.any(point => is_inside(point, a))
}
