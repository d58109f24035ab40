import ./outlines
import ./sock { Feature }

// Counts how many of the polygon's sides a ray from the point crosses. This knows nothing of discs.
fn is_inside(point: Point, polygon: [Point]) -> Bool {
  var crossings = 0
  for i, a in polygon {
    b = polygon[(i + 1) % polygon.size]
    if (a.y > point.y) == (b.y > point.y) { continue }
    if point.x < a.x + (b.x - a.x) * (point.y - a.y) / (b.y - a.y) { crossings += 1 }
  }

  crossings % 2 == 1
}

fn do_overlap(a: [Point], b: [Point]) -> Bool {
  a.any(point => is_inside(point, b)) or b.any(point => is_inside(point, a))
}

test "socks overlap, but no sock's outline is over a feature" {
  aspect = each(0.6, 1.6)
  var rng = random.new(each(0..4))
  poses = toss(24, aspect, edit rng).layers.map(layer => layer.pose)
  bodies = poses.map(pose => pose.place_all(outlines.whole_sock()))
  var overlaps = 0
  for lower, pose in poses {
    for upper in bodies[lower + 1..] {
      if not do_overlap(upper, bodies[lower]) { continue }
      overlaps += 1
      expect Feature.all.all(feature => not do_overlap(upper, pose.place_all(outlines.of(feature))))
    }
  }

  expect overlaps >= 10
}

test "a pile takes the shape of its space" {
  aspect = each(0.5, 1.0, 2.0)
  var rng = random.new(each(0..4))
  bounds = toss(24, aspect, edit rng).bounds()
  shape = F64(bounds.right - bounds.left) / F64(bounds.bottom - bounds.top)
  expect 0.75 < shape / aspect < 1.33
}
