import ./outlines
import ./polygons { do_overlap }
import ./sock { Feature }

test "socks overlap, but no sock's outline is over a feature" {
  aspect = each(0.6, 1.6)
  var rng = random.new(each(0..4))
  poses = toss(24, aspect, edit rng).layers.map(layer => layer.pose)
  bodies = poses.map(pose => pose.place_all(outlines.whole_sock()))
  var overlaps = 0
  for lower, pose in poses {
    for upper in bodies[lower + 1..] {
      if not do_overlap(upper, bodies[lower]) { continue }
      overlaps += 1
      expect Feature.all.all(feature => not do_overlap(upper, pose.place_all(outlines.of(feature))))
    }
  }

  expect overlaps >= 10
}

test "a pile takes the shape of its space" {
  aspect = each(0.5, 1.0, 2.0)
  var rng = random.new(each(0..4))
  bounds = toss(24, aspect, edit rng).bounds()
  shape = F64(bounds.right - bounds.left) / F64(bounds.bottom - bounds.top)
  expect 0.75 < shape / aspect < 1.33
}
