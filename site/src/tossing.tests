import ./outlines
import ./polygons { do_overlap }
import ./sock { Feature }

test "socks overlap, but no sock's outline is over a feature" {
  aspect = each(0.6, 1.6)
  var rng = random.new(each(0..4))
  poses = toss(24, aspect, edit rng).layers.map(layer => layer.pose)
  bodies = poses.map(pose => pose.place_all(outlines.whole_sock()))
  var overlaps = 0
  for lower, pose in poses {
    for upper in bodies[lower + 1..] {
      if not do_overlap(upper, bodies[lower]) { continue }
      overlaps += 1
      expect Feature.all.all(feature => not do_overlap(upper, pose.place_all(outlines.of(feature))))
    }
  }

  expect overlaps >= 10
}

test "a pile takes the shape of its space" {
  aspect = each(0.5, 1.0, 2.0)
  var rng = random.new(each(0..4))
  bounds = toss(24, aspect, edit rng).bounds()
  shape = F64(bounds.right - bounds.left) / F64(bounds.bottom - bounds.top)
  expect 0.75 < shape / aspect < 1.33
}

test "the socks of a pile lie either side up, and point and slouch every way" {
  var rng = random.new(1)
  poses = [0.6, 1.0, 1.3, 1.6].flat_map(aspect => {
    toss(24, aspect, edit rng).layers.map(layer => layer.pose)
  })

  // Of 96, chance would flip 48, and point 24 into each quarter of the compass.
  expect 33 <= poses.count(pose => pose.is_flipped) <= 63
  for quarter in 0..4 {
    expect poses.count(pose => (4.0 * pose.heading / tau).floor() == F64(quarter)) >= 10
  }

  expect poses.count(pose => pose.slouch < -0.3) >= 10
  expect poses.count(pose => pose.slouch > 0.3) >= 10
  expect poses.all(pose => pose.ankle > 0.5)
}
