fn is_near(point: Point, x: F64, y: F64) -> Bool { (point - Point { x, y }).length() < 0.01 }

test "a hanging sock's leg goes down, and its foot turns away from its heel" {
  hanging = Pose { ankle: pi / 2.0 }
  expect is_near(hanging.place(Spot { along: 100.0, across: 20.0 }), -20.0, 100.0)

  // The ankle is a quarter of a circle that's 44 long, and so has a radius of 28.01.
  tip = Spot { along: length, across: 0.0 }
  expect is_near(hanging.place(tip), 28.01 + 66.0, 120.0 + 28.01)
  expect is_near(Pose { ..hanging, is_flipped: true }.place(tip), -94.01, 148.01)
}

fn step_at(pose: Pose, along: F64, across: F64) -> Point {
  pose.place(Spot { along: along + 1.0, across }) - pose.place(Spot { along, across })
}

test "bending a sock doesn't stretch its middle, or fold its edges back on themselves" (seed: u32) {
  var rng = random.new(seed)
  pose = Pose.random(edit rng)
  for i in 0..230 {
    middle = step_at(pose, F64(i), 0.0)
    expect (middle.length() - 1.0).abs() < 0.001
    for across in [-half_width, half_width] {
      edge = step_at(pose, F64(i), across)
      expect edge.x * middle.x + edge.y * middle.y > 0.0
    }
  }
}
