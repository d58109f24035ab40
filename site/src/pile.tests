import ./geometry { Point }
import ./pose { Pose }

const hanging = Footprint(Pose {})

// A sock that lies from left to right across a hanging one, with its leg at this height.
fn crossing_at(y: F64) -> Footprint {
  Footprint(Pose { start: Point { x: -10.0, y }, heading: 0.0, ankle: 0.0 })
}

test "a sock may cross another's leg, but not its cuff, heel or foot" {
  var pile = Pile()
  expect pile.add(hanging)
  for y in [0.0, 30.0, 115.0, 140.0, 175.0] { expect not pile.add(crossing_at(y)) }

  expect pile.add(crossing_at(76.0))
  expect pile.layers.size == 2
}

test "the bounds of a pile hold its socks, with less than half a sock's width to spare" {
  var pile = Pile()
  expect pile.add(Footprint(Pose { ankle: 0.0 }).moved(100, 50))
  bounds = pile.bounds()
  expect bounds.left <= 100 - 27 and 100 + 23 <= bounds.right < 100 + 46
  expect bounds.top <= 50 and 50 + 230 <= bounds.bottom < 50 + 230 + 23
}

test "a sock whose leg would lie on a cuff is tucked underneath" {
  var pile = Pile()
  expect pile.add(hanging)
  under = Footprint(Pose { start: Point { x: -76.0, y: 5.0 }, heading: 0.0, ankle: 0.0 })
  expect pile.add(under)
  expect pile.layers.map(layer => layer.pose) == [under.pose, hanging.pose]
}
