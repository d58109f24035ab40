import random
import ./tossing { toss }

// How many places the arrows can get to from this one, counting itself.
fn reachable(points: [Point], start: Int) -> Int {
  places = List.filled_by(points.size, at => (Int(at), points[at]))
  var seen = Set.of([start]), to_leave: List<Int> = [start]
  while to_leave.pop() is some(at) {
    for key in ["ArrowUp", "ArrowRight", "ArrowDown", "ArrowLeft"] {
      direction = direction_of(key) else panic("not an arrow")
      next = next_place(places, points[at], direction) else continue
      if not seen.has(next) { to_leave.push(next) }
      seen.add(next)
    }
  }

  seen.size
}

fn are_all_connected(points: [Point]) -> Bool {
  List.filled_by(points.size, at => reachable(points, at)).all(count => count == points.size)
}

test "the arrows lead from any sock of a pile to any other" {
  set_time_limit(120s)
  (size, aspect) = each((12, 0.6), (12, 1.6), (24, 0.6), (24, 1.6))
  var rng = random.new(1)
  for _ in 0..25 {
    pile = toss(size, aspect, edit rng)
    expect are_all_connected(pile.layers.map(layer => layer.middle().center()))
  }
}

// A hint can leave any of the socks, and a small grid has many ties.
test "the arrows connect any places at all" (spots: List<(u8, u8)>) {
  var points = List<Point>()
  for (x, y) in spots[..min(spots.size, 24)] {
    point = Point { x: F64(x % 7), y: F64(y % 7) }
    if not points.has(point) { points.push(point) }
  }

  expect are_all_connected(points)
}

test "the arrows connect places that tie along a diagonal" {
  spots = [(6.0, 4.0), (4.0, 2.0), (5.0, 3.0), (6.0, 1.0), (2.0, 0.0)]
  expect are_all_connected(spots.map(((x, y)) => Point { x, y }))
}
