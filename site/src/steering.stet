// Where an arrow key goes in the heap.
import ./geometry { Point }

pub fn direction_of(key: Str) -> Point? {
  match key {
    "ArrowLeft" => Point { x: -1.0 }
    "ArrowRight" => Point { x: 1.0 }
    "ArrowUp" => Point { y: -1.0 }
    "ArrowDown" => Point { y: 1.0 }
    else => none
  }
}

// The position of the nearest place that's ahead. One that's off to the side counts as further.
pub fn next_place(places: [(Int, Point)], from: Point, direction: Point) -> Int? {
  var best: Int? = none, least = 0.0
  for (at, place) in places {
    step = place - from
    ahead = step.x * direction.x + step.y * direction.y
    distance = ahead + 2.0 * (step.x * direction.y - step.y * direction.x).abs()
    if ahead > 0.0 and (best is none or distance < least) {
      best = at
      least = distance
    }
  }

  best
}

test "an arrow prefers a place that's straight ahead, and stops at the edge" {
  places = [(7, Point { x: 10.0, y: 30.0 }), (8, Point { x: 50.0 }), (9, Point { x: 90.0 })]
  expect next_place(places, Point {}, Point { x: 1.0 }) == 8
  expect next_place(places, Point {}, Point { y: 1.0 }) == 7
  expect next_place(places, Point {}, Point { x: -1.0 }) is none
}

test "each arrow goes its own way" {
  around = [Point { y: -9.0 }, Point { x: 9.0 }, Point { y: 9.0 }, Point { x: -9.0 }]
  places = List.filled_by(4, at => (Int(at), around[at]))
  for at, key in ["ArrowUp", "ArrowRight", "ArrowDown", "ArrowLeft"] {
    expect next_place(places, Point {}, direction_of(key) else panic("not an arrow")) == at
  }
}
