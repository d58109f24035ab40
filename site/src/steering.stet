// Where an arrow key goes in the heap.
import ./geometry { Point, whole }
import ./wash { Wash }

pub fn direction_of(key: Str) -> Point? {
  match key {
    "ArrowLeft" => Point { x: -1.0 }
    "ArrowRight" => Point { x: 1.0 }
    "ArrowUp" => Point { y: -1.0 }
    "ArrowDown" => Point { y: 1.0 }
    else => none
  }
}

// The sock that an arrow leaves the focus on. It starts from the sock that's `focused`, or else
// from the middle of the heap.
pub fn next_sock(wash: Wash, focused: Int?, direction: Point) -> Int? {
  require if focused is some(at) { 0 <= at < wash.pile.layers.size }

  // An arrow always reaches a sock that's in the running, until the pair is found.
  claim (result is none) == wash.hunt.is_solved
  claim if result is some(at) {
    0 <= at < wash.pile.layers.size and wash.hunt.is_candidate(at)
  }

  if wash.hunt.is_solved { return none }
  layers = wash.pile.layers
  places = List.filled_by(layers.size, at => (Int(at), layers[at].middle().center()))
  from = if focused is some(at) { places[at].1 } else { Point {} }
  choices = places.filter(((at, _)) => wash.hunt.is_candidate(at))
  prove choices.has(places[wash.hunt.heap.puppet])
  if next_place(choices, from, direction) is some(at) { return at }

  // With none ahead, it takes the nearest. That's the focused sock itself, unless it has faded.
  choices.min_by(((_, place)) => whole((place - from).length()))?.0
}

// The position of the nearest place that's ahead, by way of the streets of a grid. One that's more
// ahead than aside comes before any that isn't. So whichever place the player wants, the arrow that
// points most toward it never takes her further from it, and no place is out of reach.
fn next_place(places: [(Int, Point)], from: Point, direction: Point) -> Int? {
  var best: Int? = none, least = (false, 0.0, 0.0)
  for (at, place) in places {
    step = place - from
    ahead = step.x * direction.x + step.y * direction.y
    aside = step.x * direction.y - step.y * direction.x

    // Each diagonal belongs to just one arrow, and a tie goes to the place that's nearer to it.
    rank = (not (-ahead < aside <= ahead), ahead + aside.abs(), ahead - aside)
    if ahead > 0.0 and (best is none or rank < least) {
      best = at
      least = rank
    }
  }

  best
}

test "an arrow prefers a place that's straight ahead, and stops at the edge" {
  places = [(7, Point { x: 10.0, y: 30.0 }), (8, Point { x: 50.0 }), (9, Point { x: 90.0 })]
  expect next_place(places, Point {}, Point { x: 1.0 }) == 8
  expect next_place(places, Point {}, Point { y: 1.0 }) == 7
  expect next_place(places, Point {}, Point { x: -1.0 }) is none
}

test "each arrow goes its own way" {
  around = [Point { y: -9.0 }, Point { x: 9.0 }, Point { y: 9.0 }, Point { x: -9.0 }]
  places = List.filled_by(4, at => (Int(at), around[at]))
  for at, key in ["ArrowUp", "ArrowRight", "ArrowDown", "ArrowLeft"] {
    expect next_place(places, Point {}, direction_of(key) else panic("not an arrow")) == at
  }
}
