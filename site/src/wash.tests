import random
import ./sock { differences }

fn solve(edit wash: Wash) {
  _ = wash.tap(wash.hunt.heap.puppet)
  expect wash.tap(wash.hunt.heap.twin) == :found
}

fn fall_for(edit wash: Wash, feature: Feature) {
  socks = copy wash.hunt.heap.socks
  for first, sock in socks {
    second = socks.find_where(other => differences(sock, other) == [feature]) else continue
    _ = wash.tap(first)
    _ = wash.tap(second)
    return
  }

  panic("the heap has no such near twins")
}

test "a player who keeps skipping heels meets more and more heel twins" {
  var rng = random.new(each(0..3))
  var wash = Wash(Tally {}, 1.0, edit rng)
  for (size, heel_twins) in [(12, 1), (15, 5), (18, 9), (21, 13), (24, 17)] {
    expect wash.hunt.heap.socks.size == size
    expect wash.hunt.heap.near_twins() == Tally { cuff: 1, heel: heel_twins, toe: 1, pattern: 1 }
    expect wash.with_next_heap(1.0, edit rng) is none
    fall_for(edit wash, :heel)
    wash.spend(2s)
    solve(edit wash)
    if size < 24 {
      wash = wash.with_next_heap(1.0, edit rng) else panic("the wash ended early")
    }
  }

  expect wash.with_next_heap(1.0, edit rng) is none
  expect wash.hunts().size == 5 and wash.load() == :lilacs
  expect (wash.time(), wash.false_matches(), wash.skips()) == (25s, 5, Tally { heel: 5 })
  expect wash.score().slips == Tally { heel: 5 }
  expect wash.score().chances == Tally { cuff: 5, heel: 45, toe: 5, pattern: 5 }
}

test "over many deals, the true pair lies like any other two socks" {
  set_time_limit(120s)
  var rng = random.new(1)
  var upper_half = 0, outer_half = 0, flipped = 0, same_side_up = 0, close_together = 0
  for _ in 0..120 {
    wash = Wash(Tally {}, 1.0, edit rng)
    (layers, puppet, twin) = (wash.pile.layers, wash.hunt.heap.puppet, wash.hunt.heap.twin)
    places = layers.map(layer => layer.middle().center())
    for at in [puppet, twin] {
      if at >= 6 { upper_half += 1 }
      if places.count(place => place.length() < places[at].length()) >= 6 { outer_half += 1 }
      if layers[at].pose.is_flipped { flipped += 1 }
    }

    if layers[puppet].pose.is_flipped == layers[twin].pose.is_flipped { same_side_up += 1 }
    gaps = places.map(place => (place - places[puppet]).length())
    if gaps.count(gap => gap < gaps[twin]) <= 5 { close_together += 1 }
  }

  // Chance would give half of 240 socks, and about half of 120 pairs. The margins are about four
  // standard deviations.
  expect [upper_half, outer_half, flipped].all(times => (times - 120).abs() <= 30)
  expect [same_side_up, close_together].all(times => (times - 57).abs() <= 23)
}

test "a flawless practice adds near twins of just its own kind, and counts no skip" {
  practiced = each(Feature.all)
  var rng = random.new(1)
  var wash = Wash.practice(practiced, 1.0, edit rng)
  for twins in [2, 6, 10, 14, 18] {
    expect wash.hunt.heap.near_twins()
      == Tally.by(feature => if feature == practiced { twins } else { 1 })
    solve(edit wash)
    wash = wash.with_next_heap(1.0, edit rng) else wash
  }

  expect (wash.time(), wash.false_matches(), wash.skips()) == (0s, 0, Tally {})
  expect wash.score().chances.at(practiced) == 50 and wash.score().slips == Tally {}
}

// With three features to share four new near twins, the one that was skipped most gets two.
test "a practice's extra skip is added to the real ones" {
  (mistakes, expected) = each(
    (Tally { toe: 1 }, Tally { cuff: 1, heel: 4, toe: 3, pattern: 1 }),
    (Tally { cuff: 1, toe: 1 }, Tally { cuff: 3, heel: 3, toe: 2, pattern: 1 }),
    (Tally { cuff: 1, heel: 1, toe: 1 }, Tally { cuff: 2, heel: 4, toe: 2, pattern: 1 }),
    (Tally { cuff: 1, heel: 1, toe: 3 }, Tally { cuff: 2, heel: 3, toe: 3, pattern: 1 }),
  )

  var rng = random.new(1)
  var wash = Wash.practice(:heel, 1.0, edit rng)
  for feature in Feature.all {
    for _ in 0..mistakes.at(feature) { fall_for(edit wash, feature) }
  }

  solve(edit wash)
  next = wash.with_next_heap(1.0, edit rng) else panic("the practice ended early")
  expect next.hunt.heap.near_twins() == expected and next.skips() == mistakes
}
