import ./samples { one_of_each }
import ./sock { differences }

// This counts the slow way, and shares nothing with the search.
fn pairs_that_differ_in(socks: [Sock], features: [Feature]) -> Int {
  var pairs = 0
  for i, a in socks {
    pairs += socks[..i].count(b => differences(a, b) == features)
  }

  pairs
}

test "a heap has the near twins that were asked for" (seed: u32) {
  var rng = random.new(seed)
  heap = knit(15, Tally { cuff: 1, heel: 2, toe: 5, pattern: 1 }, edit rng) else panic("gave up")
  expect heap.socks.size == 15
  expect pairs_that_differ_in(heap.socks, []) == 1
  kinds = one_of_each(heap.socks)
  expect Feature.all.map(feature => pairs_that_differ_in(kinds, [feature])) == [1, 2, 5, 1]
}

test "the search gives up on a heap that can't exist" {
  var rng = random.new(1)
  expect knit(6, Tally { toe: 16 }, edit rng) is none
}

test "over many heaps, the true pair has no favorite style and no favorite place" {
  var rng = random.new(1)
  var styles = List.filled(12, 0), places = List.filled(12, 0)
  for _ in 0..900 {
    heap = knit(12, Tally { cuff: 1, heel: 1, toe: 2, pattern: 1 }, edit rng) else panic("gave up")
    for feature in Feature.all {
      styles[Int(feature) * 3 + heap.socks[heap.puppet].style(feature)] += 1
    }

    places[heap.puppet] += 1
    places[heap.twin] += 1
  }

  // Chance would give 300 and 150. The margins are about four standard deviations.
  expect styles.all(times => (times - 300).abs() <= 56)
  expect places.all(times => (times - 150).abs() <= 45)
}

// A heap that can't be knitted would stop the wash, and one lucky seed doesn't show how likely that
// is. These are the hardest recipes that a player can reach, where about 30% of searches succeed.
test "even the hardest recipes are found so often that giving up is out of the question" {
  set_time_limit(60s)
  (skipped, others) = (each(Feature.all), each(1, 2))
  wanted = Tally.by(feature => if feature == skipped { 18 } else { others })
  var rng = random.new(1), found = 0
  for _ in 0..24 {
    if search(Goal { size: 24, near_twins: wanted }, edit rng) is not none { found += 1 }
  }

  expect (1.0 - F64(found) / 24.0).pow(F64(most_attempts)) < 1e-20
}

// `knit` would quietly try again after a wrong answer, so a slip in the running counts could hide.
test "whatever the search finds is a heap, with the near twins that were wanted" (
  seed: u32,
  pair_has_near_twin: Bool?,
) {
  var rng = random.new(seed)
  wanted = Tally { cuff: 3, heel: 1, toe: 7, pattern: 2 }
  socks = search(Goal { size: 18, near_twins: wanted, pair_has_near_twin }, edit rng) else return
  heap = Heap.of(socks) else panic("not a heap")
  expect heap.near_twins() == wanted
  if pair_has_near_twin is some(has_one) {
    expect socks.any(sock => differences(sock, socks[heap.puppet]).size == 1) == has_one
  }
}
