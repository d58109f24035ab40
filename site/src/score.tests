import random
import ./knitting { knit }
import ./samples { nine_socks }
import ./sock { differences }

fn after_taps(taps: [Int]) -> Hunt {
  var hunt = Hunt(nine_socks())
  for at in taps { _ = hunt.tap(at) }

  hunt
}

test "each near twin is a chance, and falling for one is a slip" {
  expect Score.of(after_taps([]))
    == Score { slips: Tally {}, chances: Tally { toe: 1, pattern: 3 } }
  expect Score.of(after_taps([0, 2, 3, 5, 7, 3])).slips == Tally { toe: 1, pattern: 2 }
}

test "the same two are one slip, in either order, and with either of the true pair" {
  hunt = after_taps(each([0, 2, 0, 2], [0, 2, 2, 0], [1, 8, 4, 8], [8, 4, 1, 8]))
  expect Score.of(hunt).slips == Tally { pattern: 1 } and hunt.skips() == Tally { pattern: 2 }
}

test "two socks that differ in two features are no slip" {
  expect Score.of(after_taps([0, 6])).slips == Tally {}
}

test "a heap with a hint gives no chances and no slips, but keeps its skips" {
  var hunt = after_taps([0, 2])
  _ = hunt.take_hint()
  expect Score.of(hunt) == Score { slips: Tally {}, chances: Tally {} }
  expect hunt.skips() == Tally { pattern: 1 }
}

test "slips agree with a plain count of the false matches, in a crowded heap" (seed: u32) {
  var rng = random.new(seed)
  heap = knit(15, Tally { cuff: 1, heel: 6, toe: 1, pattern: 2 }, edit rng) else panic("gave up")
  var hunt = Hunt(heap), fallen_for = Set<(Feature, Int, Int)>()
  for _ in 0..rng.below(200) {
    some(:false_match(pair)) = hunt.tap(rng.below(15)) else continue
    [feature] = differences(heap.socks[pair.first], heap.socks[pair.second]) else continue
    ends = [pair.first, pair.second].map(at => if at == heap.twin { heap.puppet } else { at })
    fallen_for.add((feature, min(ends[0], ends[1]), max(ends[0], ends[1])))
  }

  expect Score.of(hunt).slips == Tally.by(feature => fallen_for.count(slip => slip.0 == feature))
}

// Each list is for cuffs, heels, toes and patterns.
pub fn score_of(slips: [Int], chances: [Int]) -> Score {
  Score {
    slips: Tally.by(feature => slips[Int(feature)]),
    chances: Tally.by(feature => chances[Int(feature)]),
  }
}
