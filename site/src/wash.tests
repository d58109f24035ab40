import random
import ./sock { differences }

fn solve(edit wash: Wash) {
  _ = wash.tap(wash.hunt.heap.puppet)
  expect wash.tap(wash.hunt.heap.twin) == :found
}

fn fall_for(edit wash: Wash, feature: Feature) {
  socks = copy wash.hunt.heap.socks
  for first, sock in socks {
    second = socks.find_where(other => differences(sock, other) == [feature]) else continue
    _ = wash.tap(first)
    _ = wash.tap(second)
    return
  }

  panic("the heap has no such near twins")
}

test "a player who keeps skipping heels meets more and more heel twins" {
  var rng = random.new(each(0..3))
  var wash = Wash(Tally {}, 1.0, edit rng)
  for (size, heel_twins) in [(12, 1), (15, 5), (18, 9), (21, 13), (24, 17)] {
    expect wash.hunt.heap.socks.size == size
    expect wash.hunt.heap.near_twins() == Tally { cuff: 1, heel: heel_twins, toe: 1, pattern: 1 }
    expect wash.with_next_heap(1.0, edit rng) is none
    fall_for(edit wash, :heel)
    wash.spend(2s)
    solve(edit wash)
    if size < 24 {
      wash = wash.with_next_heap(1.0, edit rng) else panic("the wash ended early")
    }
  }

  expect wash.with_next_heap(1.0, edit rng) is none
  expect wash.hunts().size == 5 and wash.load() == :lilacs
  expect (wash.time(), wash.false_matches(), wash.skips()) == (25s, 5, Tally { heel: 5 })
}
