import ./samples { nine_socks }

test "the true pair wins in either order, and then nothing changes" {
  (first, second) = each((1, 4), (4, 1))
  var hunt = Hunt(nine_socks())
  expect hunt.tap(first) == :picked_up
  expect hunt.tap(second) == :found
  solved = copy hunt
  expect hunt.tap(0) is none and hunt.take_hint() is none
  hunt.spend(5s)
  expect hunt == solved
}

test "a sock isn't its own twin" {
  var hunt = Hunt(nine_socks())
  expect hunt.tap(1) == :picked_up
  expect hunt.tap(1) == :put_down
  expect hunt == Hunt(nine_socks())
}

test "false matches count against the features that differ, and cost time" {
  var hunt = Hunt(nine_socks())
  for at in [0, 2, 6, 0] { _ = hunt.tap(at) }

  hunt.spend(1290ms)
  expect hunt.skips() == Tally { toe: 1, pattern: 2 }
  expect hunt.held is none and not hunt.is_solved
  expect hunt.time() == 7.2s
}

test "each of two hints rules out more socks, and costs time" {
  var hunt = Hunt(nine_socks())
  _ = hunt.tap(6)
  expect hunt.take_hint() == :pattern
  expect hunt.held == 6
  expect [0, 1, 2, 3, 4, 5, 6, 7, 8].filter(at => not hunt.is_ruled_out(at)) == [1, 4, 6]
  expect hunt.take_hint() == :cuff
  expect hunt.held is none and hunt.tap(6) is none
  expect hunt.take_hint() is none
  expect hunt.time() == 20s
}
