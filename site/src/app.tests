import test_tabs { css, wait }
import ./player {
  ask_for_hint, clock, deal_until, fall_for, find_pair, near_twin_counts, pairs_differing_in, parts,
  read_heap, sock, solve, start_wash, tap,
}

with test_tabs

test "every heap of a wash has one true pair, and even colors and patterns" {
  set_time_limit(120s)
  tab = start_wash()
  for number in 1..=5 {
    heap = read_heap(tab)
    expect heap.size == 9 + 3 * number
    expect tab.is_visible("Heap {number} of 5 · {heap.size} socks")
    expect pairs_differing_in(heap, []).size == 1
    for part in 0..4 {
      expect heap.all(one => heap.count(other => other[part] == one[part]) == 3 + number)
    }

    solve(tab)
    if number < 5 { tab.click("Next heap") }
  }

  expect not tab.is_visible("Next heap")
}

test "the next heap has more near twins in just the features that were skipped" {
  tab = start_wash()
  expect near_twin_counts(tab) == [1, 1, 1, 1]
  fall_for(tab, ["toe"])
  solve(tab)
  tab.click("Next heap")
  expect near_twin_counts(tab) == [1, 1, 5, 1]
  fall_for(tab, ["cuff", "pattern"])
  solve(tab)
  tab.click("Next heap")
  expect near_twin_counts(tab) == [3, 1, 5, 3]
}

test "a false match in three features costs three seconds, and the first gets the odd near twin" {
  set_time_limit(60s)
  tab = start_wash()
  skipped = parts[1..]
  _ = deal_until(tab, () => pairs_differing_in(read_heap(tab), skipped).first())
  fall_for(tab, skipped)
  expect clock(tab) == "3.0 s"
  solve(tab)
  tab.click("Next heap")
  expect near_twin_counts(tab) == [1, 3, 2, 2]
}

test "a sock is picked up by one tap and put down by another, at no cost" {
  tab = start_wash()
  tap(tab, 3)
  expect tab.attribute(sock(3), "aria-pressed") == "true" and tab.count(css(".glow")) == 1
  tap(tab, 3)
  expect tab.attribute(sock(3), "aria-pressed") == "false" and tab.count(css(".glow")) == 0
  expect clock(tab) == "0.0 s" and not tab.is_visible("Next heap")
}

test "a false match costs three seconds, and is ringed until the next tap" {
  tab = start_wash()
  wait(2s)
  fall_for(tab, ["heel", "toe"])
  expect clock(tab) == "5.0 s"
  expect tab.count(css(".mistaken")) == 2 and tab.count(css(".ring")) == 4
  tap(tab, 0)
  expect tab.count(css(".mistaken")) == 0 and tab.count(css(".ring")) == 0
}

test "the clock stops between heaps, and taps do nothing then" {
  tab = start_wash()
  wait(4s)
  solve(tab)
  fall_for(tab, ["toe"])
  wait(30s)
  expect clock(tab) == "4.0 s"
  tab.click("Next heap")
  wait(1s)
  expect clock(tab) == "5.0 s"
}

test "a hint costs ten seconds, and fades two thirds of the socks but not the pair" {
  tab = start_wash()
  ask_for_hint(tab)
  expect clock(tab) == "11.0 s" and tab.count(css(".faded")) == 8
  ask_for_hint(tab)
  expect clock(tab) == "22.0 s" and tab.is_disabled("Hint (+10 s)")
  (first, second) = find_pair(tab, [])
  expect [first, second].all(at => tab.attribute(sock(at), "aria-disabled") == "false")
}

test "the time since the clock's last tick is counted when the pair is found" {
  tab = start_wash()
  wait(60ms)
  tab.click("Pause")
  tab.click("Keep looking")
  wait(60ms)
  expect clock(tab) == "0.0 s"
  solve(tab)
  expect clock(tab) == "0.1 s"
}
