import test_tabs { BrowserTab, css, wait }
import ./player {
  ask_for_hint, clear_heaps, clock, deal_until, fall_for, find_pair, near_twin_counts,
  pairs_differing_in, parts, read_heap, sock, solve, start_practice, start_wash, tap,
}

with test_tabs

test "every heap of a wash has one true pair, and even colors and patterns" {
  tab = start_wash()
  for number in 1..=5 {
    heap = read_heap(tab)
    expect heap.size == 9 + 3 * number
    expect tab.is_visible("Heap {number} of 5 · {heap.size} socks")
    expect pairs_differing_in(heap, []).size == 1
    for part in 0..4 {
      expect heap.all(one => heap.count(other => other[part] == one[part]) == 3 + number)
    }

    solve(tab)
    if number < 5 { tab.click("Next heap") }
  }

  expect not tab.is_visible("Next heap")
}

test "the next heap has more near twins in just the features that were skipped" {
  tab = start_wash()
  expect near_twin_counts(tab) == [1, 1, 1, 1]
  fall_for(tab, ["toe"])
  solve(tab)
  tab.click("Next heap")
  expect near_twin_counts(tab) == [1, 1, 5, 1]
  fall_for(tab, ["cuff", "pattern"])
  solve(tab)
  tab.click("Next heap")
  expect near_twin_counts(tab) == [3, 1, 5, 3]
}

test "a false match in three features costs three seconds, and the first gets the odd near twin" {
  set_time_limit(60s)
  tab = start_wash()
  skipped = parts[1..]
  _ = deal_until(tab, () => pairs_differing_in(read_heap(tab), skipped).first())
  fall_for(tab, skipped)
  expect clock(tab) == "3.0 s"
  solve(tab)
  tab.click("Next heap")
  expect near_twin_counts(tab) == [1, 3, 2, 2]
}

test "a sock is picked up by one tap and put down by another, at no cost" {
  tab = start_wash()
  tap(tab, 3)
  expect tab.attribute(sock(3), "aria-pressed") == "true" and tab.count(css(".glow")) == 1
  tap(tab, 3)
  expect tab.attribute(sock(3), "aria-pressed") == "false" and tab.count(css(".glow")) == 0
  expect clock(tab) == "0.0 s" and not tab.is_visible("Next heap")
}

test "a false match costs three seconds, and is ringed until the next tap" {
  tab = start_wash()
  wait(2s)
  fall_for(tab, ["heel", "toe"])
  expect clock(tab) == "5.0 s"
  expect tab.count(css(".mistaken")) == 2 and tab.count(css(".ring")) == 4
  tap(tab, 0)
  expect tab.count(css(".mistaken")) == 0 and tab.count(css(".ring")) == 0
}

test "the clock stops between heaps, and taps do nothing then" {
  tab = start_wash()
  wait(4s)
  solve(tab)
  fall_for(tab, ["toe"])
  wait(30s)
  expect clock(tab) == "4.0 s"
  tab.click("Next heap")
  wait(1s)
  expect clock(tab) == "5.0 s"
}

test "a hint costs ten seconds, and fades two thirds of the socks but not the pair" {
  tab = start_wash()
  ask_for_hint(tab)
  expect clock(tab) == "11.0 s" and tab.count(css(".faded")) == 8
  ask_for_hint(tab)
  expect clock(tab) == "22.0 s" and tab.is_disabled("Hint (+10 s)")
  (first, second) = find_pair(tab, [])
  expect [first, second].all(at => tab.attribute(sock(at), "aria-disabled") == "false")
}

test "a press that comes right after Next heap or a hint doesn't buy a hint" {
  tab = start_wash()
  solve(tab)
  tab.click("Next heap")
  tab.click("Hint (+10 s)")
  expect clock(tab) == "0.0 s"
  ask_for_hint(tab)
  tab.click("Hint (+10 s)")
  expect clock(tab) == "11.0 s"
}

test "H buys no hint in a pause, or until half a second after it" {
  tab = start_wash()
  wait(1s)
  tab.click("Pause")
  tab.press("h")
  tab.click("Keep looking")
  wait(400ms)
  tab.press("h")
  expect tab.count(css(".faded")) == 0 and clock(tab) == "1.4 s"
  wait(300ms)
  tab.press("h")
  expect tab.count(css(".faded")) == 8 and clock(tab) == "11.7 s"
}

test "a double click on a practice's last button doesn't start it again" {
  set_time_limit(60s)
  tab = start_practice("toe")
  clear_heaps(tab, 5)
  tab.click("Practice again")
  expect tab.is_visible(css(".report"))
  wait(1s)
  tab.click("Practice again")
  expect tab.is_visible("Heap 1 of 5 · 12 socks")
}

test "a double click on the last button doesn't throw the report away" {
  tab = start_wash()
  for _ in 0..5 {
    solve(tab)
    tab.click(css(".step"))
  }

  tab.click("Wash again")
  expect tab.is_visible("Nothing got past your eye")
}

test "a double click on Keep looking buys no hint, where Hint is under it" {
  tab = start_wash(window: (320, 200), has_touch_screen: true)
  wait(1s)
  hint = tab.bounding_box("Hint (+10 s)")
  tab.click("Pause")
  wait(1s)
  button = tab.bounding_box("Keep looking")
  (x, y) = (max(hint.x, button.x) + 12.0, max(hint.y, button.y) + 12.0)
  tab.point_at("Keep looking", x - button.x, y - button.y)
  for _ in 0..2 {
    tab.pointer_down()
    tab.pointer_up()
  }

  expect tab.count(css(".step:hover")) == 1 and clock(tab) == "1.0 s"
}

test "a double click on a sock counts as one tap" {
  tab = start_wash()
  tab.double_click(css("#sock-11 .toe"))
  expect tab.attribute(sock(11), "aria-pressed") == "true"
}

// `double_click` stays on one spot. An event's `detail` is the browser's count of clicks in a row.
fn click_as(tab: BrowserTab, at: Int, click_count: Int) {
  tab.fire_event(sock(at), "click", detail: "{click_count}")
}

test "a quick click on the twin finds the pair, though the browser counts it as a double click" {
  tab = start_wash()
  (first, second) = find_pair(tab, [])
  click_as(tab, first, 1)
  click_as(tab, second, 2)
  expect tab.is_visible("Next heap")
}

test "a click is dropped only if it's a quick one on the sock that was clicked last" {
  (click_count, is_same_sock) = (each(0..=3), each(true, false))
  tab = start_wash()
  (first, second) = find_pair(tab, ["toe"])
  click_as(tab, first, 1)
  click_as(tab, if is_same_sock { first } else { second }, click_count)
  expect tab.attribute(sock(first), "aria-pressed") == "{is_same_sock and click_count >= 2}"
  expect clock(tab) == if is_same_sock { "0.0 s" } else { "3.0 s" }
}

test "the time since the clock's last tick is counted when the pair is found" {
  tab = start_wash()
  wait(60ms)
  tab.click("Pause")
  tab.click("Keep looking")
  wait(60ms)
  expect clock(tab) == "0.0 s"
  solve(tab)
  expect clock(tab) == "0.1 s"
}
