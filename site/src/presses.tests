// A page test's clock stands still while the page works, so test/slow_phone.mjs has the presses
// that are made during a wait.
import test_tabs { css, wait }
import ./player { ask_for_hint, clear_heaps, clock, solve, start_practice, start_wash }

with test_tabs

test "a press that comes right after Next heap or a hint doesn't buy a hint" {
  tab = start_wash()
  solve(tab)
  tab.click("Next heap")
  tab.click("Hint (+10 s)")
  expect clock(tab) == "0.0 s"
  ask_for_hint(tab)
  tab.click("Hint (+10 s)")
  expect clock(tab) == "11.0 s"
}

test "H buys no hint in a pause, or until half a second after it" {
  tab = start_wash()
  wait(1s)
  tab.click("Pause")
  tab.press("h")
  tab.click("Keep looking")
  wait(400ms)
  tab.press("h")
  expect tab.count(css(".faded")) == 0 and clock(tab) == "1.4 s"
  wait(300ms)
  tab.press("h")
  expect tab.count(css(".faded")) == 8 and clock(tab) == "11.7 s"
}

test "a double click on a practice's last button doesn't start it again" {
  set_time_limit(60s)
  tab = start_practice("toe")
  clear_heaps(tab, 5)
  tab.click("Practice again")
  expect tab.is_visible(css(".report"))
  wait(1s)
  tab.click("Practice again")
  expect tab.is_visible("Heap 1 of 5 · 12 socks")
}

test "a double click on the last button doesn't throw the report away" {
  tab = start_wash()
  for _ in 0..5 {
    solve(tab)
    tab.click(css(".step"))
  }

  tab.click("Wash again")
  expect tab.is_visible("Nothing got past your eye")
}

test "a double click on the last button doesn't start a practice" {
  tab = start_wash()
  clear_heaps(tab, 5)
  tab.click("Practice heels")
  expect tab.is_visible("Nothing got past your eye")
}

test "a double click on Keep looking buys no hint, where Hint is under it" {
  tab = start_wash(window: (320, 200), has_touch_screen: true)
  wait(1s)
  hint = tab.bounding_box("Hint (+10 s)")
  tab.click("Pause")
  wait(1s)
  button = tab.bounding_box("Keep looking")
  (x, y) = (max(hint.x, button.x) + 12.0, max(hint.y, button.y) + 12.0)
  tab.point_at("Keep looking", x - button.x, y - button.y)
  for _ in 0..2 {
    tab.pointer_down()
    tab.pointer_up()
  }

  expect tab.count(css(".step:hover")) == 1 and clock(tab) == "1.0 s"
}
