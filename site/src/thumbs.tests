// Plays with real fingers, in a real browser.
import test_tabs { BrowserTab, css, open_blank_tab, wait }
import ./geometry { Point }
import ./player { clock, find_pair, lifted, shapes_of }
import ./polygons { middle }

with test_tabs

fn start_on_phone() -> BrowserTab {
  tab = open_blank_tab()
  tab.add_touch_screen()
  tab.resize(390, 844)
  tab.store(:local, "muted", "true")
  tab.visit("/")
  tab.click("Start the wash")
  wait(1s)
  tab
}

// Nothing ever lies on a cuff, a heel or a toe.
fn spot_on(tab: BrowserTab, at: Int, part: Str) -> Point { middle(shapes_of(tab, at, part)[0]) }

fn land(tab: BrowserTab, finger: Int, at: Int, part: Str = "toe") {
  spot = spot_on(tab, at, part)
  tab.finger_down(css(".heap"), spot.x, spot.y, finger: finger)
}

fn tap_with_both_thumbs(tab: BrowserTab, socks: (Int, Int), first_to_leave: Int) {
  land(tab, 1, socks.0)
  land(tab, 2, socks.1)
  wait(20ms)
  tab.finger_up(finger: first_to_leave)
  tab.finger_up(finger: 3 - first_to_leave)
}

test "two thumbs that overlap on the true pair find it, whichever leaves first" {
  set_time_limit(120s)
  tab = start_on_phone()
  tap_with_both_thumbs(tab, find_pair(tab, []), each(1, 2))
  expect tab.is_visible("Next heap") and clock(tab) == "1.0 s"
}

test "two thumbs that overlap on toe twins are one false match, and leave nothing held" {
  set_time_limit(120s)
  tab = start_on_phone()
  tap_with_both_thumbs(tab, find_pair(tab, ["toe"]), each(1, 2))
  expect clock(tab) == "4.0 s" and lifted(tab) is none
  tab.resize(1280, 800)
  expect tab.texts(css(".so-far strong"))[0] == "toes"
  expect tab.texts(css(".so-far .count")) == ["1 skip", "0 skips", "0 skips", "0 skips"]
}

test "one finger's tap picks a sock up, leaves it held, and gives it the focus" {
  set_time_limit(120s)
  tab = start_on_phone()
  land(tab, 1, 5)
  tab.finger_up()
  wait(1s)
  expect lifted(tab) == 5 and tab.is_focused(css("#sock-5"))
}
