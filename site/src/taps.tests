// Clicks socks with a mouse, and then plays with fingers, which takes a real browser.
import random { Rng }
import test_tabs { BrowserTab, css, wait }
import ./player { clock, find_pair, lifted, one_toe_skip, parts, running_skips, sock, start_wash }
import ./shapes { spot_on, view_box }
import ./words

with test_tabs

test "a double click on a sock counts as one tap" {
  tab = start_wash()
  tab.double_click(css("#sock-11 .toe"))
  expect tab.attribute(sock(11), "aria-pressed") == "true"
}

// `double_click` stays on one spot. An event's `detail` is the browser's count of clicks in a row.
fn click_as(tab: BrowserTab, at: Int, click_count: Int) {
  tab.fire_event(sock(at), "click", detail: "{click_count}")
}

test "a quick click on the twin finds the pair, though the browser counts it as a double click" {
  tab = start_wash()
  (first, second) = find_pair(tab, [])
  click_as(tab, first, 1)
  click_as(tab, second, 2)
  expect tab.is_visible("Next heap")
}

test "a click is dropped only if it's a quick one on the sock that was clicked last" {
  (click_count, is_same_sock) = (each(0..=3), each(true, false))
  tab = start_wash()
  (first, second) = find_pair(tab, ["toe"])
  click_as(tab, first, 1)
  click_as(tab, if is_same_sock { first } else { second }, click_count)
  expect tab.attribute(sock(first), "aria-pressed") == "{is_same_sock and click_count >= 2}"
  expect clock(tab) == if is_same_sock { "0.0 s" } else { "3.0 s" }
}

fn start_on_phone() -> BrowserTab {
  tab = start_wash(window: (390, 844), has_touch_screen: true)
  wait(1s)
  tab
}

fn land(tab: BrowserTab, finger: Int, at: Int, part: Str = "toe") {
  spot = spot_on(tab, at, part)
  tab.finger_down(css(".heap"), spot.x, spot.y, finger: finger)
}

fn tap_with_both_thumbs(tab: BrowserTab, socks: (Int, Int), first_to_leave: Int) {
  land(tab, 1, socks.0)
  land(tab, 2, socks.1)
  wait(20ms)
  tab.finger_up(finger: first_to_leave)
  tab.finger_up(finger: 3 - first_to_leave)
}

test "two thumbs that overlap on the true pair find it, whichever leaves first" {
  set_time_limit(120s)
  tab = start_on_phone()
  tap_with_both_thumbs(tab, find_pair(tab, []), each(1, 2))
  expect tab.is_visible("Next heap") and clock(tab) == "1.0 s"
}

test "two thumbs that overlap on toe twins are one false match, and leave nothing held" {
  set_time_limit(120s)
  tab = start_on_phone()
  tap_with_both_thumbs(tab, find_pair(tab, ["toe"]), each(1, 2))
  expect clock(tab) == "4.0 s" and lifted(tab) is none
  tab.resize(1280, 800)
  expect running_skips(tab) == one_toe_skip
}

test "one finger's tap picks a sock up, leaves it held, and gives it the focus" {
  set_time_limit(120s)
  tab = start_on_phone()
  land(tab, 1, 5)
  tab.finger_up()
  wait(1s)
  expect lifted(tab) == 5 and tab.is_focused(css("#sock-5"))
}

test "a finger that slides 10 pixels is a tap, and one that slides 20 isn't" {
  set_time_limit(120s)
  (pixels, is_tap) = each((10.0, true), (20.0, false))
  tab = start_on_phone()
  (frame, box) = (view_box(tab, ".heap"), tab.bounding_box(css(".heap")))
  scale = min(box.width / frame.width, box.height / frame.height)
  spot = spot_on(tab, 5, "toe")
  land(tab, 1, 5)
  tab.finger_move(css(".heap"), spot.x, spot.y + pixels / scale)
  tab.finger_up()
  expect lifted(tab) == if is_tap { 5 } else { none }
}

test "a finger's quick double tap picks a sock up and puts it down, at no cost" {
  set_time_limit(120s)
  tab = start_on_phone()
  tab.tap(css("#sock-5 .toe"))
  expect lifted(tab) == 5
  wait(100ms)
  tab.tap(css("#sock-5 .toe"))
  expect lifted(tab) is none and clock(tab) == "1.1 s"
}

// A browser sends a finger's click to the control that it takes the finger to have meant.
test "the click that follows a finger on a sock buys no hint, and the next finger can" {
  set_time_limit(120s)
  tab = start_on_phone()
  tab.tap(css("#sock-5 .toe"))
  tab.fire_event(css(".step"), "click", detail: "1")
  expect tab.count(css(".faded")) == 0
  tab.tap(css(".step"))
  expect tab.count(css(".faded")) == 8
}

// One finger's stay on a sock. Its times are steps of a gesture.
data Stay { sock: Int, lands: Int, leaves: Int }

fn random_gesture(socks: [Int], edit rng: Rng) -> List<Stay> {
  fingers = 1 + rng.below(3)
  var steps = List.filled_by(Size(2 * fingers), step => Int(step))
  rng.shuffle(edit steps)
  List.filled_by(Size(fingers), i => {
    (a, b) = (steps[2 * i], steps[2 * i + 1])
    Stay { sock: socks[rng.below(socks.size)], lands: min(a, b), leaves: max(a, b) }
  })
}

// The README's rule: each is a tap as it leaves, but two that overlap on one sock are one.
fn taps_of(stays: [Stay]) -> List<Int> {
  var taps = List<Stay>()
  for stay in stays.sorted_by(one => one.leaves) {
    if not taps.any(tap => tap.sock == stay.sock and stay.lands < tap.leaves) { taps.push(stay) }
  }

  taps.map(tap => tap.sock)
}

test "however fingers overlap, each is one tap, in the order in which they leave" {
  set_time_limit(5m)
  tab = start_on_phone()
  twin = find_pair(tab, []).0
  socks = [0, 4, 8, 11].filter(at => at != twin)[..3]
  var rng = random.new(1), held: Int? = none, time = 1s
  for _ in 0..40 {
    stays = random_gesture(socks, edit rng)
    for step in 0..2 * stays.size {
      for i, stay in stays {
        if stay.lands == step { land(tab, i + 1, stay.sock, part: parts[i]) }
        if stay.leaves == step { tab.finger_up(finger: i + 1) }
      }
    }

    for at in taps_of(stays) {
      if held is some(first) and first != at { time += 3s }
      held = if held is none { at } else { none }
    }

    expect lifted(tab) == held and clock(tab) == words.time(time)
  }
}

test "a drag, a pinch or a touch that's interrupted is no tap, and the next one is" {
  set_time_limit(120s)
  tab = start_on_phone()
  socks = find_pair(tab, ["toe"])
  for (fingers, dragged) in [(1, 0), (1, 1), (2, 0), (2, 1), (2, 2)] {
    used = [socks.0, socks.1][..fingers]
    for i, at in used { land(tab, i + 1, at) }

    for i, at in used[..dragged] {
      // It goes toward the middle of the heap, so as to stay on the screen.
      from = spot_on(tab, at, "toe")
      spot = from - from * (90.0 / from.length())
      tab.finger_move(css(".heap"), spot.x, spot.y, finger: i + 1)
    }

    if dragged == 0 {
      tab.cancel_touch()
    } else {
      for finger in 1..=fingers { tab.finger_up(finger: finger) }
    }

    expect lifted(tab) is none and clock(tab) == "1.0 s"
  }

  land(tab, 1, socks.0)
  tab.finger_up()
  expect lifted(tab) == socks.0
}

test "a finger on the lifted sock is a finger on that sock" {
  set_time_limit(120s)
  tab = start_on_phone()
  for other in [none, some(5), some(7)] {
    tab.tap(css("#sock-5 .toe"))
    expect lifted(tab) == 5
    spot = spot_on(tab, 5, "heel")
    tab.finger_down(css(".lifted"), spot.x, spot.y)
    if other is some(at) { land(tab, 2, at) }
    tab.finger_up()
    if other is not none { tab.finger_up(finger: 2) }
    expect lifted(tab) == (if other == 7 { 7 } else { none }) and clock(tab) == "1.0 s"
  }
}

test "a finger that finds the pair leaves the focus on Next heap" {
  set_time_limit(120s)
  tab = start_on_phone()
  (first, second) = find_pair(tab, [])
  for at in [first, second] { tab.tap(css("#sock-{at} .toe")) }

  expect tab.is_focused("Next heap")
}

test "a finger that's on a sock when the game is paused doesn't spoil a later tap" {
  set_time_limit(120s)
  tab = start_on_phone()
  land(tab, 1, 5)
  tab.press("p")
  tab.finger_up()
  tab.click("Keep looking")
  expect lifted(tab) is none
  tab.tap(css("#sock-5 .toe"))
  expect lifted(tab) == 5
}

test "a thumb that rests on a sock is a tap when it leaves, however long it stays" {
  set_time_limit(120s)
  tab = start_on_phone()
  land(tab, 1, 5)
  wait(3s)
  expect lifted(tab) is none
  tab.finger_up()
  expect lifted(tab) == 5
}
