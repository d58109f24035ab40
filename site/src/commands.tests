import test_tabs { BrowserTab, css, wait }
import ./player { ask_for_hint, clock, find_pair, sock, solve, start_practice, start_wash }

with test_tabs

fn focused_sock(tab: BrowserTab) -> Text? {
  if tab.count(css(".sock:focus")) == 0 { none } else { tab.attribute(css(".sock:focus"), "id") }
}

test "a heap can be solved with the keys alone, and the focus goes on to the next" {
  tab = start_wash()
  (first, second) = find_pair(tab, [])
  tab.press_in(sock(first), "enter")
  tab.press_in(sock(second), "space")
  expect tab.is_focused("Next heap")
  tab.press("enter")
  expect tab.is_visible("Heap 2 of 5 · 15 socks") and focused_sock(tab) is none

  tab.press("right")
  to_the_right = focused_sock(tab)
  tab.press("left")
  expect to_the_right is not none and focused_sock(tab) is not none
  expect focused_sock(tab) != to_the_right
}

test "Escape puts a sock down" {
  tab = start_wash()
  tab.press_in(sock(2), "enter")
  expect tab.count(css(".glow")) == 1
  tab.press("escape")
  tab.press("escape")
  expect tab.count(css(".glow")) == 0
}

test "holding H down takes one hint, and the arrows then skip the faded socks" {
  tab = start_wash()
  wait(1s)
  tab.key_down("h")
  wait(1s)
  tab.key_repeat("h")
  tab.key_up("h")
  expect clock(tab) == "12.0 s"
  for key in ["right", "up", "left", "left", "down", "down", "right"] {
    tab.press(key)
    expect tab.count(css(".faded:focus")) == 0
  }

  expect focused_sock(tab) is not none
}

// Only a real browser presses a button when Space is let go, and asking for a box brings one.
fn start_in_real_browser() -> BrowserTab {
  tab = start_wash()
  _ = tab.bounding_box(css(".heap"))
  wait(1s)
  tab
}

fn hold(tab: BrowserTab, key: Str, repeats: Int) {
  tab.key_down(key)
  wait(1s)
  for _ in 0..repeats { tab.key_repeat(key) }

  tab.key_up(key)
}

test "holding Space on the twin doesn't go on to press Next heap" {
  tab = start_in_real_browser()
  (first, second) = find_pair(tab, [])
  tab.press_in(sock(first), "space")
  tab.focus(sock(second))
  hold(tab, "space", 3)
  expect tab.texts(css(".bubble strong")) == ["There you are!"] and tab.is_focused("Next heap")
  hold(tab, "space", 3)
  expect tab.is_visible("Heap 2 of 5 · 15 socks")
}

// What holding a key leaves on the page, apart from anything that depends on the deal.
fn after_holding(key: Str, control: Str, repeats: Int) -> (List<Text>, Int) {
  tab = start_in_real_browser()
  (first, second) = find_pair(tab, [])
  tab.press_in(sock(first), "enter")
  tab.focus(match control {
    "the held sock" => sock(first)
    "its twin" => sock(second)
    else => control
  })

  hold(tab, key, repeats)
  shown = (
    tab.texts(css("hgroup, .clock, .bubble strong, .step, dialog h2")),
    tab.count(css("[aria-pressed=true]")),
  )

  tab.close()
  shown
}

test "a key that's held down does just what one press of it does, wherever the focus is" {
  set_time_limit(120s)
  (key, control) = each(
    ["enter", "space"].flat_map(key => {
      ["the held sock", "its twin", "Hint (+10 s)", "Sound", "Pause"].map(control => (key, control))
    }) + all.map(command => (command.keys[..], "its twin"))
  )

  expect after_holding(key, control, 3) == after_holding(key, control, 0)
}

test "after a click on Hint, Right and Enter pick up a sock and don't buy another hint" {
  tab = start_in_real_browser()
  tab.click("Hint (+10 s)")
  wait(1s)
  tab.press("right")
  tab.press("enter")
  expect clock(tab) == "12.0 s" and tab.is_enabled("Hint (+10 s)")
  expect tab.count(css(".sock[aria-pressed=true]:not(.faded)")) == 1
}

const arrows: List<Text> = ["left", "right", "up", "down"]

fn is_on_live_sock(tab: BrowserTab) -> Bool { tab.count(css(".sock:not(.faded):focus")) == 1 }

// Takes the focus off the socks, and changes nothing in the heap.
fn leave_socks(tab: BrowserTab, way: Str) {
  match way {
    "Sound" => tab.click("Sound")
    "the puppet's words" => tab.click(css(".bubble span"))
    "the clock" => tab.click(css(".clock"))
    "bare linen" => {
      tab.point_at(css(".sheet"), 15.0, 300.0)
      tab.pointer_down()
      tab.pointer_up()
    }
    else => tab.focus(way)
  }
}

test "wherever the focus is off the socks, an arrow goes where it would in a new heap" {
  set_time_limit(120s)
  tab = start_in_real_browser()
  for _ in 0..each(0..=2) { ask_for_hint(tab) }

  for arrow in arrows {
    // A pause leaves the heap as if it were new, with no sock that has had the focus.
    tab.click("Pause")
    tab.click("Keep looking")
    wait(1s)
    tab.press_in("The heap", arrow)
    expect is_on_live_sock(tab)
    first = focused_sock(tab)
    for way in ["Sound", "Pause", "the puppet's words", "the clock", "bare linen"] {
      leave_socks(tab, way)
      expect focused_sock(tab) is none
      tab.press(arrow)
      expect focused_sock(tab) == first
    }
  }
}

test "an arrow reaches a sock after a second hint has disabled its button" {
  tab = start_in_real_browser()
  for _ in 0..2 { ask_for_hint(tab) }

  expect tab.is_disabled("Hint (+10 s)")
  tab.press(each(arrows))
  expect is_on_live_sock(tab)
}

// Two hints leave so few socks that there's often none in the arrow's direction.
test "an arrow reaches a sock that isn't faded, from the middle or from any sock" {
  set_time_limit(120s)
  tab = start_wash()
  for _ in 0..5 {
    for _ in 0..2 { ask_for_hint(tab) }

    for start in [css(".heap")] + List.filled_by(Size(tab.count(css(".sock"))), at => sock(at)) {
      for arrow in arrows {
        tab.press_in(start, arrow)
        expect is_on_live_sock(tab)
      }
    }

    solve(tab)
    tab.click(css(".step"))
  }
}

test "the arrows move nothing in a pause, or once the pair is found" {
  tab = start_in_real_browser()
  (first, second) = find_pair(tab, [])
  tab.click("Pause")
  for arrow in arrows {
    tab.press(arrow)
    expect tab.is_focused("Keep looking")
  }

  tab.click("Keep looking")
  solve(tab)
  expect tab.is_focused("Next heap")
  for start in ["Next heap", "Sound", "The heap", sock(first), sock(second)] {
    for arrow in arrows {
      tab.press_in(start, arrow)
      expect tab.is_focused(start)
    }
  }
}

test "an arrow that's held down goes on from sock to sock" {
  tab = start_wash()
  for _ in 0..12 { tab.press("left") }

  tab.key_down("right")
  first = focused_sock(tab)
  tab.key_repeat("right")
  tab.key_up("right")
  expect is_on_live_sock(tab) and focused_sock(tab) != first
}

test "an arrow with Alt, Ctrl or Command is left to the browser, but one with Shift isn't" {
  (modifier, arrow) = (each("alt", "ctrl", "meta"), each(arrows))
  tab = start_wash()
  tab.press("{modifier}+{arrow}")
  expect tab.is_focused("The heap")
  tab.press("shift+{arrow}")
  expect is_on_live_sock(tab)
}

test "a key that's held down on Stop practicing, or on Your eye chart, presses nothing else" {
  set_time_limit(60s)
  key = each("enter", "space")
  tab = start_practice("toe")
  _ = tab.bounding_box(css(".heap"))
  tab.click("Pause")
  tab.focus("Stop practicing")
  hold(tab, key, 3)
  expect tab.is_visible("Start the wash")
  tab.focus("Your eye chart")
  hold(tab, key, 3)
  expect tab.is_visible("No blind spot yet")
}
