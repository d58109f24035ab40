import test_tabs { BoundingBox, css, open_blank_tab, wait }
import ./player { fall_for, find_pair, parts, solve, start_wash }

with test_tabs

fn holds(outer: BoundingBox, inner: BoundingBox) -> Bool {
  outer.x <= inner.x
    and inner.x + inner.width <= outer.x + outer.width
    and outer.y <= inner.y
    and inner.y + inner.height <= outer.y + outer.height
}

fn window_of(width: Int, height: Int) -> BoundingBox {
  BoundingBox { x: 0.0, y: 0.0, width: F64(width), height: F64(height) }
}

test "a finger can play, everything fits the window, and the heap stays put" {
  set_time_limit(120s)
  (width, height) = each((320, 568), (390, 720), (740, 340), (1100, 680))
  tab = open_blank_tab()
  tab.add_touch_screen()
  tab.resize(width, height)
  tab.visit("/")
  expect not tab.overflows_horizontally(css("html"))
  tab.click("Start the wash")
  heap = tab.bounding_box(css(".heap"))

  // This earns the puppet's longest speech.
  fall_for(tab, parts)
  wait(1s)
  (first, second) = find_pair(tab, [])
  tab.tap(css("#sock-{first} .toe"))
  tab.tap(css("#sock-{second} .toe"))
  expect tab.is_visible("Next heap") and tab.bounding_box(css(".heap")) == heap

  window = window_of(width, height)
  boxes = tab.bounding_boxes(css("hgroup, .clock, .icon, .basket, .so-far, .bubble, .step"))
  for i, box in boxes {
    expect holds(window, box) and not boxes[..i].any(other => other.overlaps(box))
  }

  bubble = tab.bounding_box(css(".bubble"))
  expect tab.bounding_boxes(css(".bubble > *")).all(words => holds(bubble, words))
}

test "zoomed far in, the heap has half of the window each way, and can be cleared" {
  (width, height, least_width, least_height) =
    each((320, 200, 160.0, 100.0), (427, 267, 214.0, 134.0))
  tab = start_wash()
  tab.resize(width, height)
  wait(1s)
  heap = tab.bounding_box(css(".heap"))
  expect heap.width >= least_width and heap.height >= least_height
  for control in [css(".clock"), "Sound", "Pause", "Hint (+10 s)"] {
    expect holds(window_of(width, height), tab.bounding_box(control))
  }

  (first, second) = find_pair(tab, [])
  tab.click(css("#sock-{first} .toe"))
  tab.click(css("#sock-{second} .toe"))
  expect holds(window_of(width, height), tab.bounding_box("Next heap"))
  tab.click("Next heap")
  expect tab.count(css(".sock")) == 15
}

test "a wide window keeps count of the skips of the whole wash" {
  tab = start_wash()
  tab.resize(1280, 800)
  fall_for(tab, ["toe"])
  solve(tab)
  tab.click("Next heap")
  fall_for(tab, ["heel", "toe"])
  expect tab.texts(css(".so-far strong")) == ["toes", "heels", "cuffs", "patterns"]
  expect tab.texts(css(".so-far .count")) == ["2 skips", "1 skip", "0 skips", "0 skips"]
}

test "random clicks, keys and reloads break nothing" {
  set_time_limit(120s)
  start_wash().run_random_steps(60)
}
