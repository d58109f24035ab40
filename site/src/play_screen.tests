import test_tabs { BoundingBox, BrowserTab, css, wait }
import ./layout { holds, window_of }
import ./player {
  ask_for_hint, fall_for, find_pair, open_game, parts, running_skips, solve, start_practice,
  start_wash, tap,
}

with test_tabs

test "a finger can play, everything fits the window, and the heap stays put" {
  set_time_limit(120s)
  (width, height) = each((320, 568), (390, 720), (740, 340), (1100, 680))
  tab = open_game(window: (width, height), has_touch_screen: true)
  expect not tab.overflows_horizontally(css("html"))
  tab.click("Start the wash")
  heap = tab.bounding_box(css(".heap"))

  // This earns the puppet's longest speech.
  fall_for(tab, parts)
  wait(1s)
  (first, second) = find_pair(tab, [])
  tab.tap(css("#sock-{first} .toe"))
  expect tab.is_visible(css(".lifted")) and tab.bounding_box(css(".heap")) == heap
  tab.tap(css("#sock-{second} .toe"))
  expect tab.is_visible("Next heap") and tab.bounding_box(css(".heap")) == heap

  window = window_of(width, height)
  boxes = tab.bounding_boxes(css("hgroup, .clock, .icon, .basket, .so-far, .bubble, .step"))
  for i, box in boxes {
    expect holds(window, box) and not boxes[..i].any(other => other.overlaps(box))
  }

  bubble = tab.bounding_box(css(".bubble"))
  expect tab.bounding_boxes(css(".bubble strong, .bubble span")).all(words => holds(bubble, words))
}

test "zoomed far in, the heap has half of the window each way, and can be cleared" {
  (width, height, least_width, least_height) =
    each((320, 200, 160.0, 100.0), (427, 267, 214.0, 134.0))
  tab = start_wash()
  tab.resize(width, height)
  wait(1s)
  heap = tab.bounding_box(css(".heap"))
  expect heap.width >= least_width and heap.height >= least_height
  for control in [css(".clock"), "Sound", "Pause", "Hint (+10 s)"] {
    expect holds(window_of(width, height), tab.bounding_box(control))
  }

  (first, second) = find_pair(tab, [])
  tab.click(css("#sock-{first} .toe"))
  tab.click(css("#sock-{second} .toe"))
  expect holds(window_of(width, height), tab.bounding_box("Next heap"))
  tab.click("Next heap")
  expect tab.count(css(".sock")) == 15
}

// The least that's promised, and a spread that has both sides of each size at which the layout
// changes.
const widths: List<Int> = [320, 360, 427, 480, 544, 545, 608, 609, 768, 1055, 1056, 2560]
const heights: List<Int> = [200, 240, 267, 320, 321, 400, 448, 449, 544, 545, 608, 671, 672, 1440]

fn faults_in_layout(tab: BrowserTab, window: BoundingBox) -> List<Text> {
  var faults = List<Text>()
  heap = tab.bounding_box(css(".heap"))
  if heap.width < window.width / 2.0 or heap.height < window.height / 2.0 {
    faults.push("the heap is small")
  }

  boxes = tab.bounding_boxes(css("hgroup, .line, .clock, .icon, .heap, .so-far, .bubble, .step"))
  for i, box in boxes {
    if not holds(window, box) { faults.push("part {i} is outside") }
    if boxes[..i].any(other => other.overlaps(box)) { faults.push("part {i} overlaps") }
  }

  // The puppet leans out of its frame. What's clipped is left out, since its box is larger.
  drawn = tab.bounding_boxes(css(".bubble, .puppet, .puppet .body > path, .puppet .jaw"))
  if drawn.any(box => box.overlaps(heap)) { faults.push("the heap is covered") }
  if tab.overflows_horizontally(css("html, .clock, .step, .practice")) {
    faults.push("something spills")
  }

  faults
}

test "in any window, the heap has half of each side, and the controls are in sight and clear of it" {
  set_time_limit(5m)
  (is_practice, is_over) = each((false, false), (false, true), (true, false))
  tab = if is_practice { start_practice("pattern") } else { start_wash() }
  if is_over {
    // The last find has the widest button.
    for _ in 0..4 {
      solve(tab)
      tab.click("Next heap")
    }

    solve(tab)
  } else {
    // Twenty false matches put minutes on the clock.
    for _ in 0..20 { fall_for(tab, parts) }
  }

  wait(3s)
  var faults = List<Text>()
  for width in widths {
    for height in heights {
      tab.resize(width, height)
      for fault in faults_in_layout(tab, window_of(width, height)) {
        faults.push("{width} by {height}: {fault}")
      }
    }
  }

  expect faults == []
}

// At 50 pixels each way, a lifted sock is about as large as the heap's are at 320 by 200.
fn faults_in_lift(tab: BrowserTab, window: BoundingBox) -> List<Text> {
  var faults = List<Text>()
  (bubble, lifted) = (tab.bounding_box(css(".bubble")), tab.bounding_box(css(".lifted")))
  if min(lifted.width, lifted.height) < 50.0 { faults.push("the sock is small") }
  if not holds(window, bubble) or not holds(bubble, lifted) { faults.push("the sock is outside") }
  if lifted.overlaps(tab.bounding_box(css(".bubble p"))) { faults.push("the sock is on the words") }
  if not holds(bubble, tab.bounding_box(css(".bubble strong"))) { faults.push("the cry is cut") }
  if tab.overflows_horizontally(css("html, .bubble p")) { faults.push("something spills") }

  // Only in the smallest windows does the title make way.
  is_smallest = window.height < window.width <= 544.0 and window.height <= 448.0
  others =
    ".line, .clock, .icon, .basket, .so-far, .step{if is_smallest { "" } else { ", hgroup" }}"
  if tab.bounding_boxes(css(others)).any(box => box.overlaps(bubble)) {
    faults.push("the bubble covers something")
  }

  faults
}

test "in any window, a lifted sock is in sight and clear of the heap, and moves nothing" {
  set_time_limit(5m)
  is_practice = each(false, true)
  tab = if is_practice { start_practice("pattern") } else { start_wash() }
  for _ in 0..20 { fall_for(tab, parts) }

  held = find_pair(tab, []).0
  tap(tab, held)

  // A hint has the puppet's longest word.
  if is_practice { ask_for_hint(tab) }
  wait(1s)
  var faults = List<Text>()
  var layouts = List<List<BoundingBox>>()
  fixed = css(".sock .wool, .clock, .icon, .portrait, .step")
  for width in widths {
    for height in heights {
      tab.resize(width, height)
      layouts.push(tab.bounding_boxes(fixed))
      for fault in faults_in_lift(tab, window_of(width, height)) {
        faults.push("{width} by {height}: {fault}")
      }
    }
  }

  tap(tab, held)
  for i, width in widths {
    for j, height in heights {
      tab.resize(width, height)
      if tab.bounding_boxes(fixed) != layouts[i * heights.size + j] {
        faults.push("{width} by {height}: something moved")
      }
    }
  }

  expect faults == []
}

test "in any window, the puppet's longest speech can be read to its end, and the heap stays put" {
  set_time_limit(5m)
  (width, height) = each((320, 200), (320, 320), (320, 449), (427, 267), (609, 321), (1280, 200))
  tab = start_wash()
  tab.resize(width, height)
  heap = tab.bounding_box(css(".heap"))
  fall_for(tab, parts)
  solve(tab)
  wait(3s)
  expect tab.bounding_box(css(".heap")) == heap
  bubble = tab.bounding_box(css(".bubble"))
  expect holds(window_of(width, height), bubble)
  expect holds(bubble, tab.bounding_box(css(".bubble strong")))
  expect not tab.overflows_horizontally(css(".bubble p"))
  tab.scroll_by(css(".bubble p"), 0.0, 1000.0)
  wait(1s)
  words = tab.bounding_box(css(".bubble span"))
  expect words.y + words.height <= bubble.y + bubble.height

  // What it says next is shown from its start.
  tab.click("Next heap")
  expect tab.bounding_box(css(".bubble strong")).y >= tab.bounding_box(css(".bubble")).y
}

test "in a small window, a pause shows all of its buttons" {
  set_time_limit(120s)
  (width, height) = each((320, 200), (320, 320), (427, 267), (640, 200))
  tab = if each(false, true) { start_practice("toe") } else { start_wash() }
  tab.resize(width, height)
  tab.click("Pause")
  wait(1s)
  dialog = tab.bounding_box(css("dialog"))
  expect holds(window_of(width, height), dialog)
  expect tab.bounding_boxes(css("dialog button")).all(button => holds(dialog, button))
}

test "the running skips, the clothesline and the puppet each show from an exact size up" {
  set_time_limit(60s)
  tab = start_wash()
  for (part, width, height, is_shown) in [
    (".so-far", 1056, 672, true), (".so-far", 1055, 672, false), (".so-far", 1056, 671, false),
    (".clothesline", 545, 500, true), (".clothesline", 544, 500, false),
    (".puppet", 640, 321, true), (".puppet", 640, 320, false),
    (".puppet", 400, 449, true), (".puppet", 400, 448, false),
  ] {
    tab.resize(width, height)
    expect tab.is_visible(css(part)) == is_shown
  }
}

test "a wide window keeps count of the skips of the whole wash" {
  tab = start_wash()
  tab.resize(1280, 800)
  fall_for(tab, ["toe"])
  solve(tab)
  tab.click("Next heap")
  fall_for(tab, ["heel", "toe"])
  expect running_skips(tab)
    == ["toes: 2 skips", "heels: 1 skip", "cuffs: 0 skips", "patterns: 0 skips"]
}

test "random clicks, keys and reloads break nothing" {
  set_time_limit(120s)
  start_wash().run_random_steps(60)
}
