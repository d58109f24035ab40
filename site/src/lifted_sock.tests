import test_tabs { BrowserTab, css, wait }
import ./geometry { Point }
import ./player {
  ask_for_hint, clock, deal_until, find_pair, lifted, one_toe_skip, pairs_differing_in, parts,
  read_heap, running_skips, sock, solve, speech, start_practice, start_wash, tap, yarns,
}
import ./polygons { do_overlap, is_inside, middle }
import ./shapes { bodies, foot_of, shapes_of, spot_on, view_box }

with test_tabs

// The socks that nothing lies on.
fn uncovered(tab: BrowserTab) -> List<Int> {
  all = bodies(tab)
  var found = List<Int>()
  for at, body in all {
    if not all[at + 1..].any(upper => do_overlap(upper, body)) { found.push(at) }
  }

  found
}

// A sock that's touched only by another's leg, that other, and a spot where it crosses the middle.
data Crossing { lower: Int, upper: Int, spot: Point }

fn crossing(tab: BrowserTab) -> Crossing? {
  all = bodies(tab)
  for lower, body in all {
    if all.count(other => other != body and do_overlap(other, body)) != 1 { continue }
    spot = middle([body[16], body[body.size - 17]])
    upper = all.find_last_where(other => is_inside(spot, other)) else continue
    patches = parts[..3].flat_map(part => shapes_of(tab, upper, part)) + [foot_of(all[upper])]
    if not patches.any(patch => do_overlap(patch, body)) { return Crossing { lower, upper, spot } }
  }

  none
}

fn click_at(tab: BrowserTab, spot: Point) {
  tab.point_at(css(".heap"), spot.x, spot.y)
  tab.pointer_down()
  tab.pointer_up()
  wait(1s)
}

// The shapes and colors of the one sock that this selector matches, from its shadow up.
fn drawing(tab: BrowserTab, selector: Str) -> List<Text?> {
  expect tab.count(css("{selector} .drawing > *")) == 8
  [1, 2, 3, 4, 5, 6, 7, 8].flat_map(layer => {
    ["class", "d", "fill"].map(name => {
      tab.attribute(css("{selector} .drawing > :nth-child({layer})"), name)
    })
  })
}

// Each sock's drawing, from the bottom of the heap up.
fn drawings(tab: BrowserTab) -> List<List<Text?>> {
  List.filled_by(Size(tab.count(css(".sock"))), at => {
    drawing(tab, ".sock:nth-child({at + 1} of .sock)")
  })
}

test "in a real browser, a click lifts a sock that's cut in two, and another puts it back" {
  set_time_limit(120s)
  tab = start_wash()
  Crossing { lower, upper, spot } = deal_until(tab, () => crossing(tab))
  wait(1s)
  (drawn, boxes) = (drawings(tab), tab.bounding_boxes(css(".sock .wool")))
  toe = spot_on(tab, lower, "toe")
  tab.point_at(css(".heap"), toe.x, toe.y)
  expect tab.count(css("#sock-{lower}:hover")) == 1 and lifted(tab) is none

  click_at(tab, toe)
  expect lifted(tab) == lower and tab.texts(css(".bubble strong")) == ["Ooh, is that me?"]
  expect drawings(tab) == drawn and tab.bounding_boxes(css(".sock .wool")) == boxes

  // What's covered in the heap is the sock's own in the hand.
  tab.point_at(css(".lifted"), spot.x, spot.y)
  expect tab.count(css(".lifted .drawing:hover")) == 1

  click_at(tab, toe)
  expect lifted(tab) is none and clock(tab) == "3.0 s"
  expect drawings(tab) == drawn and tab.bounding_boxes(css(".sock .wool")) == boxes
  tab.point_at(css(".heap"), spot.x, spot.y)
  expect tab.attribute(css(".sock:hover"), "id") == "sock-{upper}"
}

test "the arrows lift nothing, Enter or Space lifts a sock and keeps the focus, and Escape puts it back" {
  set_time_limit(120s)
  tab = start_wash()
  lower = deal_until(tab, () => crossing(tab)).lower
  for from in 0..12 {
    for arrow in ["left", "right", "up", "down"] {
      if from != lower and not tab.is_focused(sock(lower)) { tab.press_in(sock(from), arrow) }
    }
  }

  expect tab.is_focused(sock(lower)) and lifted(tab) is none
  tab.press(each("enter", "space"))
  expect tab.is_focused(sock(lower)) and lifted(tab) == lower
  for arrow in ["left", "right"] {
    if tab.is_focused(sock(lower)) { tab.press(arrow) }
  }

  expect tab.count(css(".sock:focus:not(#sock-{lower})")) == 1 and lifted(tab) == lower
  tab.press("escape")
  expect lifted(tab) is none and clock(tab) == "0.0 s"
}

test "a tap on the lifted sock puts it down" {
  tab = start_wash()
  tap(tab, 4)
  tab.click(css(".lifted"))
  expect lifted(tab) is none and tab.count(css(".glow")) == 0 and clock(tab) == "0.0 s"
}

test "a false match puts the lifted sock back, and is ringed in the heap" {
  tab = start_wash()
  (other, held) = deal_until(tab, () => {
    free = uncovered(tab)
    pairs_differing_in(read_heap(tab), ["toe"]).first_where(((_, upper)) => free.has(upper))
  })

  tab.resize(1280, 800)
  tap(tab, held)
  expect lifted(tab) == held
  tap(tab, other)
  expect lifted(tab) is none and clock(tab) == "3.0 s"
  expect running_skips(tab) == one_toe_skip
  wait(1s)
  rings = tab.bounding_boxes(css(".heap .ring"))
  expect rings.size == 2
  for i, at in [held, other] {
    expect rings[i].overlaps(tab.bounding_box(css("#sock-{at} .toe")))
  }
}

test "one of the true pair stays lifted through both hints, until its twin is found" {
  tab = start_wash()
  (twin, held) = deal_until(tab, () => {
    pair = find_pair(tab, [])
    if uncovered(tab).has(pair.1) { some(pair) } else { none }
  })

  before = bodies(tab)
  tap(tab, held)
  for _ in 0..2 {
    ask_for_hint(tab)
    expect lifted(tab) == held
  }

  expect speech(tab) == "My cuff is {read_heap(tab)[held][0]}!"
  tap(tab, twin)
  expect lifted(tab) is none and bodies(tab) == before
  expect [held, twin].all(at => tab.count(css("#sock-{at} .eye")) == 2)
  tab.click("Next heap")
  expect lifted(tab) is none
}

test "a hint that rules out the lifted sock puts it back" {
  tab = start_wash()
  heap = read_heap(tab)
  pattern = heap[find_pair(tab, []).0][3]
  held = uncovered(tab).first_where(at => heap[at][3] != pattern) else panic("no such sock")
  tap(tab, held)
  expect lifted(tab) == held
  ask_for_hint(tab)
  expect lifted(tab) is none and tab.count(css("#sock-{held}.faded")) == 1
}

test "on a phone, a pause in a practice hides the lifted sock, and starting over drops it" {
  tab = start_practice("heel")
  tab.resize(390, 844)
  tap(tab, 11)
  expect lifted(tab) == 11
  tab.click("Pause")
  expect tab.count(css(".drawing")) == 0
  tab.click("Keep looking")
  expect lifted(tab) == 11
  tab.click("Pause")
  tab.click("Start over")
  expect lifted(tab) is none and tab.is_visible("Heel practice")
}

test "every sock is lifted in its own yarns, pattern and pose, and leaves the heap as it was" {
  set_time_limit(120s)
  tab = start_wash()
  for _ in 0..5 {
    before = drawings(tab)
    for at, words in read_heap(tab) {
      tap(tab, at)
      expect drawing(tab, ".lifted") == before[at] and yarns(tab, ".lifted") == words[..3]
      expect tab.name_of(css(".lifted")) == "In your hand: {tab.name_of(sock(at))}"

      // Its frame cuts off neither the sock nor its halo.
      frame = view_box(tab, ".lifted")
      expect shapes_of(tab, at, "wool")[0].all(point => {
        8.0 <= point.x - frame.x <= frame.width - 8.0
          and 8.0 <= point.y - frame.y <= frame.height - 8.0
      })

      tap(tab, at)
    }

    expect drawings(tab) == before and clock(tab) == "0.0 s"
    solve(tab)
    tab.click(css(".step"))
  }
}
