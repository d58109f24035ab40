// These read the shapes that the page draws, and not what the rules say of them.
import test_tabs { BrowserTab, css, wait }
import ./player { fall_for, find_pair, read_heap, sock, solve, start_wash, yarns }
import ./polygons { do_overlap }

with test_tabs

fn polygons(tab: BrowserTab, at: Int, part: Str) -> List<List<Point>> {
  path = tab.attribute(css("#sock-{at} .{part}"), "d") else panic("a part isn't drawn")
  path.replace("Z", "").split('M').list()[1..].map(polygon => {
    polygon.split('L').list().map(corner => {
      [x, y] = corner.words().list().filter_map(word => word.to_float()) else panic("a bad corner")
      Point { x, y }
    })
  })
}

// How many shapes each pattern has on a sock, and how many corners each of those has.
const pattern_shapes: List<(Text, Int, Int)> = [
  ("stripes", 7, 4), ("zigzags", 7, 10), ("checks", 28, 4), ("dots", 14, 16),
  ("diamonds", 14, 4), ("hearts", 14, 12), ("crosses", 14, 12), ("stars", 14, 10),
]

test "every sock is drawn in the yarns and the pattern that its label names" {
  set_time_limit(60s)
  tab = start_wash()
  for _ in 0..5 {
    for at, words in read_heap(tab) {
      shapes = polygons(tab, at, "pattern")
      expect yarns(tab, "#sock-{at}") == words[..3]
      expect pattern_shapes.has((words[3], shapes.size, shapes[0].size))
    }

    solve(tab)
    tab.click(css(".step"))
  }
}

test "no sock is drawn over a cuff, a heel or a toe, or outside the picture" {
  set_time_limit(60s)
  tab = start_wash()
  for _ in 0..5 {
    box = (tab.attribute(css(".heap"), "viewBox") else "").words().list()
    [left, top, width, height] = box.filter_map(word => word.to_float()) else panic("a bad viewBox")
    var below = List<List<Point>>()
    for layer in 1..=tab.count(css(".sock")) {
      expect tab.attribute(css(".sock:nth-child({layer})"), "id") == "sock-{layer - 1}"
      body = polygons(tab, layer - 1, "wool")[0]
      expect body.all(point => left < point.x < left + width and top < point.y < top + height)
      expect not below.any(feature => do_overlap(body, feature))
      for part in ["cuff", "heel", "toe"] { below.extend(polygons(tab, layer - 1, part)) }
    }

    solve(tab)
    tab.click(css(".step"))
  }
}

test "in a real browser, the rings of a false match are around the parts that differ" {
  tab = start_wash()
  (first, second) = find_pair(tab, ["heel"])
  fall_for(tab, ["heel"])
  wait(1s)
  for i, ring in tab.bounding_boxes(css(".ring")) {
    heel = tab.bounding_box(css("#sock-{[first, second][i]} .heel"))
    expect ring.x < heel.x and heel.x + heel.width < ring.x + ring.width
    expect ring.y < heel.y and heel.y + heel.height < ring.y + ring.height
  }

  expect tab.count(css(".ring")) == 2
}

// If the focus ring counted as part of its sock, a pointer on it would bring the thinner ring of a
// hover, and so be off the sock again, for ever. The test would fail as never becoming idle.
test "in a real browser, a pointer that rests on a sock's focus ring doesn't make it flicker" {
  tab = start_wash()
  wait(1s)
  tab.press_in(sock(11), "shift")
  expect tab.bounding_boxes(css("#sock-11:focus-visible")).size == 1

  // The ring reaches 3 beyond the outline, and a hover's reaches 2.
  outline = polygons(tab, 11, "wool")[0]
  (one_side, other_side) = (outline[1], outline[outline.size - 2])
  outward = (one_side - other_side) * (2.5 / (one_side - other_side).length())
  var hovers = 0
  for point in [one_side + outward, other_side - outward] {
    tab.point_at(css(".heap"), point.x, point.y)
    wait(100ms)
    hovers += tab.count(css("#sock-11:hover"))
  }

  // The sock's shadow is part of it, and may lie under one of the two points.
  expect hovers <= 1
}
