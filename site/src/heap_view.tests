// These read the shapes that the page draws, and not what the rules say of them.
import test_tabs { BrowserTab, css, wait }
import ./player { fall_for, find_pair, read_heap, solve, start_wash, yarns }
import ./polygons { do_overlap }

with test_tabs

fn polygons(tab: BrowserTab, at: Int, part: Str) -> List<List<Point>> {
  path = tab.attribute(css("#sock-{at} .{part}"), "d") else panic("a part isn't drawn")
  path.replace("Z", "").split('M').list()[1..].map(polygon => {
    polygon.split('L').list().map(corner => {
      [x, y] = corner.words().list().filter_map(word => word.to_float()) else panic("a bad corner")
      Point { x, y }
    })
  })
}

// How many shapes each pattern has on a sock, and how many corners each of those has.
const pattern_shapes: List<(Text, Int, Int)> = [
  ("stripes", 7, 4), ("zigzags", 7, 10), ("checks", 28, 4), ("dots", 14, 16),
  ("diamonds", 14, 4), ("hearts", 14, 12), ("crosses", 14, 12), ("stars", 14, 10),
]

test "every sock is drawn in the yarns and the pattern that its label names" {
  set_time_limit(60s)
  tab = start_wash()
  for _ in 0..5 {
    for at, words in read_heap(tab) {
      shapes = polygons(tab, at, "pattern")
      expect yarns(tab, "#sock-{at}") == words[..3]
      expect pattern_shapes.has((words[3], shapes.size, shapes[0].size))
    }

    solve(tab)
    tab.click(css(".step"))
  }
}

test "no sock is drawn over a cuff, a heel or a toe, or outside the picture" {
  set_time_limit(60s)
  tab = start_wash()
  for _ in 0..5 {
    box = (tab.attribute(css(".heap"), "viewBox") else "").words().list()
    [left, top, width, height] = box.filter_map(word => word.to_float()) else panic("a bad viewBox")
    var below = List<List<Point>>()
    for layer in 1..=tab.count(css(".sock")) {
      expect tab.attribute(css(".sock:nth-child({layer})"), "id") == "sock-{layer - 1}"
      body = polygons(tab, layer - 1, "wool")[0]
      expect body.all(point => left < point.x < left + width and top < point.y < top + height)
      expect not below.any(feature => do_overlap(body, feature))
      for part in ["cuff", "heel", "toe"] { below.extend(polygons(tab, layer - 1, part)) }
    }

    solve(tab)
    tab.click(css(".step"))
  }
}

test "in a real browser, the rings of a false match are around the parts that differ" {
  tab = start_wash()
  (first, second) = find_pair(tab, ["heel"])
  fall_for(tab, ["heel"])
  wait(1s)
  for i, ring in tab.bounding_boxes(css(".ring")) {
    heel = tab.bounding_box(css("#sock-{[first, second][i]} .heel"))
    expect ring.x < heel.x and heel.x + heel.width < ring.x + ring.width
    expect ring.y < heel.y and heel.y + heel.height < ring.y + ring.height
  }

  expect tab.count(css(".ring")) == 2
}
