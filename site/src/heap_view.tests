// These read the shapes that the page draws, and not what the rules say of them.
import colors
import palette
import test_tabs { BrowserTab, css, wait }
import ./geometry { Point }
import ./player { fall_for, find_pair, parts, read_heap, sock, solve, start_wash, yarns }
import ./polygons { distance_to_outline, do_overlap, is_inside, is_on, middle, signed_area }
import ./shapes { bodies, foot_of, shapes_of, spot_on, view_box }

with test_tabs

fn fill(tab: BrowserTab, at: Int, part: Str) -> colors.Color {
  colors.parse(tab.attribute(css("#sock-{at} .{part}"), "fill") else "") else panic("no fill")
}

// How many shapes each pattern has on a sock, and how many corners each of those has.
const pattern_shapes: List<(Text, Int, Int)> = [
  ("stripes", 7, 4), ("zigzags", 7, 10), ("checks", 28, 4), ("dots", 14, 16),
  ("diamonds", 14, 4), ("hearts", 14, 12), ("crosses", 14, 12), ("stars", 14, 10),
]

test "every sock is drawn in the yarns and the pattern that its label names" {
  set_time_limit(60s)
  tab = start_wash()
  for _ in 0..5 {
    for at, words in read_heap(tab) {
      shapes = shapes_of(tab, at, "pattern")
      expect yarns(tab, "#sock-{at}") == words[..3]
      expect pattern_shapes.has((words[3], shapes.size, shapes[0].size))
    }

    solve(tab)
    tab.click(css(".step"))
  }
}

test "every sock's features are painted over its wool, in colors that show against it" {
  set_time_limit(60s)
  tab = start_wash()
  for _ in 0..5 {
    socks = tab.count(css(".sock"))
    order =
      ".shadow:first-child + .wool + .pattern + .cuff + .ribs + .heel + .toe + .edge:last-child"
    expect tab.count(css(".sock {order}[fill=none]")) == socks
    for at in 0..socks {
      wool = fill(tab, at, "wool")
      expect parts.all(part => tab.is_visible(css("#sock-{at} .{part}")))
      expect palette.contrast(fill(tab, at, "pattern"), wool) >= 2.7

      // These have a line of ink around them too.
      expect parts[..3].all(part => palette.contrast(fill(tab, at, part), wool) >= 1.5)
    }

    solve(tab)
    tab.click(css(".step"))
  }
}

test "every feature is drawn on its own sock, and the foot shows the pattern" {
  set_time_limit(60s)
  tab = start_wash()
  for _ in 0..5 {
    for at in 0..tab.count(css(".sock")) {
      wool = shapes_of(tab, at, "wool")[0]
      for part in parts {
        shapes = shapes_of(tab, at, part)
        expect shapes.all(shape => shape.all(corner => is_on(corner, wool)))
        share = shapes.sum(shape => signed_area(shape).abs()) / signed_area(wool).abs()
        expect if part == "pattern" { 0.1 < share < 0.5 } else { 0.05 < share < 0.15 }
      }

      foot = foot_of(wool)
      expect shapes_of(tab, at, "pattern").any(shape => is_inside(middle(shape), foot))
      patches = parts[..3].flat_map(part => shapes_of(tab, at, part)) + [foot]
      for i, patch in patches {
        expect not patches[..i].any(other => do_overlap(patch, other))
      }
    }

    solve(tab)
    tab.click(css(".step"))
  }
}

test "no sock is drawn over a cuff, a heel, a toe or a foot's pattern, or outside the picture" {
  set_time_limit(60s)
  tab = start_wash()
  for _ in 0..5 {
    frame = view_box(tab, ".heap")
    var below = List<List<Point>>()
    for layer in 1..=tab.count(css(".sock")) {
      expect tab.attribute(css(".sock:nth-child({layer})"), "id") == "sock-{layer - 1}"
      body = shapes_of(tab, layer - 1, "wool")[0]
      expect body.all(point => {
        0.0 < point.x - frame.x < frame.width and 0.0 < point.y - frame.y < frame.height
      })

      expect not below.any(feature => do_overlap(body, feature))
      for part in ["cuff", "heel", "toe"] { below.extend(shapes_of(tab, layer - 1, part)) }
      below.push(foot_of(body))
    }

    solve(tab)
    tab.click(css(".step"))
  }
}

test "socks are drawn bent, and about half of them flipped" {
  set_time_limit(60s)
  tab = start_wash()
  var flipped = 0, bent = 0
  for _ in 0..5 {
    for at in 0..tab.count(css(".sock")) {
      if signed_area(shapes_of(tab, at, "wool")[0]) > 0.0 { flipped += 1 }

      // On a straight sock, the cuff and the toe are over 200 apart.
      reach = spot_on(tab, at, "cuff") - spot_on(tab, at, "toe")
      if reach.length() < 195.0 { bent += 1 }
    }

    solve(tab)
    tab.click(css(".step"))
  }

  // A wash has 90 socks.
  expect 30 <= flipped <= 60 and bent >= 45
}

test "in a real browser, the rings of a false match are around the parts that differ" {
  tab = start_wash()
  (first, second) = find_pair(tab, ["heel"])
  fall_for(tab, ["heel"])
  wait(1s)
  for i, ring in tab.bounding_boxes(css(".ring")) {
    heel = tab.bounding_box(css("#sock-{[first, second][i]} .heel"))
    expect ring.x < heel.x and heel.x + heel.width < ring.x + ring.width
    expect ring.y < heel.y and heel.y + heel.height < ring.y + ring.height
  }

  expect tab.count(css(".ring")) == 2
}

// If the focus ring counted as part of its sock, a pointer on it would bring the thinner ring of a
// hover, and so be off the sock again, for ever. The test would fail as never becoming idle.
test "in a real browser, a pointer that rests on a sock's focus ring doesn't make it flicker" {
  tab = start_wash()
  wait(1s)
  tab.press_in(sock(11), "shift")
  expect tab.bounding_boxes(css("#sock-11:focus-visible")).size == 1

  // The ring reaches 3 beyond the outline, and a hover's reaches 2.
  outline = shapes_of(tab, 11, "wool")[0]
  (one_side, other_side) = (outline[1], outline[outline.size - 2])
  outward = (one_side - other_side) * (2.5 / (one_side - other_side).length())
  for point in [one_side + outward, other_side - outward] {
    tab.point_at(css(".heap"), point.x, point.y)
    wait(100ms)
    expect tab.count(css("#sock-11:hover")) == 0
  }
}

// Points just outside each sock's outline, with the sock that shows there, if one does. They keep
// clear of every line of ink, where either answer would be fair.
fn points_beside_socks(tab: BrowserTab) -> List<(Point, Int)> {
  all = bodies(tab)
  var points = List<(Point, Int)>()
  for body in all {
    for corner in 0..body.size by 3 {
      for step in [Point { y: 3.0 }, Point { x: 3.0 }, Point { y: -3.0 }, Point { x: -3.0 }] {
        point = body[corner] + step
        if all.any(other => distance_to_outline(point, other) < 2.0) { continue }
        if is_inside(point, body) { continue }
        if all.find_last_where(other => is_inside(point, other)) is some(top) {
          points.push((point, top))
        }
      }
    }
  }

  points
}

test "in a real browser, a click on a sock that's in another's shadow picks up that sock" {
  tab = start_wash()
  wait(1s)
  all = bodies(tab)
  shadow_offset = Point { x: 1.5, y: 4.0 }
  (point, shaded) = points_beside_socks(tab).first_where(((point, at)) => {
    all[at + 1..].any(upper => is_inside(point - shadow_offset, upper))
  }) else panic("no sock is in a shadow")

  tab.point_at(css(".heap"), point.x, point.y)
  tab.pointer_down()
  tab.pointer_up()
  expect tab.attribute(css(".sock[aria-pressed=true]"), "id") == "sock-{shaded}"
}

test "in a real browser, the pointer is on the sock that shows there, whatever else is drawn" {
  set_time_limit(120s)
  tab = start_wash()
  fall_for(tab, parts)
  wait(1s)

  // The top sock has the focus ring, and the false match has its rings and its thicker ink.
  tab.press_in(sock(11), "shift")
  var points = points_beside_socks(tab)
  expect points.size >= 40
  for at in 0..12 {
    for part in parts[..3] { points.push((spot_on(tab, at, part), at)) }
  }

  for (point, at) in points {
    tab.point_at(css(".heap"), point.x, point.y)
    expect tab.attribute(css(".sock:hover"), "id") == "sock-{at}"
  }
}
