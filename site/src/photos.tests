// Takes pictures of heaps, and says what color some of their pixels should be. A test can't read a
// picture, so test/pixels.mjs calls this and does that part.
import json { Json }
import test_tabs { BrowserTab, css, wait }
import ./geometry { Point, whole }
import ./loads { Load, Yarn }
import ./player { open_game, parts, read_heap, sock, solve }
import ./polygons { distance_to_outline, is_inside, middle }
import ./shapes { foot_of, shapes_of, view_box }

data Pixel { x: Int, y: Int, color: Text }
Pixel is Json

// One feature of one sock.
data Patch { sock: Int, part: Text, pixels: List<Pixel> }
Patch is Json

// `patches` are the heap's, and `lifted` are those of the sock in the hand.
data Photo { name: Text, patches: List<Patch>, lifted: List<Patch> }
Photo is Json

table Device | width: Int | height: Int | pixel_ratio: F64 | heaps: Int {
  desktop    | 1280       | 800         | 2.0              | 5
  phone      | 390        | 720         | 3.0              | 1
  zoomed     | 320        | 200         | 5.0              | 1
}

// The edge's ink and other socks' shadows reach less far than this into a feature.
const border = 5.5

// This keeps a pixel off a line that's blurred, such as a rib or the side of a stripe.
const clearance = 1.8

// Spots all over the inside of a patch of a sock, clear of these lines.
fn spots_in(patch: [Point], lines: [List<Point>]) -> List<Point> {
  center = middle(patch)
  near = lines.filter(line => line.any(corner => (corner - center).length() < 60.0))
  var spots = List<Point>()
  for x in -24..=24 by 2 {
    for y in -24..=24 by 2 {
      spot = center + Point { x: F64(x), y: F64(y) }
      if not is_inside(spot, patch) or distance_to_outline(spot, patch) < border { continue }
      if near.all(line => distance_to_outline(spot, line) >= clearance) { spots.push(spot) }
    }
  }

  spots
}

// The colors that make up a feature, each with the spots where it should show.
fn paint_of(
  tab: BrowserTab,
  at: Int,
  part: Str,
  word: Str,
  load: Load,
) -> List<(Text, List<Point>)> {
  if Yarn.from_name(word) is some(yarn) {
    return [("{yarn.color}", spots_in(shapes_of(tab, at, part)[0], shapes_of(tab, at, "ribs")))]
  }

  motifs = shapes_of(tab, at, part)
  spots = spots_in(foot_of(shapes_of(tab, at, "wool")[0]), motifs)
  dyed = spots.filter(spot => motifs.any(motif => is_inside(spot, motif)))
  [("{load.dye}", dyed), ("{load.wool}", spots.filter(spot => not dyed.has(spot)))]
}

// Where an <svg>'s origin is in a picture, and how many pixels there are to one of its units.
fn framing(tab: BrowserTab, device: Device, svg: Str) -> (Point, F64) {
  (frame, box) = (view_box(tab, svg), tab.bounding_box(css(svg)))
  scale = min(box.width / frame.width, box.height / frame.height)

  // Chromium paints an <svg> from the nearest whole pixel, which matters in a small one.
  center = Point { x: box.x.round() + box.width / 2.0, y: box.y.round() + box.height / 2.0 }
  origin =
    center - Point { x: frame.x + frame.width / 2.0, y: frame.y + frame.height / 2.0 } * scale
  (origin * device.pixel_ratio, scale * device.pixel_ratio)
}

// The features of these socks, as this <svg> should show them.
fn patches_in(tab: BrowserTab, device: Device, load: Load, svg: Str, socks: [Int]) -> List<Patch> {
  (origin, scale) = framing(tab, device, svg)
  heap = read_heap(tab)
  var patches = List<Patch>()
  for at in socks {
    for i, part in parts {
      var pixels = List<Pixel>()
      for (color, spots) in paint_of(tab, at, part, heap[at][i], load) {
        if spots.is_empty() { panic("sock {at} has no {color} to look for in its {part}") }
        for spot in spots {
          place = origin + spot * scale
          pixels.push(Pixel { x: whole(place.x.floor()), y: whole(place.y.floor()), color })
        }
      }

      patches.push(Patch { sock: at, part, pixels })
    }
  }

  patches
}

fn photograph(tab: BrowserTab, device: Device, load: Load) -> Photo {
  name = "pixels-{device.name}-{load.name}"
  tab.screenshot(name)
  socks = List.filled_by(Size(tab.count(css(".sock"))), at => Int(at))
  Photo {
    name,
    patches: patches_in(tab, device, load, ".heap", socks),
    lifted: patches_in(tab, device, load, ".lifted", [0]),
  }
}

// Returns a list of Photos, as JSON. In each, the bottom sock is held and has the focus.
pub fn photograph_heaps(device: Device) -> Text {
  tab = open_game(has_touch_screen: device == :phone)
  tab.set_dark_mode(device == :phone)
  tab.resize(device.width, device.height, pixel_ratio: device.pixel_ratio)
  tab.click("Start the wash")
  var photos = List<Photo>()
  for load in Load.all[..device.heaps] {
    tab.press_in(sock(0), "enter")
    wait(1s)
    photos.push(photograph(tab, device, load))
    tab.press("escape")
    solve(tab)
    tab.click(css(".step"))
  }

  json.encode(photos)
}
