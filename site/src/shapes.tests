// Reads back the shapes that the page draws, in the units of their <svg>.
import test_tabs { BoundingBox, BrowserTab, css }
import ./geometry { Point }
import ./outlines
import ./polygons { middle }
import ./pose { ankle_end, toe_start }

// The shapes that are really drawn for a part of a sock, such as "wool" or "pattern".
pub fn shapes_of(tab: BrowserTab, at: Int, part: Str) -> List<List<Point>> {
  path = tab.attribute(css("#sock-{at} .{part}"), "d") else panic("a part isn't drawn")
  path.replace("Z", "").split('M').list()[1..].map(polygon => {
    polygon.split('L').list().map(corner => {
      [x, y] = corner.words().list().filter_map(word => word.to_float()) else panic("a bad corner")
      Point { x, y }
    })
  })
}

// The outline of each sock, from the bottom of the heap up.
pub fn bodies(tab: BrowserTab) -> List<List<Point>> {
  List.filled_by(Size(tab.count(css(".sock"))), at => shapes_of(tab, at, "wool")[0])
}

// The stretch of a drawn sock that lies between its heel and its toe, where its pattern is read.
pub fn foot_of(wool: [Point]) -> List<Point> {
  var foot = List<Point>()
  for corner, spot in outlines.whole_sock() {
    if ankle_end + 2.0 <= spot.along <= toe_start - 2.0 { foot.push(wool[corner]) }
  }

  foot
}

// The middle of a cuff, a heel or a toe, on which nothing ever lies.
pub fn spot_on(tab: BrowserTab, at: Int, part: Str) -> Point { middle(shapes_of(tab, at, part)[0]) }

pub fn view_box(tab: BrowserTab, svg: Str) -> BoundingBox {
  words = (tab.attribute(css(svg), "viewBox") else "").words().list()
  [x, y, width, height] = words.filter_map(word => word.to_float()) else panic("a bad viewBox")
  BoundingBox { x, y, width, height }
}
