// Questions about where things are on the screen, which take a real browser.
import test_tabs { BoundingBox, BrowserTab, css }

pub fn holds(outer: BoundingBox, inner: BoundingBox) -> Bool {
  outer.x <= inner.x
    and inner.x + inner.width <= outer.x + outer.width
    and outer.y <= inner.y
    and inner.y + inner.height <= outer.y + outer.height
}

pub fn window_of(width: Int, height: Int) -> BoundingBox {
  BoundingBox { x: 0.0, y: 0.0, width: F64(width), height: F64(height) }
}

// Whether anything that's shown spills sideways, or lies on top of something else.
pub fn is_cramped(tab: BrowserTab, boxes_of: Str) -> Bool {
  boxes = tab.bounding_boxes(css(boxes_of))
  for i, box in boxes {
    if boxes[..i].any(other => other.overlaps(box)) { return true }
  }

  tab.overflows_horizontally(css("html, dialog, .panel, .chart, .heaps, {boxes_of}"))
}
