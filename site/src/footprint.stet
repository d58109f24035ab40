// The room that a sock takes up, and the room that its features need.
import ./geometry { Bounds, Disc, Point, are_apart, is_within }
import ./outlines
import ./pose { Pose, length }
import ./sock { Feature }

const slice_count = 14
const slice_length = length / F64(slice_count)

const body_slices = List.filled_by(slice_count, i => {
  outlines.slice(slice_length * F64(i), slice_length * F64(i + 1))
})

const feature_outlines = Feature.all.map(outlines.of)

// A sock's pose, with discs that hold all of its `body`, and a window around each of its features.
pub type Footprint {
  pub readonly pose: Pose,
  pub readonly body: List<Disc>,
  pub readonly windows: List<Disc>,
  bounds: Bounds,
}
  claim every disc in @body { is_within(disc, @bounds) }
  // With no discs, a sock would hide nothing and have nothing to hide.
  claim @body.size == 14 and @windows.size == 4

pub fn Footprint.new(pose: Pose) -> Footprint {
  body = body_slices.map(slice => Disc.around(pose.place_all(slice)))
  windows = feature_outlines.map(outline => Disc.around(pose.place_all(outline)))
  Footprint { pose, bounds: Bounds.around(body), body, windows }
}

pub fn Footprint.moved(self, x: Int, y: Int) -> Footprint {
  claim every i, disc in @body {
    result.body[i] == Disc { ..disc, x: disc.x + x, y: disc.y + y }
  }

  claim every i, disc in @windows {
    result.windows[i] == Disc { ..disc, x: disc.x + x, y: disc.y + y }
  }

  body = @body.map(disc => disc.moved(x, y))
  Footprint {
    pose: Pose { ..@pose, start: @pose.start + Point { x: F64(x), y: F64(y) } },
    bounds: Bounds.around(body),
    body,
    windows: @windows.map(disc => disc.moved(x, y)),
  }
}

pub fn Footprint.middle(self) -> Disc { @body[slice_count / 2] }

pub fn Footprint.window(self, feature: Feature) -> Disc { @windows[Int(feature)] }

pub spec fn leaves_in_view(upper: Footprint, lower: Footprint) -> Bool {
  every window in lower.windows {
    every disc in upper.body { are_apart(disc, window) }
  }
}

// Whether this sock, laid over the other, would be on one of its features.
pub fn Footprint.hides(self, lower: Footprint) -> Bool {
  claim result == not leaves_in_view(self, lower)

  lower.windows.any(window => @touches(window))
}

fn Footprint.touches(self, window: Disc) -> Bool {
  claim result == not every disc in @body { are_apart(disc, window) }

  // Most windows are nowhere near, and the bounds say so at once.
  @bounds.is_near(window) and @body.any(disc => disc.touches(window))
}
