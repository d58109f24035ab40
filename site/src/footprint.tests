import random

// The pile's proof is about discs. This is the step from the discs to the shapes that are drawn.
test "the discs hold the whole sock and each feature, wherever it's moved" (
  seed: u32,
  moves: List<(i8, i8)>,
) {
  var rng = random.new(seed)
  var footprint = Footprint(Pose.random(edit rng))
  for (x, y) in moves { footprint = footprint.moved(x, y) }

  // A disc that holds both ends of a line holds all of it, so these cover the sock's inside too.
  outline = footprint.pose.place_all(outlines.whole_sock())
  for i, point in outline[..outline.size / 2] {
    opposite = outline[outline.size - 1 - i]
    expect footprint.body.any(
      disc => holds_with_ink(disc, point) and holds_with_ink(disc, opposite)
    )
  }

  for feature in Feature.all {
    corners = footprint.pose.place_all(outlines.of(feature))
    expect corners.all(corner => holds_with_ink(footprint.window(feature), corner))
  }
}

// A sock's edge is 2 wide, so its ink reaches 1 beyond the outline.
fn holds_with_ink(disc: Disc, point: Point) -> Bool {
  (point - disc.center()).length() + 1.0 <= F64(disc.radius)
}
