const origin = Disc { x: 0, y: 0, radius: 2 }

expect origin.touches(Disc { x: 3, y: 4, radius: 3 })
expect not origin.touches(Disc { x: 3, y: 4, radius: 2 })

test "a disc holds the points that it was drawn around" (first: (i8, i8), rest: List<(i8, i8)>) {
  points = ([first] + rest).map(((x, y)) => Point { x: F64(x) / 3.0, y: F64(y) / 3.0 })
  disc = Disc.around(points)
  expect points.all(point => (point - disc.center()).length() + 1.0 < F64(disc.radius))
}
