// Points and discs in the plane, with y pointing down.

pub data Point { x: F64 = 0.0, y: F64 = 0.0 }
pub Point is vector

pub fn Point.length(self) -> F64 { @x.hypot(@y) }

// The point that's one unit from the origin, at an angle in radians.
pub fn Point.toward(angle: F64) -> Point { Point { x: angle.cos(), y: angle.sin() } }

// Discs are in whole numbers, so that whether two of them touch is never a matter of rounding.
pub data Disc { x: Int, y: Int, radius: Size }

// Room for the line that's drawn around a shape.
const ink_margin = 1.5

// A disc that holds all of these points, and so any polygon that joins them.
pub fn Disc.around(points: [Point]) -> Disc {
  (x, y) = (midway(points.map(point => point.x)), midway(points.map(point => point.y)))
  var reach = 0.0
  for point in points {
    reach = max(reach, (point - Point { x: F64(x), y: F64(y) }).length())
  }

  Disc { x, y, radius: Size(whole((reach + ink_margin).ceil())) }
}

fn midway(values: [F64]) -> Int {
  (some(least), some(most)) = (values.min(), values.max()) else panic("a shape has no points")
  whole((least + most) / 2.0)
}

pub fn whole(value: F64) -> Int { value.round().to_int() else panic("a length isn't finite") }

pub fn Disc.center(self) -> Point { Point { x: F64(@x), y: F64(@y) } }

pub fn Disc.moved(self, x: Int, y: Int) -> Disc { Disc { ..self, x: @x + x, y: @y + y } }

pub fn Disc.touches(self, other: Disc) -> Bool {
  (across, down, reach) = (@x - other.x, @y - other.y, Int(@radius) + other.radius)
  across * across + down * down <= reach * reach
}
