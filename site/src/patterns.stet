// The patterns that are knitted into socks, as polygons on a straight sock. No pattern becomes
// another when it's turned or flipped.
import math { tau }
import ./pose { Spot, cuff_end, half_width }

pub type Pattern = stripes | zigzags | checks | dots | diamonds | hearts | crosses | stars

// Every pattern repeats at this distance.
pub const repeat_length = 25.5

pub fn Pattern.polygons(self) -> List<List<Spot>> {
  var polygons = List<List<Spot>>()
  for repeat in 0..7 {
    start = cuff_end + repeat_length * F64(repeat)
    for polygon in @one_repeat() { polygons.push(shifted(polygon, start, 0.0)) }
  }

  polygons
}

fn Pattern.one_repeat(self) -> List<List<Spot>> {
  match self {
    :stripes => [block(9.0, 19.0, -half_width, half_width)]
    :zigzags => [zigzag()]
    :checks => checks()
    :dots => scattered(wheel(16, 6.2, 6.2))
    :diamonds => scattered(wheel(4, 9.4, 9.4))
    :stars => scattered(wheel(10, 10.0, 4.3))
    :hearts => scattered(heart())
    :crosses => scattered(cross())
  }
}

fn shifted(polygon: [Spot], along: F64, across: F64) -> List<Spot> {
  polygon.map(spot => Spot { along: spot.along + along, across: spot.across + across })
}

// One motif on each side of the sock, out of step with each other.
fn scattered(motif: [Spot]) -> List<List<Spot>> {
  [shifted(motif, 11.0, -10.0), shifted(motif, 11.0 + repeat_length / 2.0, 10.0)]
}

fn block(from: F64, to: F64, left: F64, right: F64) -> List<Spot> {
  corners([(from, left), (from, right), (to, right), (to, left)])
}

fn corners(pairs: [(F64, F64)]) -> List<Spot> {
  pairs.map(((along, across)) => Spot { along, across })
}

fn checks() -> List<List<Spot>> {
  width = 2.0 * half_width / 4.0
  List.filled_by(4, column => {
    from = F64(column % 2) * repeat_length / 2.0
    left = F64(column) * width - half_width
    block(from, from + repeat_length / 2.0, left, left + width)
  })
}

fn zigzag() -> List<Spot> {
  edge = List.filled_by(5, i => {
    Spot { along: 5.0 + 11.0 * F64(i % 2), across: half_width * (F64(i) / 2.0 - 1.0) }
  })

  edge + shifted(edge.reversed(), 8.5, 0.0)
}

// A polygon around the origin, whose corners take turns at two distances from it.
fn wheel(corner_count: Size, outer: F64, inner: F64) -> List<Spot> {
  List.filled_by(corner_count, i => {
    angle = tau * F64(i) / F64(corner_count)
    reach = if i % 2 == 0 { outer } else { inner }
    Spot { along: -reach * angle.cos(), across: reach * angle.sin() }
  })
}

fn heart() -> List<Spot> {
  half = corners([(-4.0, 0.0), (-7.2, 2.7), (-7.5, 6.0), (-5.1, 8.6), (-0.9, 8.1), (8.1, 0.0)])
  half + half.reversed().map(spot => Spot { ..spot, across: -spot.across })
}

fn cross() -> List<Spot> {
  (arm, edge) = (8.6, 2.4)
  half =
    corners([(-arm, edge), (-edge, edge), (-edge, arm), (edge, arm), (edge, edge), (arm, edge)])
  half + half.reversed().map(spot => Spot { ..spot, across: -spot.across })
}
