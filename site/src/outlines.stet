// The outlines of a straight sock and of its features.
import math { pi }
import ./pose { Spot, ankle_end, ankle_start, cuff_end, half_width, length, toe_start }
import ./sock { Feature }

const heel_middle = (ankle_start + ankle_end) / 2.0
const heel_reach = 18.0
const heel_bulge = 4.0
const tip_start = length - half_width

pub fn whole_sock() -> List<Spot> { slice(0.0, length) }

// A pattern runs all over a sock. Its outline here is the stretch of foot that's kept in view.
pub fn of(feature: Feature) -> List<Spot> {
  match feature {
    :cuff => slice(0.0, cuff_end)
    :heel => heel()
    :toe => slice(toe_start, length)
    :pattern => slice(ankle_end + 2.0, toe_start - 2.0)
  }
}

// The part of the sock that lies between two cuts across it.
pub fn slice(from: F64, to: F64) -> List<Spot> {
  stops = stops_between(from, to)
  stops.map(along => Spot { along, across: heel_edge(along) })
    + stops.reversed().map(along => Spot { along, across: -breadth(along) })
}

// Corners come close enough together to look like a curve, and closer still around the toe's tip.
fn stops_between(from: F64, to: F64) -> List<F64> {
  var stops: List<F64> = [from]
  for stop in all_stops {
    if from < stop < to { stops.push(stop) }
  }

  stops + [to]
}

const all_stops = List.filled_by(46, i => tip_start * F64(i) / 46.0)
  + List.filled_by(12, i => tip_start + half_width * (pi / 2.0 * F64(i) / 12.0).sin())

// How far the sock reaches from its middle, leaving out the heel.
fn breadth(along: F64) -> F64 {
  past_tip = max(along - tip_start, 0.0)
  max(half_width * half_width - past_tip * past_tip, 0.0).sqrt()
}

pub fn heel_edge(along: F64) -> F64 {
  from_middle = ((along - heel_middle) / heel_reach).clamp(-1.0, 1.0)
  breadth(along) + heel_bulge * (1.0 + (pi * from_middle).cos()) / 2.0
}

fn heel() -> List<Spot> {
  edge = stops_between(heel_middle - heel_reach, heel_middle + heel_reach)
  seam = List.filled_by(17, i => {
    angle = pi * F64(i) / 16.0
    Spot { along: heel_middle + heel_reach * angle.cos(), across: half_width * (1.0 - angle.sin()) }
  })

  edge.map(along => Spot { along, across: heel_edge(along) }) + seam
}
