// How a sock lies. Its parts are designed on a straight sock, and a pose bends them into place.
import math { pi }
import random { Rng }
import ./geometry { Point }

// A spot on a straight sock. `along` runs from the cuff to the toe, and `across` from the middle
// toward the heel's side.
pub data Spot { along: F64, across: F64 }

pub const half_width = 23.0
pub const cuff_end = 24.0
pub const ankle_start = 120.0
pub const ankle_end = 164.0
pub const toe_start = 201.0
pub const length = 230.0

// `start` is the middle of the cuff's opening. The angles are in radians: the way that the leg
// sets off, how far it curves, and how far the foot then turns at the ankle.
pub data Pose {
  start: Point = Point {},
  heading: F64 = pi / 2.0,
  slouch: F64 = 0.0,
  ankle: F64 = 1.1,
  is_flipped: Bool = false,
}

pub fn Pose.random(edit rng: Rng) -> Pose {
  Pose {
    heading: 2.0 * pi * rng.float(),
    slouch: 2.0 * rng.float() - 1.1,
    ankle: 0.7 + 0.8 * rng.float(),
    is_flipped: rng.chance(0.5),
  }
}

pub fn Pose.place(self, spot: Spot) -> Point {
  side = if @is_flipped { -1.0 } else { 1.0 }
  var walker = Walker { at: @start, heading: @heading, left_to_go: spot.along }
  walker.walk(cuff_end, 0.0)
  walker.walk(ankle_start - cuff_end, -side * @slouch)
  walker.walk(ankle_end - ankle_start, -side * @ankle)
  walker.walk(length - ankle_end, 0.0)
  walker.at + Point.toward(walker.heading + pi / 2.0) * (side * spot.across)
}

pub fn Pose.place_all(self, spots: [Spot]) -> List<Point> { spots.map(spot => @place(spot)) }

// Something that travels down the middle of a sock.
type Walker { at: Point, heading: F64, left_to_go: F64 }

// Follows an arc of this length that turns by this angle, or as much of it as is left to go.
fn Walker.walk(edit self, arc: F64, turn: F64) {
  distance = min(arc, @left_to_go)
  half_turn = turn * distance / arc / 2.0
  chord = if half_turn == 0.0 { distance } else { distance * half_turn.sin() / half_turn }
  @at = @at + Point.toward(@heading + half_turn) * chord
  @heading += 2.0 * half_turn
  @left_to_go -= distance
}
