// Tosses socks into a tight pile. This only proposes places, and the Pile has the last word.
import math { tau }
import random { Rng }
import ./geometry { Point, whole }
import ./footprint { Footprint }
import ./pile { Pile }
import ./pose { Pose }

const poses_per_sock = 10
const slides_per_pose = 8
const slide_step = 16.0
const nudges = 50

// `aspect` is the width of the space to fill, over its height.
pub fn toss(count: Size, aspect: F64, edit rng: Rng) -> Pile {
  claim result.layers.size == count

  var pile = Pile()
  while pile.layers.size < count { _ = pile.add(snuggest_place(pile, aspect, edit rng)) }

  pile
}

fn snuggest_place(pile: Pile, aspect: F64, edit rng: Rng) -> Footprint {
  var places = List<Footprint>()
  for _ in 0..poses_per_sock {
    sock = Footprint(Pose.random(edit rng))
    centered = sock.moved(-sock.middle().x, -sock.middle().y)
    var landings = List<Footprint>()
    for _ in 0..slides_per_pose {
      way = Point.toward(tau * rng.float())
      landings.push(slide_out(centered, Point { x: way.x * aspect, y: way.y }, pile))
    }

    places.push(settle(innermost(landings, aspect), pile, aspect, edit rng))
  }

  innermost(places, aspect)
}

fn innermost(places: [Footprint], aspect: F64) -> Footprint {
  places.min_by(place => whole(sprawl(place, aspect))) else panic("no place was tried")
}

// Slides a sock from the middle of the pile until it hides nothing. At worst, that's off the edge.
fn slide_out(sock: Footprint, way: Point, pile: Pile) -> Footprint {
  step = way * (slide_step / way.length())
  var place = sock
  while not pile.has_room_for(place) { place = place.moved(whole(step.x), whole(step.y)) }

  place
}

// Shakes a sock about, and keeps each nudge that takes it further in.
fn settle(sock: Footprint, pile: Pile, aspect: F64, edit rng: Rng) -> Footprint {
  var place = sock
  for nudge in 0..nudges {
    reach = nudges - nudge + 4
    nudged = place.moved(rng.between(-reach, reach), rng.between(-reach, reach))
    if sprawl(nudged, aspect) < sprawl(place, aspect) and pile.has_room_for(nudged) {
      place = nudged
    }
  }

  place
}

// How far out a sock lies, by a measure under which a pile grows as a rectangle with round corners.
fn sprawl(sock: Footprint, aspect: F64) -> F64 {
  sock.body.sum(disc => {
    (x, y) = (F64(disc.x) / aspect, F64(disc.y))
    (x * x * x * x + y * y * y * y).sqrt()
  })
}
