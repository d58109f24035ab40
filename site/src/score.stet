// How many near twins the player met, which are her chances, and how many of them she fell for,
// which are her slips.
import json { Json }
import ./heap { listed_near_twin_pairs, near_twin_pairs }
import ./hunt { Hunt }
import ./sock { Feature }
import ./tally { Tally }

pub type Score { pub readonly slips: Tally, pub readonly chances: Tally }
  // No feature ever has more slips than chances. A saved score is tested against this as it's read.
  claim every feature in Feature.all { 0 <= @slips.at(feature) <= @chances.at(feature) }

pub Score is Json

// A hint fades many of a heap's near twins, so a heap that had one doesn't count.
pub spec fn chances_in(hunt: Hunt, feature: Feature) -> Int {
  opaque

  if hunt.hints.is_empty() { near_twin_pairs(hunt.heap, feature) } else { 0 }
}

pub spec fn slips_in(hunt: Hunt, feature: Feature) -> Int {
  opaque

  if hunt.hints.is_empty() {
    listed_near_twin_pairs(hunt.heap, hunt.false_matches, feature)
  } else {
    0
  }
}

pub fn Score.of(hunt: Hunt) -> Score {
  claim every feature: Feature {
    result.slips.at(feature) == slips_in(hunt, feature)
      and result.chances.at(feature) == chances_in(hunt, feature)
  }

  if not hunt.hints.is_empty() { return Score { slips: Tally {}, chances: Tally {} } }
  Score { slips: hunt.heap.near_twins_in(hunt.false_matches), chances: hunt.heap.near_twins() }
}

pub fn add_up(scores: [Score]) -> Score {
  claim every feature: Feature {
    result.slips.at(feature) == scores.sum(score => score.slips.at(feature))
      and result.chances.at(feature) == scores.sum(score => score.chances.at(feature))
  }

  Score {
    slips: Tally.by(feature => scores.sum(score => score.slips.at(feature))),
    chances: Tally.by(feature => scores.sum(score => score.chances.at(feature))),
  }
}
