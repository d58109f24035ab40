// How many near twins the player met, which are her chances, and how many of them she fell for,
// which are her slips.
import json { Json }
import ./heap { listed_near_twin_pairs, near_twin_pairs }
import ./hunt { Hunt }
import ./sock { Feature }
import ./tally { Tally }

pub type Score { pub readonly slips: Tally, pub readonly chances: Tally }
  // No feature ever has more slips than chances. A saved score is tested against this as it's read.
  claim every feature in Feature.all { 0 <= @slips.at(feature) <= @chances.at(feature) }

pub Score is Json

// A hint fades many of a heap's near twins, so a heap that had one doesn't count.
pub fn Score.of(hunt: Hunt) -> Score {
  claim every feature: Feature {
    if hunt.hints.is_empty() {
      result.chances.at(feature) == near_twin_pairs(hunt.heap, feature)
        and result.slips.at(feature) == listed_near_twin_pairs(hunt.heap, hunt.confused, feature)
    } else {
      result.chances.at(feature) == 0 and result.slips.at(feature) == 0
    }
  }

  if not hunt.hints.is_empty() { return Score { slips: Tally {}, chances: Tally {} } }
  Score { slips: hunt.heap.near_twins_in(hunt.confused), chances: hunt.heap.near_twins() }
}

pub fn add_up(scores: [Score]) -> Score {
  claim every feature: Feature {
    result.slips.at(feature) == scores.sum(score => score.slips.at(feature))
      and result.chances.at(feature) == scores.sum(score => score.chances.at(feature))
  }

  Score {
    slips: Tally.by(feature => scores.sum(score => score.slips.at(feature))),
    chances: Tally.by(feature => scores.sum(score => score.chances.at(feature))),
  }
}
