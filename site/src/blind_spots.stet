// What slips and chances say about the player's eye, once luck is allowed for.
import ./score { Score }
import ./sock { Feature }
import ./tally { Tally }

const fewest_slips = 3

// A feature's fair share is all the slips, times its chances, over all the chances, and its excess
// is its slips less that. A blind spot's excess, squared, is at least five times its fair share,
// times the fraction of the chances that are the other features'. Both sides are multiplied by the
// square of all the chances, so that no rounding decides a close call.
spec fn is_blind_spot(slips: Int, chances: Int, all_slips: Int, all_chances: Int) -> Bool {
  opaque

  spec excess = slips * all_chances - all_slips * chances
  slips >= 3
    and excess > 0
    and excess * excess >= 5 * (all_slips * chances) * (all_chances - chances)
}

fn is_beyond_luck(slips: Int, chances: Int, all_slips: Int, all_chances: Int) -> Bool {
  require 0 <= slips <= min(chances, all_slips) and chances <= all_chances
  claim result == is_blind_spot(slips, chances, all_slips, all_chances)

  // She's never told of a feature in which she slips no more often than she does overall.
  claim if result { slips * all_chances > all_slips * chances }

  // However many chances it has, a feature that has all of her slips is named once the others have
  // had enough for five slips at the same rate.
  claim if slips == all_slips and slips >= 3 and slips * (all_chances - chances) >= 5 * chances {
    result
  }

  share = all_slips * chances
  excess = slips * all_chances - share
  slips >= fewest_slips and excess > 0 and excess * excess >= 5 * share * (all_chances - chances)
}

pub fn blind_spots(score: Score) -> List<Feature> {
  spec all_slips = Feature.all.sum(feature => score.slips.at(feature))
  spec all_chances = Feature.all.sum(feature => score.chances.at(feature))
  claim every feature: Feature {
    result.has(feature)
      == is_blind_spot(score.slips.at(feature), score.chances.at(feature), all_slips, all_chances)
  }

  (slips, chances) = (score.slips, score.chances)
  Feature.all.filter(feature => {
    is_beyond_luck(slips.at(feature), chances.at(feature), slips.total(), chances.total())
  })
}

// Whether one feature has more slips per chance than another. With no chances, it counts as 0 in 1.
spec fn is_weaker(score: Score, one: Feature, other: Feature) -> Bool {
  opaque

  score.slips.at(one) * max(score.chances.at(other), 1)
    > score.slips.at(other) * max(score.chances.at(one), 1)
}

fn slips_more_often(score: Score, one: Feature, other: Feature) -> Bool {
  claim result == is_weaker(score, one, other)

  (chances, other_chances) = (max(score.chances.at(one), 1), max(score.chances.at(other), 1))
  score.slips.at(one) * other_chances > score.slips.at(other) * chances
}

// All four features, from the most slips per chance to the fewest. Ties keep their usual order.
pub fn weakest_first(score: Score) -> List<Feature> {
  claim is_permutation(result, Feature.all)
  claim every i in 1..result.size { not is_weaker(score, result[i], result[i - 1]) }

  places = Tally.by(feature => Feature.all.count(other => slips_more_often(score, other, feature)))
  prove every a: Feature {
    every b: Feature {
      if is_weaker(score, a, b) { places.at(a) < places.at(b) }
    }
  }

  Feature.all.sorted_by(feature => places.at(feature))
}
