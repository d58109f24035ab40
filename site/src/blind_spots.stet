// What slips and chances say about the player's eye, once luck is allowed for.
import ./score { Score }
import ./sock { Feature }

const fewest_slips = 3

// A feature's fair share is all the slips, times its chances, over all the chances. A blind spot
// exceeds that by at least twice its square root. Both sides are multiplied by all the chances and
// then squared, so that no rounding decides a close call.
fn is_blind_spot(score: Score, feature: Feature) -> Bool {
  (slips, all_chances) = (score.slips.at(feature), score.chances.total())
  share = score.slips.total() * score.chances.at(feature)
  excess = slips * all_chances - share
  slips >= fewest_slips and excess >= 0 and excess * excess >= 4 * share * all_chances
}

pub fn blind_spots(score: Score) -> List<Feature> {
  spec all_slips = Feature.all.sum(feature => score.slips.at(feature))
  spec all_chances = Feature.all.sum(feature => score.chances.at(feature))
  claim every feature: Feature {
    spec (slips, chances) = (score.slips.at(feature), score.chances.at(feature))
    spec excess = slips * all_chances - all_slips * chances
    result.has(feature)
      == (slips >= 3 and excess >= 0 and excess * excess >= 4 * (all_slips * chances) * all_chances)
  }

  // She's never told of a feature in which she slips no more often than she does overall.
  claim every feature: Feature {
    if result.has(feature) {
      score.slips.at(feature) * all_chances > all_slips * score.chances.at(feature)
    }
  }

  Feature.all.filter(feature => is_blind_spot(score, feature))
}

// Whether one feature has more slips per chance than another. With no chances, it counts as 0 in 1.
pub fn slips_more_often(score: Score, one: Feature, other: Feature) -> Bool {
  score.slips.at(one) * max(score.chances.at(other), 1)
    > score.slips.at(other) * max(score.chances.at(one), 1)
}

// All four features, from the most slips per chance to the fewest.
pub fn weakest_first(score: Score) -> List<Feature> {
  claim is_permutation(result, Feature.all)
  claim every i in 1..result.size { not slips_more_often(score, result[i], result[i - 1]) }

  var features: List<Feature> = Feature.all
  features.sort_with((one, other) => slips_more_often(score, one, other))
  features
}
