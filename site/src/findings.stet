// What a player's false matches say about her eye.
import ./sock { Feature }
import ./tally { Tally }
import ./words

// The features that were skipped most. Several may tie, and there are none if nothing was skipped.
pub fn checked_last(skips: Tally) -> List<Feature> {
  claim every feature: Feature {
    result.has(feature)
      == (skips.at(feature) > 0 and every other: Feature { skips.at(feature) >= skips.at(other) })
  }

  most = skips.at(skips.highest())
  Feature.all.filter(feature => most > 0 and skips.at(feature) == most)
}

// All four features, from the most skipped to the least.
pub fn ranking(skips: Tally) -> List<Feature> {
  claim is_permutation(result, Feature.all)
  claim every i in 1..result.size { skips.at(result[i - 1]) >= skips.at(result[i]) }

  Feature.all.sorted_by(feature => -skips.at(feature))
}

pub fn verdict(skips: Tally) -> Text {
  last = checked_last(skips)
  if last.is_empty() { return "Nothing got past your eye" }
  if last.size == Feature.all.size { return "Your eye skips everything equally" }
  "Your eye checks {words.plurals(last)} last"
}

// The same finding, to follow the word "skipped".
pub fn what_was_skipped(skips: Tally) -> Text {
  last = checked_last(skips)
  if last.is_empty() { return "nothing" }
  if last.size == Feature.all.size { return "everything equally" }
  "{words.plurals(last)} most"
}

expect verdict(Tally {}) == "Nothing got past your eye"
expect verdict(Tally { cuff: 1, toe: 2 }) == "Your eye checks toes last"
expect verdict(Tally { cuff: 1, heel: 3, pattern: 3 }) == "Your eye checks heels and patterns last"
expect verdict(Tally.by(_ => 2)) == "Your eye skips everything equally"
