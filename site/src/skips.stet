// Which features were skipped most, and how that's put into words. It's a plain count, which makes
// no allowance for luck.
import ./sock { Feature }
import ./tally { Tally }
import ./words

// Several features may tie, and there are none if nothing was skipped.
pub fn most_skipped(skips: Tally) -> List<Feature> {
  claim every feature: Feature {
    result.has(feature)
      == (skips.at(feature) > 0 and every other: Feature { skips.at(feature) >= skips.at(other) })
  }

  most = skips.at(skips.highest())
  Feature.all.filter(feature => most > 0 and skips.at(feature) == most)
}

// All four features, from the most skipped to the least.
pub fn ranking(skips: Tally) -> List<Feature> {
  claim is_permutation(result, Feature.all)
  claim every i in 1..result.size { skips.at(result[i - 1]) >= skips.at(result[i]) }

  Feature.all.sorted_by(feature => -skips.at(feature))
}

// One wash is too little for a verdict, so its headline says only what happened.
pub fn headline(skips: Tally) -> Text {
  if most_skipped(skips).is_empty() { return "Nothing got past your eye" }
  "You skipped {what_was_skipped(skips)}"
}

// This follows the word "skipped".
pub fn what_was_skipped(skips: Tally) -> Text {
  most = most_skipped(skips)
  if most.is_empty() { return "nothing" }
  if most.size == Feature.all.size { return "everything equally" }
  "{words.plurals(most)} most"
}

expect headline(Tally {}) == "Nothing got past your eye"
expect headline(Tally { cuff: 1, toe: 2 }) == "You skipped toes most"
expect headline(Tally { cuff: 1, heel: 3, pattern: 3 }) == "You skipped heels and patterns most"
expect headline(Tally.by(_ => 2)) == "You skipped everything equally"
