// What goes into each heap of a wash, given the features that the player has been skipping.
import ./sock { Feature, style_count }
import ./tally { Tally }

pub const heaps_per_wash = 5
const first_size = 12

// Even colors leave room for only so many near twins. With this many more in each heap, every
// recipe can still be knitted, which recipe.tests checks.
const added_near_twins = 4

pub data Recipe { size: Size, near_twins: Tally }

// A wash starts small, but it doesn't forget what was skipped in the heap before it.
pub fn Recipe.first(skips: Tally) -> Recipe {
  claim every feature: Feature {
    result.near_twins.at(feature) == if skips.at(feature) > 0 { 2 } else { 1 }
  }

  Recipe {
    size: first_size,
    near_twins: Tally.by(feature => if skips.at(feature) > 0 { 2 } else { 1 }),
  }
}

// `skips` says how often each feature was skipped in the heap that this recipe made.
pub fn Recipe.next(self, skips: Tally) -> Recipe {
  spec is_flawless = every feature: Feature { skips.at(feature) <= 0 }

  // A feature that was skipped gets more near twins, and the others get no more than they had.
  claim every feature: Feature {
    if skips.at(feature) > 0 or is_flawless {
      result.near_twins.at(feature) > @near_twins.at(feature)
    } else {
      result.near_twins.at(feature) == @near_twins.at(feature)
    }
  }

  claim Feature.all.sum(feature => result.near_twins.at(feature) - @near_twins.at(feature)) == 4

  // Skipping a feature more often never earns it fewer new ones than another feature gets.
  claim every worse: Feature {
    every better: Feature {
      if skips.at(worse) > skips.at(better) {
        result.near_twins.at(worse) - @near_twins.at(worse)
          >= result.near_twins.at(better) - @near_twins.at(better)
      }
    }
  }

  Recipe {
    size: @size + style_count,
    near_twins: Tally.by(feature => @near_twins.at(feature) + share_for(feature, skips)),
  }
}

// The new near twins are split among the skipped features, or among all four if none was skipped.
// Any that's left over goes to the one that was skipped most.
fn share_for(feature: Feature, skips: Tally) -> Int {
  skipped = skips.above_zero().size
  if skipped == 0 { return added_near_twins / Feature.all.size }
  if skips.at(feature) <= 0 { return 0 }

  left_over = if feature == skips.highest() { added_near_twins % skipped } else { 0 }
  added_near_twins / skipped + left_over
}
