import random
import ./knitting { knit }

const gentle = Recipe.first(Tally {})

fn tally(cuff: Int, heel: Int, toe: Int, pattern: Int) -> Tally {
  Tally { cuff, heel, toe, pattern }
}

expect gentle == Recipe { size: 12, near_twins: tally(1, 1, 1, 1) }
expect Recipe.first(Tally { heel: 3 }).near_twins == tally(1, 2, 1, 1)

test "the next heap's new near twins go to the features that were skipped" {
  expect gentle.next(Tally { toe: 1 }) == Recipe { size: 15, near_twins: tally(1, 1, 5, 1) }
  expect gentle.next(Tally { cuff: 1, toe: 7 }).near_twins == tally(3, 1, 3, 1)
  expect gentle.next(Tally { cuff: 1, heel: 2, toe: 1 }).near_twins == tally(2, 3, 2, 1)
  expect gentle.next(Tally {}).near_twins == tally(2, 2, 2, 2)
}

// These give every choice of skipped features, with each of them in turn as the one skipped most.
fn every_way_to_play() -> List<Tally> {
  var ways = List<Tally>()
  for n in 0..81 { ways.push(tally(n % 3, n / 3 % 3, n / 9 % 3, n / 27)) }

  ways
}

// The search treats all features alike, so one order of the same four numbers stands for the rest.
fn in_order(recipe: Recipe) -> Recipe {
  counts = Feature.all.map(feature => recipe.near_twins.at(feature)).sorted()
  Recipe { ..recipe, near_twins: Tally.by(feature => counts[Int(feature)]) }
}

// Every recipe that a player can be dealt once she has cleared this many heaps of a wash.
pub fn reachable_recipes(cleared: Int) -> Set<Recipe> {
  ways = every_way_to_play()
  var recipes = Set.of(ways.map(skips => in_order(Recipe.first(skips))))
  for _ in 0..cleared {
    var following = Set<Recipe>()
    for recipe in recipes {
      for skips in ways { following.add(in_order(recipe.next(skips))) }
    }

    recipes = following
  }

  recipes
}

test "every recipe that a player can reach can be knitted" {
  set_time_limit(120s)
  var rng = random.new(1)
  for cleared in 0..heaps_per_wash {
    for recipe in reachable_recipes(cleared) {
      expect knit(recipe.size, recipe.near_twins, edit rng) is not none
    }
  }
}

// So the tests that those can be knitted, and that their true pair doesn't stand out, cover it too.
test "a practice has no recipe that a wash can't reach" {
  set_time_limit(120s)
  extra = Tally.one(each(Feature.all))
  var recipes = Set.of([Recipe.first(extra)])
  for cleared in 0..heaps_per_wash {
    reachable = reachable_recipes(cleared)
    var following = Set<Recipe>()
    for recipe in recipes {
      expect reachable.has(in_order(recipe))
      for skips in every_way_to_play() { following.add(recipe.next(skips.plus(extra))) }
    }

    recipes = following
  }
}
