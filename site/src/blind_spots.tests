import random { Rng }
import ./recipe { Recipe, heaps_per_wash }
import ./score { add_up, score_of }
import ./tally { Tally }

test "a blind spot has three slips, and more of an excess than luck explains" {
  even = [15, 15, 15, 15]
  expect blind_spots(score_of([0, 3, 0, 0], even)) == [:heel]
  expect blind_spots(score_of([0, 3, 1, 0], even)) == [:heel]
  expect blind_spots(score_of([1, 3, 1, 0], even)) == []
  expect blind_spots(score_of([0, 2, 0, 0], even)) == []
  expect blind_spots(score_of([0, 8, 8, 0], even)) == [:heel, :toe]
  expect blind_spots(score_of([0, 7, 8, 0], even)) == [:toe]
  expect blind_spots(score_of([1, 0, 5, 0], [5, 5, 45, 5])) == []
  expect blind_spots(score_of([0, 0, 0, 0], [0, 0, 0, 0])) == []
}

test "an exact tie is a blind spot, and with one chance more it isn't" {
  expect blind_spots(score_of([0, 0, 5, 0], [10, 10, 30, 10])) == [:toe]
  expect blind_spots(score_of([0, 0, 5, 0], [10, 10, 31, 10])) == []
}

test "a feature that has all of the chances has no excess, so it's no blind spot" {
  expect blind_spots(score_of([0, 0, 5, 0], [0, 0, 30, 0])) == []
}

test "a feature that's far below its fair share is no blind spot" {
  expect blind_spots(score_of([3, 40, 40, 40], [150, 150, 150, 150])) == []
}

test "the most slips per chance comes first, and ties keep the features' order" {
  expect weakest_first(score_of([1, 0, 5, 0], [5, 5, 45, 5])) == [:cuff, :toe, :heel, :pattern]
  expect weakest_first(score_of([1, 2, 1, 3], [10, 10, 5, 15])) == [:heel, :toe, :pattern, :cuff]
  expect weakest_first(score_of([0, 0, 0, 1], [9, 0, 5, 15])) == [:pattern, :cuff, :heel, :toe]
  expect weakest_first(score_of([0, 0, 0, 0], [0, 0, 0, 0])) == Feature.all
}

test "blind spots and the order agree with the rules worked out in fractions" (seed: u32) {
  var rng = random.new(seed)
  for _ in 0..100 {
    chances = List.filled_by(4, _ => 1 + rng.below(60))
    slips = chances.map(most => rng.below(min(most, 12) + 1))
    score = score_of(slips, chances)
    expect blind_spots(score) == Feature.all.filter(feature => {
      share = F64(slips.sum() * chances[Int(feature)]) / F64(chances.sum())
      excess = F64(slips[Int(feature)]) - share
      others = 1.0 - F64(chances[Int(feature)]) / F64(chances.sum())

      // The last term keeps an exact tie from being rounded away.
      slips[Int(feature)] >= 3 and excess > 0.0 and excess * excess >= 5.0 * share * others - 1e-12
    })

    expect weakest_first(score)
      == Feature.all.sorted_by(feature => -slips[Int(feature)] * 1_000_000 / chances[Int(feature)])
  }
}

// The scores of ten washes, as their recipes would deal them. `slips_in` says how many of a heap's
// near twins the player falls for, given their kind and how many there are.
fn ten_washes(slips_in: fn(Feature, Int) -> Int) -> List<Score> {
  var skips = Tally {}, washes = List<Score>()
  for _ in 0..10 {
    var recipe = Recipe.first(skips), heaps = List<Score>()
    for _ in 0..heaps_per_wash {
      chances = Feature.all.map(feature => recipe.near_twins.at(feature))
      slips = Feature.all.map(feature => slips_in(feature, chances[Int(feature)]))
      heaps.push(score_of(slips, chances))
      skips = Tally.by(feature => slips[Int(feature)])
      recipe = recipe.next(skips)
    }

    washes.push(add_up(heaps))
  }

  washes
}

// A player who falls for each near twin with the same probability.
fn ten_even_washes(probability: F64, edit rng: Rng) -> List<Score> {
  ten_washes((_, chances) => {
    List.filled_by(Size(chances), _ => rng.chance(probability)).count(fell => fell)
  })
}

// The worst is about one chart in fifteen, for a player who falls for one or two in a hundred.
test "luck alone gives a blind spot on at most one chart in ten, however many washes it has" {
  set_time_limit(120s)
  percent = each(0.5, 1.0, 1.5, 2.0, 3.0, 5.0, 10.0, 20.0, 50.0, 90.0)
  var rng = random.new(1)
  players = List.filled_by(1_000, _ => ten_even_washes(percent / 100.0, edit rng))
  for size in 1..=10 {
    expect players.count(washes => not blind_spots(add_up(washes[..size])).is_empty()) <= 100
  }
}

test "a player who slips in one feature in every heap, and in no other, is told just that" (
  seed: u32,
) {
  var rng = random.new(seed)
  weak = each(Feature.all)
  most = 1 + rng.below(18)
  washes = ten_washes((feature, chances) => {
    if feature == weak { 1 + rng.below(min(most, chances)) } else { 0 }
  })

  for size in 4..=10 { expect blind_spots(add_up(washes[..size])) == [weak] }
}
