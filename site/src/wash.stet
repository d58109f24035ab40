// A whole game: five heaps, each one built around what was skipped in the one before.
import random { Rng }
import ./heap { near_twin_pairs }
import ./hunt { Hunt, Outcome, is_hint, is_tap, is_untouched, is_wait }
import ./knitting { knit }
import ./loads { Load }
import ./pile { Pile }
import ./recipe { Recipe, heaps_per_wash }
import ./score { Score, add_up, chances_in, slips_in }
import ./sock { Feature, Sock }
import ./tally { Tally }
import ./tossing { toss }

// The sock at each position in the hunt's heap lies at the same position in the pile.
pub type Wash {
  pub readonly earlier: List<Hunt>,
  pub readonly hunt: Hunt,
  pub readonly pile: Pile,
  // A practice is a wash that dwells on one feature. This is none in an ordinary one.
  pub readonly practicing: Feature?,
}
  claim @pile.layers.size == @hunt.heap.socks.size
  // There are at most five heaps, which grow from 12 socks to 24, and none is left unsolved.
  claim @earlier.size < 5 and @hunt.heap.socks.size == 12 + 3 * @earlier.size
  claim every hunt in @earlier { hunt.is_solved }

// `skips` are from the last heap that the player searched, and `aspect` is the shape of her screen.
pub fn Wash.new(skips: Tally, aspect: F64, edit rng: Rng) -> Wash {
  claim result.earlier.is_empty() and is_untouched(result.hunt) and result.practicing is none
  claim every feature: Feature {
    near_twin_pairs(result.hunt.heap, feature) == if skips.at(feature) > 0 { 2 } else { 1 }
  }

  deal([], Recipe.first(skips), none, aspect, edit rng)
}

pub fn Wash.practice(practiced: Feature, aspect: F64, edit rng: Rng) -> Wash {
  claim result.earlier.is_empty() and is_untouched(result.hunt) and result.practicing == practiced
  claim every feature: Feature {
    near_twin_pairs(result.hunt.heap, feature) == if feature == practiced { 2 } else { 1 }
  }

  deal([], Recipe.first(Tally.one(practiced)), practiced, aspect, edit rng)
}

fn deal(
  take earlier: List<Hunt>,
  recipe: Recipe,
  practicing: Feature?,
  aspect: F64,
  edit rng: Rng,
) -> Wash {
  proved require earlier.size < 5 and recipe.size == 12 + 3 * earlier.size
  proved require every hunt in earlier { hunt.is_solved }
  claim every feature: Feature {
    near_twin_pairs(result.hunt.heap, feature) == recipe.near_twins.at(feature)
  }

  heap = knit(recipe.size, recipe.near_twins, edit rng) else panic("a heap couldn't be knitted")

  // `knit` speaks of what `near_twins` returns, and the proof is slow without this link to its
  // spec.
  spec counted = heap.near_twins()
  prove every feature: Feature { counted.at(feature) == near_twin_pairs(heap, feature) }

  Wash { earlier, hunt: Hunt(heap), pile: toss(recipe.size, aspect, edit rng), practicing }
}

pub fn Wash.load(self) -> Load { Load.all[@earlier.size] }

pub fn Wash.is_on_last_heap(self) -> Bool {
  claim result == (@hunt.heap.socks.size == 24)

  @earlier.size == heaps_per_wash - 1
}

pub fn Wash.hunts(self) -> List<Hunt> { @earlier + [@hunt] }

// One sock of each pair that has been found.
pub fn Wash.pairs(self) -> List<Sock> {
  // The pair that's still being looked for isn't given away.
  claim result.size == @earlier.size + if @hunt.is_solved { 1 } else { 0 }
  claim every i, sock in result {
    spec heap = (@earlier + [@hunt])[i].heap
    sock == heap.socks[heap.puppet]
  }

  @hunts().filter(hunt => hunt.is_solved).map(hunt => hunt.puppet())
}

pub fn Wash.time(self) -> Duration {
  var total = @hunt.time()
  for hunt in @earlier { total += hunt.time() }

  total
}

pub fn Wash.skips(self) -> Tally {
  claim every feature: Feature {
    result.at(feature) == (@earlier + [@hunt]).sum(hunt => hunt.skips().at(feature))
  }

  skips = @earlier.map(hunt => hunt.skips()) + [@hunt.skips()]
  Tally.by(feature => skips.sum(tally => tally.at(feature)))
}

pub fn Wash.false_matches(self) -> Int {
  claim result == @earlier.sum(hunt => hunt.false_matches.size) + @hunt.false_matches.size

  @hunts().sum(hunt => hunt.false_matches.size)
}

pub fn Wash.score(self) -> Score {
  spec hunts = @earlier + [@hunt]
  claim every feature: Feature {
    result.slips.at(feature) == hunts.sum(hunt => slips_in(hunt, feature))
      and result.chances.at(feature) == hunts.sum(hunt => chances_in(hunt, feature))
  }

  // The prover follows these sums through a loop, and gives up on them through `map`.
  var scores = List<Score>()
  for hunt in @hunts() { scores.push(Score.of(hunt)) }

  add_up(scores)
}

// The skips that the next heap is dealt by. A practice adds one, which is counted nowhere else.
pub fn Wash.skips_to_deal_by(self) -> Tally {
  claim every feature: Feature {
    result.at(feature) == @hunt.skips().at(feature) + if @practicing == feature { 1 } else { 0 }
  }

  feature = @practicing else return @hunt.skips()
  @hunt.skips().plus(Tally.one(feature))
}

fn Wash.next_recipe(self) -> Recipe {
  Recipe { size: @hunt.heap.socks.size, near_twins: @hunt.heap.near_twins() }.next(
    @skips_to_deal_by()
  )
}

// Returns none if the pair hasn't been found yet, or if this heap is the last.
pub fn Wash.with_next_heap(self, aspect: F64, edit rng: Rng) -> Wash? {
  claim (result is none) == (not @hunt.is_solved or @is_on_last_heap())
  claim if result is some(next) {
    identical(next.earlier, @earlier + [@hunt])
      and is_untouched(next.hunt)
      and next.practicing == @practicing
  }

  // The next heap has more near twins in each feature that was skipped or is being practiced, or in
  // all if there's no such feature. In any other it has just as many as this one.
  spec skips = @hunt.skips()
  spec dwells_on_nothing = @practicing is none and every feature: Feature { skips.at(feature) <= 0 }
  claim if result is some(next) {
    every feature: Feature {
      spec added = near_twin_pairs(next.hunt.heap, feature) - near_twin_pairs(@hunt.heap, feature)
      if dwells_on_nothing or skips.at(feature) > 0 or @practicing == feature {
        added > 0
      } else {
        added == 0
      }
    }
  }

  if not @hunt.is_solved or @is_on_last_heap() { return none }
  deal(@hunts(), @next_recipe(), @practicing, aspect, edit rng)
}

// No sock moves, and the heaps that are finished stay as they were.
spec fn changes_only_the_hunt(before: Wash, after: Wash) -> Bool {
  identical(after.earlier, before.earlier)
    and identical(after.pile, before.pile)
    and after.practicing == before.practicing
}

pub fn Wash.tap(edit self, at: Int) -> Outcome? {
  require 0 <= at < @hunt.heap.socks.size
  claim is_tap(old @hunt, at, result, @hunt) and changes_only_the_hunt(old self, self)

  @hunt.tap(at)
}

// If a tap picks a sock up, a second tap on it puts it down, and leaves everything as it was.
// What's required of each tap is what Wash.tap claims.
pub proof fn two_taps_change_nothing(
  before: Wash,
  holding: Wash,
  after: Wash,
  at: Size,
  second: Outcome?,
) {
  require at < before.hunt.heap.socks.size
  require is_tap(before.hunt, at, :picked_up, holding.hunt)
    and changes_only_the_hunt(before, holding)
  require is_tap(holding.hunt, at, second, after.hunt) and changes_only_the_hunt(holding, after)
  claim second is some(:put_down) and identical(after, before)
}

pub fn Wash.take_hint(edit self) -> Feature? {
  claim is_hint(old @hunt, result, @hunt) and changes_only_the_hunt(old self, self)

  @hunt.take_hint()
}

pub fn Wash.spend(edit self, time: Duration) {
  claim is_wait(old @hunt, time, @hunt) and changes_only_the_hunt(old self, self)

  @hunt.spend(time)
}
