// The search of one heap: what's been picked up, what went wrong, and how long it has taken.
import ./heap { Heap }
import ./sock { Feature, Sock, differences }
import ./tally { Tally }

pub const false_match_penalty = 3s
pub const hint_penalty = 10s

// What the puppet remembers of itself when it's asked for a hint, in order.
const hint_order: List<Feature> = [:pattern, :cuff]

// The positions of two socks that the player took for the pair, and how they differ.
pub data FalseMatch { first: Int, second: Int, skipped: List<Feature> }

pub type Outcome = ignored | picked_up | put_down | false_match(FalseMatch) | found

pub type Hunt {
  pub readonly heap: Heap,
  pub readonly held: Int? = none,
  pub readonly false_matches: Int = 0,
  // How many of the false matches differed in each feature.
  pub readonly skips: Tally = Tally {},
  pub readonly hints: List<Feature> = [],
  pub readonly is_solved: Bool = false,
  searched: Duration = 0s,
}
  claim if @held is some(at) { 0 <= at < @heap.socks.size }

pub fn Hunt.new(heap: Heap) -> Hunt { Hunt { heap } }

pub fn Hunt.puppet(self) -> Sock { @heap.socks[@heap.puppet] }

pub fn Hunt.is_true_pair(self, at: Int) -> Bool { at == @heap.puppet or at == @heap.twin }

// Whether a hint has shown that this sock isn't one of the pair.
pub fn Hunt.is_ruled_out(self, at: Int) -> Bool {
  require 0 <= at < @heap.socks.size
  claim if @is_true_pair(at) { not result }

  @hints.any(feature => @heap.socks[at].style(feature) != @puppet().style(feature))
}

// Whether a sock is still in the running. Once the pair is found, no other is.
pub fn Hunt.is_candidate(self, at: Int) -> Bool {
  if @is_solved { @is_true_pair(at) } else { not @is_ruled_out(at) }
}

pub fn Hunt.tap(edit self, at: Int) -> Outcome {
  require 0 <= at < @heap.socks.size
  claim identical(@heap, old @heap)

  // Tapping both of the true pair always wins, and nothing else does.
  claim @is_solved
    == (old @is_solved
      or (old @held is some(held) and held != at and @is_true_pair(held) and @is_true_pair(at)))

  // The second sock of a match counts a skip for just the features in which the two differ.
  spec is_in_play = not old @is_solved and not old @is_ruled_out(at)
  claim every feature: Feature {
    spec is_skipped = is_in_play
      and (old @held is some(held)
        and @heap.socks[held].style(feature) != @heap.socks[at].style(feature))
    @skips.at(feature) == old @skips.at(feature) + if is_skipped { 1 } else { 0 }
  }

  if @is_solved or @is_ruled_out(at) { return :ignored }
  first = @held.take() else {
    @held = at
    return :picked_up
  }

  if first == at { return :put_down }
  if @heap.socks[first] == @heap.socks[at] {
    @is_solved = true
    return :found
  }

  skipped = differences(@heap.socks[first], @heap.socks[at])
  @skips = @skips.plus(Tally.by(feature => if skipped.has(feature) { 1 } else { 0 }))
  @false_matches += 1
  :false_match(FalseMatch { first, second: at, skipped })
}

pub fn Hunt.has_hint(self) -> Bool { not @is_solved and @hints.size < hint_order.size }

// Returns the feature that the puppet has remembered, or none if it has no more hints.
pub fn Hunt.take_hint(edit self) -> Feature? {
  if not @has_hint() { return none }

  feature = hint_order[@hints.size]
  @hints.push(feature)
  if @held is some(at) and @is_ruled_out(at) { @held = none }
  feature
}

// The clock stops once the pair is found.
pub fn Hunt.spend(edit self, time: Duration) {
  if not @is_solved { @searched += time }
}

// The time with its penalties. It's cut to tenths of a second, so that the times on the page add
// up.
pub fn Hunt.time(self) -> Duration {
  Duration.from_ms(@searched.ms() / 100 * 100)
    + false_match_penalty * @false_matches
    + hint_penalty * @hints.size
}
