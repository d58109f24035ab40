// The search of one heap: what's been picked up, what went wrong, and how long it has taken.
import ./heap { Heap }
import ./sock { Feature, Sock, differences }
import ./tally { Tally }

pub const false_match_penalty = 3s
pub const hint_penalty = 10s

// What the puppet remembers of itself when it's asked for a hint, in order.
const hint_order: List<Feature> = [:pattern, :cuff]

// The positions of two socks that the player took for the pair, and how they differ.
pub data FalseMatch { first: Int, second: Int, skipped: List<Feature> }

// What came of a tap that wasn't ignored.
pub type Outcome = picked_up | put_down | false_match(FalseMatch) | found

pub type Hunt {
  pub readonly heap: Heap,
  pub readonly held: Int? = none,
  // The two socks of each false match.
  pub readonly false_matches: List<(Sock, Sock)> = [],
  pub readonly hints: List<Feature> = [],
  pub readonly is_solved: Bool = false,
  searched: Duration = 0s,
}
  claim if @held is some(at) { 0 <= at < @heap.socks.size }
  // The puppet remembers its pattern, then its cuff, and then no more.
  claim @hints.size <= 2 and every i, hint in @hints {
    hint == if i == 0 { :pattern } else { :cuff }
  }
  // The player never holds a sock that's out of the running.
  claim if @held is some(at) { not @is_solved and fits_hints(@heap, @hints.size, at) }

// Whether a sock agrees with all that the puppet has said in this many hints.
spec fn fits_hints(heap: Heap, hints: Int, at: Int) -> Bool {
  spec (sock, puppet) = (heap.socks[at], heap.socks[heap.puppet])
  (hints < 1 or sock.pattern == puppet.pattern) and (hints < 2 or sock.cuff == puppet.cuff)
}

pub spec fn is_untouched(hunt: Hunt) -> Bool {
  hunt.held is none
    and not hunt.is_solved
    and hunt.hints.is_empty()
    and hunt.false_matches.is_empty()
    and hunt.searched == 0s
}

pub fn Hunt.new(heap: Heap) -> Hunt {
  claim identical(result.heap, heap) and is_untouched(result)

  Hunt { heap }
}

pub fn Hunt.puppet(self) -> Sock { @heap.socks[@heap.puppet] }

pub fn Hunt.is_true_pair(self, at: Int) -> Bool { at == @heap.puppet or at == @heap.twin }

// How many of the false matches differed in each feature.
pub fn Hunt.skips(self) -> Tally {
  claim every feature: Feature {
    result.at(feature) == @false_matches.count(((a, b)) => a.style(feature) != b.style(feature))
  }

  Tally.by(feature => @false_matches.count(((a, b)) => a.style(feature) != b.style(feature)))
}

// Whether a hint has shown that this sock isn't one of the pair.
pub fn Hunt.is_ruled_out(self, at: Int) -> Bool {
  require 0 <= at < @heap.socks.size
  claim result == not fits_hints(@heap, @hints.size, at)
  claim if @is_true_pair(at) { not result }

  @hints.any(feature => @heap.socks[at].style(feature) != @puppet().style(feature))
}

// Whether a sock is still in the running. Once the pair is found, no other is.
pub fn Hunt.is_candidate(self, at: Int) -> Bool {
  require 0 <= at < @heap.socks.size
  claim result == if @is_solved { @is_true_pair(at) } else { fits_hints(@heap, @hints.size, at) }

  // The true pair are never put out of reach, and no sock is until a hint or the find.
  claim if @is_true_pair(at) or (@hints.is_empty() and not @is_solved) { result }

  if @is_solved { @is_true_pair(at) } else { not @is_ruled_out(at) }
}

// All that a tap does. This and the two like it below are named so that a Wash can claim them too.
pub spec fn is_tap(before: Hunt, at: Int, outcome: Outcome?, after: Hunt) -> Bool {
  spec is_in_play = not before.is_solved and fits_hints(before.heap, before.hints.size, at)
  spec socks = before.heap.socks
  spec is_right_outcome = match outcome {
    none => not is_in_play and after.held == before.held
    some(:picked_up) => is_in_play and before.held is none and after.held == at
    some(:put_down) => is_in_play and before.held == at and after.held is none
    some(:found) =>
      is_in_play and before.held is some(held) and held != at and socks[held] == socks[at]
    some(:false_match(pair)) => is_in_play
      and before.held == pair.first
      and pair.second == at
      and socks[pair.first] != socks[at]
      and after.held is none
      and every feature: Feature {
        pair.skipped.has(feature) == (socks[pair.first].style(feature) != socks[at].style(feature))
      }
  }

  spec false_matches = match outcome {
    some(:false_match(pair)) => before.false_matches + [(socks[pair.first], socks[at])]
    else => before.false_matches
  }

  is_right_outcome
    and after.false_matches == false_matches
    and identical(after.heap, before.heap)
    and after.hints == before.hints
    and after.searched == before.searched
    and after.is_solved == (before.is_solved or outcome is some(:found))
    // A false match counts a skip for just the features in which its socks differ.
    and every feature: Feature {
      spec is_skipped = outcome is some(:false_match(pair)) and pair.skipped.has(feature)
      after.skips().at(feature) == before.skips().at(feature) + if is_skipped { 1 } else { 0 }
    }
}

// Returns none if the sock is out of the running, or the pair has been found.
pub fn Hunt.tap(edit self, at: Int) -> Outcome? {
  require 0 <= at < @heap.socks.size
  claim is_tap(old self, at, result, self)

  // Tapping both of the true pair always wins, and nothing else does.
  claim @is_solved
    == (old @is_solved
      or (old @held is some(held) and held != at and @is_true_pair(held) and @is_true_pair(at)))

  if @is_solved or @is_ruled_out(at) { return none }
  first = @held.take() else {
    @held = at
    return :picked_up
  }

  if first == at { return :put_down }
  if @heap.socks[first] == @heap.socks[at] {
    @is_solved = true
    return :found
  }

  skipped = differences(@heap.socks[first], @heap.socks[at])
  @false_matches.push((@heap.socks[first], @heap.socks[at]))
  :false_match(FalseMatch { first, second: at, skipped })
}

pub fn Hunt.has_hint(self) -> Bool { not @is_solved and @hints.size < hint_order.size }

// All that asking for a hint does. The sock in her hand stays there if it's still in the running.
pub spec fn is_hint(before: Hunt, told: Feature?, after: Hunt) -> Bool {
  spec has_none = before.is_solved or before.hints.size == 2
  feature = told else return has_none and identical(after, before)
  spec keeps_hold = before.held is some(at) and fits_hints(after.heap, after.hints.size, at)
  not before.is_solved
    and not after.is_solved
    and after.hints == before.hints + [feature]
    and after.held == (if keeps_hold { before.held } else { none })
    and identical(after.heap, before.heap)
    and after.searched == before.searched
    and after.false_matches == before.false_matches
}

// Returns the feature that the puppet has remembered, or none if it has no more hints.
pub fn Hunt.take_hint(edit self) -> Feature? {
  claim is_hint(old self, result, self)

  if not @has_hint() { return none }

  feature = hint_order[@hints.size]
  was_held = @held.take()
  @hints.push(feature)
  if was_held is some(at) and not @is_ruled_out(at) { @held = at }
  feature
}

// All that passing time does. The clock stops once the pair is found.
pub spec fn is_wait(before: Hunt, time: Duration, after: Hunt) -> Bool {
  if before.is_solved { return identical(after, before) }
  identical(after, Hunt { ..before, searched: before.searched + time })
}

pub fn Hunt.spend(edit self, time: Duration) {
  claim is_wait(old self, time, self)

  if not @is_solved { @searched += time }
}

// The time with its penalties. It's cut to tenths of a second, so that the times on the page add
// up.
pub fn Hunt.time(self) -> Duration {
  Duration.from_ms(@searched.ms() / 100 * 100)
    + false_match_penalty * @false_matches.size
    + hint_penalty * @hints.size
}
