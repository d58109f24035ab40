// What's remembered from one visit to the next.
import json { Json }
import ./tally { Tally }

pub data History {
  washes: Size = 0,
  best_ms: Int? = none,
  // The skips of all the washes that were finished.
  skips: Tally = Tally {},
  // The skips of the latest heap, from which the next wash begins.
  last_heap_skips: Tally = Tally {},
}

pub History is Json

// Returns true if this wash beat the best of the earlier ones.
pub fn History.add_wash(edit self, ms: Int, skips: Tally) -> Bool {
  claim @best_ms == min(ms, old @best_ms else ms)
  claim result == (old @best_ms is some(best) and ms < best)

  best = @best_ms else ms
  @best_ms = min(ms, best)
  @washes += 1
  @skips = @skips.plus(skips)
  ms < best
}
