// What's remembered from one visit to the next.
import json { Json }
import ./chart { Chart, ChartedWash }
import ./score { Score }
import ./sock { Feature }
import ./tally { Tally }
import ./wash { Wash }

pub data History {
  washes: Size = 0,
  best_ms: Int? = none,
  // The skips of all the washes that were finished.
  skips: Tally = Tally {},
  // The skips of the latest heap, from which the next wash begins.
  last_heap_skips: Tally = Tally {},
  chart: Chart = Chart(),
}

pub History is Json

// Nobody could play enough to get here, and it leaves any count room to grow.
const largest_number = 1 << 53

// No wash has nearly this many chances in a feature, and the chart's sums have room for it.
const most_chances = 1_000

// Returns none if the text is damaged, which includes having a number that no play could give.
pub fn read_history(text: Str) -> History? {
  history = try json.try_decode<History>(text)
  numbers =
    Feature.all.map(feature => history.skips.at(feature)) + [history.washes, history.best_ms else 0]
  is_possible = numbers.all(number => 0 <= number <= largest_number)
    and history.chart.washes.all(could_be_played)
  if is_possible { history } else { none }
}

fn could_be_played(wash: ChartedWash) -> Bool {
  0 <= wash.ms <= largest_number
    and Feature.all.all(feature => wash.score.chances.at(feature) <= most_chances)
}

// Takes note of a wash in which two socks have just been matched, rightly or not. Returns true if
// that finished it, in a new best time.
pub fn History.record(edit self, wash: Wash) -> Bool {
  spec is_finished = wash.earlier.size == 4 and wash.hunt.is_solved
  claim if wash.practicing is not none {
    identical(self, old self) and not result
  } else if is_finished {
    @washes == old @washes + 1
      and @last_heap_skips == wash.hunt.skips()
      and @chart.washes.first()?.score == wash.score()
      and @chart.washes[1..] == (old @chart.washes)[..min(old @chart.washes.size, 9)]
  } else {
    identical(self, History { ..old self, last_heap_skips: wash.hunt.skips() }) and not result
  }

  if wash.practicing is not none { return false }
  @last_heap_skips = wash.hunt.skips()
  wash.is_on_last_heap()
    and wash.hunt.is_solved
    and @add_wash(wash.time().ms(), wash.skips(), wash.score())
}

// Returns true if this wash beat the best of the earlier ones.
fn History.add_wash(edit self, ms: Int, skips: Tally, score: Score) -> Bool {
  claim @best_ms == min(ms, old @best_ms else ms)
  claim result == (old @best_ms is some(best) and ms < best)
  claim @washes == old @washes + 1 and @last_heap_skips == old @last_heap_skips
  claim every feature: Feature {
    @skips.at(feature) == old @skips.at(feature) + skips.at(feature)
  }

  claim @chart.washes
    == [ChartedWash { ms, score }] + (old @chart.washes)[..min(old @chart.washes.size, 9)]

  best = @best_ms else ms
  @best_ms = min(ms, best)
  @washes += 1
  @skips = @skips.plus(skips)
  @chart.add(ChartedWash { ms, score })
  ms < best
}
