// Finds socks for a heap that has just the near twins that were asked for.
//
// The search starts with every style on a third of the socks, and only ever trades a style between
// two socks, so the colors stay even. Nothing here has to be trusted, since `knit` checks the
// answer.
import random { Rng }
import ./heap { Heap }
import ./sock { Feature, Sock, Style, style_count }
import ./tally { Tally }

const most_attempts = 400
const trades_per_attempt = 4_000

// Returns none if it gives up.
pub fn knit(size: Size, near_twins: Tally, edit rng: Rng) -> Heap? {
  claim if result is some(heap) { heap.socks.size == size and heap.near_twins() == near_twins }

  for _ in 0..most_attempts {
    var socks = search(size, near_twins, edit rng) else continue
    rng.shuffle(edit socks)
    heap = Heap.of(socks) else continue
    if heap.socks.size == size and heap.near_twins() == near_twins { return heap }
  }

  none
}

// This is simulated annealing. A trade that makes things worse is sometimes kept, though less often
// as the search goes on, so that it can climb out of a dead end.
fn search(size: Size, wanted: Tally, edit rng: Rng) -> List<Sock>? {
  var draft = Draft(even_socks(size, edit rng))
  var error = draft.error(wanted)
  for trade in 0..trades_per_attempt {
    if error == 0 { return draft.socks }

    (a, b) = (rng.below(size), rng.below(size))
    feature = Feature.all[rng.below(Feature.all.size)]
    if draft.socks[a].style(feature) == draft.socks[b].style(feature) { continue }

    draft.trade(a, b, feature)
    new_error = draft.error(wanted)
    heat = 0.7 - 0.5 * F64(trade) / F64(trades_per_attempt)
    if new_error <= error or rng.chance((F64(error - new_error) / heat).exp()) {
      error = new_error
    } else {
      draft.trade(a, b, feature)
    }
  }

  none
}

fn even_socks(size: Size, edit rng: Rng) -> List<Sock> {
  var socks = List.filled(size, Sock { cuff: 0, heel: 0, toe: 0, pattern: 0 })
  for feature in Feature.all {
    rng.shuffle(edit socks)
    for i, edit sock in socks { sock = sock.restyled(feature, Style(i % style_count)) }
  }

  socks
}

// Socks, with running counts of their exact pairs and near twins, which make a trade quick to
// judge. Socks that match exactly count as one among the near twins.
type Draft {
  socks: List<Sock>,
  // How many socks there are of each kind, by `kind_of`.
  census: List<Int>,
  exact_pairs: Int = 0,
  near_twins: List<Int>,
}

fn kind_of(sock: Sock) -> Int {
  ((sock.cuff * style_count + sock.heel) * style_count + sock.toe) * style_count + sock.pattern
}

fn Draft.new(socks: [Sock]) -> Draft {
  var draft = Draft {
    socks,
    census: List.filled(style_count.pow(Feature.all.size), 0),
    near_twins: List.filled(Feature.all.size, 0),
  }

  for sock in socks { draft.count_in(sock) }

  draft
}

fn Draft.error(self, wanted: Tally) -> Int {
  misses = Feature.all.sum(feature => (@near_twins[Int(feature)] - wanted.at(feature)).abs())
  misses + 2 * (@exact_pairs - 1).abs()
}

fn Draft.trade(edit self, a: Int, b: Int, feature: Feature) {
  (from_a, from_b) = (@socks[a].style(feature), @socks[b].style(feature))
  @restyle(a, feature, from_b)
  @restyle(b, feature, from_a)
}

fn Draft.restyle(edit self, at: Int, feature: Feature, style: Style) {
  before = @socks[at]
  after = before.restyled(feature, style)
  @count_out(before)
  @count_in(after)
  @socks[at] = after
}

fn Draft.count_in(edit self, sock: Sock) {
  @count_pairs_with(sock, 1)
  @census[kind_of(sock)] += 1
}

fn Draft.count_out(edit self, sock: Sock) {
  @census[kind_of(sock)] -= 1
  @count_pairs_with(sock, -1)
}

fn Draft.count_pairs_with(edit self, sock: Sock, sign: Int) {
  matches = @census[kind_of(sock)]
  @exact_pairs += sign * matches
  if matches > 0 { return }
  for feature in Feature.all {
    @near_twins[Int(feature)] += sign * @near_twins_of(sock, feature)
  }
}

fn Draft.near_twins_of(self, sock: Sock, feature: Feature) -> Int {
  var kinds = 0
  for step in 1..style_count {
    other = sock.restyled(feature, Style((sock.style(feature) + step) % style_count))
    if @census[kind_of(other)] > 0 { kinds += 1 }
  }

  kinds
}
