// Finds socks for a heap that has just the near twins that were asked for.
//
// The search starts with every style on a third of the socks, and only ever trades a style between
// two socks, so the colors stay even. Its counts don't have to be trusted, since `find_heap`
// checks the answer.
import random { Rng }
import ./heap { Heap }
import ./sock { Feature, Sock, Style, style_count }
import ./tally { Tally }

const most_attempts = 400
const most_attempts_to_blend_in = 10
const trades_per_attempt = 4_000

// What a search looks for. It may leave to chance whether the true pair has a near twin.
type Goal { size: Size, near_twins: Tally, pair_has_near_twin: Bool? = none }

// Returns none if it gives up.
pub fn knit(size: Size, near_twins: Tally, edit rng: Rng) -> Heap? {
  claim if result is some(heap) { heap.socks.size == size and heap.near_twins() == near_twins }

  goal = Goal { size, near_twins }
  heap = try find_heap(goal, most_attempts, edit rng)

  // The true pair takes two of each of its styles, which leaves fewer for its near twins. Left to
  // chance it would stand out by having none, so it has one just if a sock picked at random does.
  (draft, pair) = (Draft(heap.socks), heap.socks[heap.puppet])
  others = heap.socks.filter(sock => sock != pair)
  wanted = draft.has_near_twin(others[rng.below(others.size)])
  if draft.has_near_twin(pair) == wanted { return heap }

  // A heap that's crowded with near twins may have no room for a pair without one. Few of its other
  // socks are without one either, so there the first heap will do.
  find_heap(Goal { ..goal, pair_has_near_twin: wanted }, most_attempts_to_blend_in, edit rng)
    else heap
}

fn find_heap(goal: Goal, attempts: Int, edit rng: Rng) -> Heap? {
  for _ in 0..attempts {
    var socks = search(goal, edit rng) else continue
    rng.shuffle(edit socks)
    heap = Heap.of(socks) else continue
    if heap.socks.size == goal.size and heap.near_twins() == goal.near_twins { return heap }
  }

  none
}

// This is simulated annealing. A trade that makes things worse is sometimes kept, though less often
// as the search goes on, so that it can climb out of a dead end.
fn search(goal: Goal, edit rng: Rng) -> List<Sock>? {
  var draft = Draft(even_socks(goal.size, edit rng))
  var error = draft.error(goal)
  for trade in 0..trades_per_attempt {
    if error == 0 { return draft.socks }

    (a, b) = (rng.below(goal.size), rng.below(goal.size))
    feature = Feature.all[rng.below(Feature.all.size)]
    if draft.socks[a].style(feature) == draft.socks[b].style(feature) { continue }

    draft.trade(a, b, feature)
    new_error = draft.error(goal)
    heat = 0.7 - 0.5 * F64(trade) / F64(trades_per_attempt)
    if new_error <= error or rng.chance((F64(error - new_error) / heat).exp()) {
      error = new_error
    } else {
      draft.trade(a, b, feature)
    }
  }

  none
}

fn even_socks(size: Size, edit rng: Rng) -> List<Sock> {
  var socks = List.filled(size, Sock { cuff: 0, heel: 0, toe: 0, pattern: 0 })
  for feature in Feature.all {
    rng.shuffle(edit socks)
    for i, edit sock in socks { sock = sock.restyled(feature, Style(i % style_count)) }
  }

  socks
}

// Socks, with running counts of their exact pairs and near twins, which make a trade quick to
// judge. Socks that match exactly count as one among the near twins.
type Draft {
  socks: List<Sock>,
  // How many socks there are of each kind, by `kind_of`.
  census: List<Int>,
  exact_pairs: Int = 0,
  near_twins: List<Int>,
}

fn kind_of(sock: Sock) -> Int {
  ((sock.cuff * style_count + sock.heel) * style_count + sock.toe) * style_count + sock.pattern
}

// What one step in each feature's style adds to a sock's kind.
const place_values = Feature.all.map(feature => {
  kind_of(Sock { cuff: 0, heel: 0, toe: 0, pattern: 0 }.restyled(feature, 1))
})

fn Draft.new(socks: [Sock]) -> Draft {
  var draft = Draft {
    socks,
    census: List.filled(style_count.pow(Feature.all.size), 0),
    near_twins: List.filled(Feature.all.size, 0),
  }

  for sock in socks { draft.count_in(sock) }

  draft
}

fn Draft.error(self, goal: Goal) -> Int {
  var misses =
    Feature.all.sum(feature => (@near_twins[Int(feature)] - goal.near_twins.at(feature)).abs())
  if goal.pair_has_near_twin is some(wanted) and @true_pair() is some(pair) {
    if @has_near_twin(pair) != wanted { misses += 1 }
  }

  misses + 2 * (@exact_pairs - 1).abs()
}

// One of its socks, or none unless there's just one exact pair.
fn Draft.true_pair(self) -> Sock? {
  if @exact_pairs != 1 { return none }
  @socks.first_where(sock => @census[kind_of(sock)] > 1)
}

fn Draft.has_near_twin(self, sock: Sock) -> Bool {
  Feature.all.any(feature => @near_twins_of(sock, feature) > 0)
}

fn Draft.trade(edit self, a: Int, b: Int, feature: Feature) {
  (from_a, from_b) = (@socks[a].style(feature), @socks[b].style(feature))
  @restyle(a, feature, from_b)
  @restyle(b, feature, from_a)
}

fn Draft.restyle(edit self, at: Int, feature: Feature, style: Style) {
  before = @socks[at]
  after = before.restyled(feature, style)
  @count_out(before)
  @count_in(after)
  @socks[at] = after
}

fn Draft.count_in(edit self, sock: Sock) {
  @count_pairs_with(sock, 1)
  @census[kind_of(sock)] += 1
}

fn Draft.count_out(edit self, sock: Sock) {
  @census[kind_of(sock)] -= 1
  @count_pairs_with(sock, -1)
}

fn Draft.count_pairs_with(edit self, sock: Sock, sign: Int) {
  matches = @census[kind_of(sock)]
  @exact_pairs += sign * matches
  if matches > 0 { return }
  for feature in Feature.all {
    @near_twins[Int(feature)] += sign * @near_twins_of(sock, feature)
  }
}

fn Draft.near_twins_of(self, sock: Sock, feature: Feature) -> Int {
  (kind, style, place_value) = (kind_of(sock), sock.style(feature), place_values[Int(feature)])
  var kinds = 0
  for other in 0..style_count {
    if other != style and @census[kind + (other - style) * place_value] > 0 { kinds += 1 }
  }

  kinds
}
