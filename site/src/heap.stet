// A heap of socks that keeps the game's rules. `Heap.of` is the only way to get one.
import ./sock { Feature, Sock, are_near_twins, differ_only_in, style_count }
import ./tally { Tally }

// `puppet` and `twin` are the positions of the true pair in `socks`.
pub type Heap { pub readonly socks: List<Sock>, pub readonly puppet: Int, pub readonly twin: Int }
  claim 0 <= @puppet < @twin < @socks.size
  // The true pair share every feature, and all other pairs differ in at least one.
  claim every later in 0..@socks.size {
    every earlier in 0..later {
      (@socks[earlier] == @socks[later]) == (earlier == @puppet and later == @twin)
    }
  }
  // Every color and pattern is on exactly a third of the socks.
  claim every feature: Feature {
    every style in 0..style_count { wearers(@socks, feature, style) * style_count == @socks.size }
  }

fn wearers(socks: [Sock], feature: Feature, style: Int) -> Int {
  socks.count(sock => sock.style(feature) == style)
}

// Returns none if these socks break a rule.
pub fn Heap.of(socks: [Sock]) -> Heap? {
  claim if result is some(heap) { heap.socks == socks }

  (puppet, twin) = try first_match(socks)
  if not is_only_match(socks, puppet, twin) or not has_even_styles(socks) { return none }
  Heap { socks, puppet, twin }
}

fn first_match(socks: [Sock]) -> (Int, Int)? {
  for later in 0..socks.size {
    if socks[..later].find(socks[later]) is some(earlier) { return (earlier, later) }
  }

  none
}

fn is_only_match(socks: [Sock], puppet: Int, twin: Int) -> Bool {
  for later in 0..socks.size {
    for earlier in 0..later {
      if socks[earlier] == socks[later] and (earlier, later) != (puppet, twin) { return false }
    }
  }

  true
}

fn has_even_styles(socks: [Sock]) -> Bool {
  Feature.all.all(feature => {
    [0, 1, 2].all(style => wearers(socks, feature, style) * style_count == socks.size)
  })
}

// How many near twins a heap has in this feature. Its true pair counts as one sock.
pub spec fn near_twin_pairs(heap: Heap, feature: Feature) -> Int {
  pairs_among(heap.socks[..heap.twin] + heap.socks[heap.twin + 1..], feature)
}

// How many ways there are to choose two socks that differ in this feature, and in no other.
spec fn pairs_among(socks: [Sock], feature: Feature) -> Int {
  range_list(0, socks.size).sum(later => {
    socks[..later].count(earlier => differ_only_in(earlier, socks[later], feature))
  })
}

// How many pairs of socks differ in just the cuff, how many in just the heel, and so on.
pub fn Heap.near_twins(self) -> Tally {
  claim every feature: Feature { result.at(feature) == near_twin_pairs(self, feature) }

  socks = @without_twin()
  Tally.by(feature => count_near_twins(socks, feature))
}

fn Heap.without_twin(self) -> List<Sock> { @socks[..@twin] + @socks[@twin + 1..] }

fn count_near_twins(socks: [Sock], feature: Feature) -> Int {
  claim result == pairs_among(socks, feature)

  var pairs = 0
  for later, sock in socks {
    pairs += socks[..later].count(earlier => are_near_twins(earlier, sock, feature))
  }

  pairs
}

// How many of a heap's near twins in this feature are listed, however often and in either order.
pub spec fn listed_near_twin_pairs(heap: Heap, listed: [(Sock, Sock)], feature: Feature) -> Int {
  listed_pairs_among(heap.socks[..heap.twin] + heap.socks[heap.twin + 1..], listed, feature)
}

spec fn listed_pairs_among(socks: [Sock], listed: [(Sock, Sock)], feature: Feature) -> Int {
  range_list(0, socks.size).sum(later => {
    socks[..later].count(earlier => {
      differ_only_in(earlier, socks[later], feature)
        and (listed.has((earlier, socks[later])) or listed.has((socks[later], earlier)))
    })
  })
}

// Like `near_twins`, but this counts only those that are listed.
pub fn Heap.near_twins_in(self, listed: [(Sock, Sock)]) -> Tally {
  claim every feature: Feature {
    result.at(feature) == listed_near_twin_pairs(self, listed, feature)
      and 0 <= result.at(feature) <= near_twin_pairs(self, feature)
  }

  socks = @without_twin()
  Tally.by(feature => count_listed(socks, listed, feature))
}

fn count_listed(socks: [Sock], listed: [(Sock, Sock)], feature: Feature) -> Int {
  claim result == listed_pairs_among(socks, listed, feature)
  claim 0 <= result <= pairs_among(socks, feature)

  var pairs = 0
  for later, sock in socks {
    pairs += socks[..later].count(earlier => {
      are_near_twins(earlier, sock, feature)
        and (listed.has((earlier, sock)) or listed.has((sock, earlier)))
    })
  }

  pairs
}

// Counting colors is no help, since the true pair's are exactly as common as any other sock's.
pub proof fn true_pair_blends_in(heap: Heap, other: Sock, feature: Feature) {
  spec puppet = heap.socks[heap.puppet]
  claim heap.socks.count(sock => sock.style(feature) == puppet.style(feature))
    == heap.socks.count(sock => sock.style(feature) == other.style(feature))
}
