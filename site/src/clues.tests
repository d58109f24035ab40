// Having a near twin, or having none, mustn't be a clue to the true pair.
import random
import ./heap { Heap }
import ./sock { differences }
import ./tally { Tally }
import ./wash { Wash }

// The percentage of true pairs that have a near twin, less the percentage of other socks that do.
fn lead_of_true_pairs(heaps: [Heap]) -> F64 {
  var pairs = 0, others = 0
  for heap in heaps {
    for at, sock in heap.socks {
      if at == heap.twin or not heap.socks.any(other => differences(sock, other).size == 1) {
        continue
      }

      if at == heap.puppet { pairs += 1 } else { others += 1 }
    }
  }

  all_others = heaps.sum(heap => heap.socks.size - 2)
  100.0 * (F64(pairs) / F64(heaps.size) - F64(others) / F64(all_others))
}

test "in the first heap of a first wash, the true pair has a near twin as often as other socks" {
  set_time_limit(120s)
  var rng = random.new(1)
  heaps = List.filled_by(400, _ => Wash(Tally {}, 1.0, edit rng).hunt.heap)
  expect heaps.all(heap => heap.socks.size == 12 and heap.near_twins() == Tally.by(_ => 1))
  expect lead_of_true_pairs(heaps).abs() <= 15.0
}
