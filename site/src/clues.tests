// Having a near twin, or having none, mustn't be a clue to the true pair.
import random { Rng }
import ./heap { Heap }
import ./knitting { knit }
import ./recipe { Recipe, heaps_per_wash, reachable_recipes }
import ./sock { differences }
import ./tally { Tally }
import ./wash { Wash }

// The percentage of true pairs that have a near twin, less the percentage of other socks that do.
fn lead_of_true_pairs(heaps: [Heap]) -> F64 {
  var pairs = 0, others = 0
  for heap in heaps {
    for at, sock in heap.socks {
      if at == heap.twin or not heap.socks.any(other => differences(sock, other).size == 1) {
        continue
      }

      if at == heap.puppet { pairs += 1 } else { others += 1 }
    }
  }

  all_others = heaps.sum(heap => heap.socks.size - 2)
  100.0 * (F64(pairs) / F64(heaps.size) - F64(others) / F64(all_others))
}

test "in the first heap of a first wash, the true pair has a near twin as often as other socks" {
  set_time_limit(120s)
  var rng = random.new(1)
  heaps = List.filled_by(400, _ => Wash(Tally {}, 1.0, edit rng).hunt.heap)
  expect heaps.all(heap => heap.socks.size == 12 and heap.near_twins() == Tally.by(_ => 1))
  expect lead_of_true_pairs(heaps).abs() <= 15.0
}

fn knit_many(recipe: Recipe, count: Size, edit rng: Rng) -> List<Heap> {
  List.filled_by(count, _ => knit(recipe.size, recipe.near_twins, edit rng) else panic("gave up"))
}

test "so it does with two near twins of each kind, and with 17 in the toe" {
  set_time_limit(120s)
  recipe = each(
    Recipe { size: 12, near_twins: Tally.by(_ => 2) },
    Recipe { size: 15, near_twins: Tally.by(_ => 2) },
    Recipe { size: 24, near_twins: Tally { cuff: 1, heel: 1, toe: 17, pattern: 1 } },
  )

  var rng = random.new(1)
  expect lead_of_true_pairs(knit_many(recipe, 400, edit rng)).abs() <= 15.0
}

// Over 200 deals, chance moves a lead by a standard deviation of at most 3.5 points.
test "so it does in every recipe that a player can reach" {
  set_time_limit(10m)
  var rng = random.new(1), telltale = List<(Recipe, F64)>()
  for recipe in reachable_recipes(each(0..heaps_per_wash)) {
    lead = lead_of_true_pairs(knit_many(recipe, 200, edit rng))
    if lead.abs() > 15.0 { telltale.push((recipe, lead.round())) }
  }

  expect telltale == []
}
