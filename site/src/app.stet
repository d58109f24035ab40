import random
import ./heap { Heap }
import ./pile { Pile }
import ./knitting { knit }
import ./loads { Load }
import ./sock_view
import ./tally { Tally }
import ./tossing { toss }

view Page() {
  <main>
    for load in Load.all { <Sample load={load}/> }
  </main>
}

view Sample(load: Load) {
  live heap = sample_heap(12 + 3 * Int(load))
  live pile = sample_pile(@heap.socks.size)
  live bounds = @pile.bounds()

  <svg
    viewBox="{@bounds.left} {@bounds.top} {@bounds.right - @bounds.left} {@bounds.bottom - @bounds.top}"
    role="img"
    aria-label={load.title}
  >
    for i, sock in @heap.socks key i {
      <sock_view.Drawing sock={sock} pose={@pile.layers[i].pose} load={load}/>
    }
  </svg>
}

fn sample_heap(size: Size) -> Heap {
  var rng = random.new(1)
  knit(size, Tally.by(_ => 2), edit rng) else panic("the heap couldn't be knitted")
}

fn sample_pile(size: Size) -> Pile {
  var rng = random.new(size)
  toss(size, 1.4, edit rng)
}
