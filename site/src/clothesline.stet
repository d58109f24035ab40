// A line with a place for each heap's pair, which is pegged up once it's found.
import ./geometry { Point }
import ./loads { Load }
import ./outlines
import ./pose { Pose }
import ./recipe { heaps_per_wash }
import ./sock { Sock }
import ./sock_view { Drawing, path_of }

const spacing = 250.0
const width = spacing * F64(heaps_per_wash)
const sag = 26.0

pub view Clothesline(pairs: [Sock]) {
  <svg
    class="clothesline"
    viewBox="0 -16 {width} 264"
    role="img"
    aria-label="{pairs.size} of {heaps_per_wash} pairs found"
  >
    <path class="rope" d="M0 0Q{width / 2.0} {2.0 * sag} {width} 0"/>
    for place in 0..heaps_per_wash {
      x = spacing * F64(place) + 66.0
      if pairs.get(place) is some(sock) {
        <g class="pair">
          <Pegged x={x + 56.0} sock={sock} load={Load.all[place]}/>
          <Pegged x={x} sock={sock} load={Load.all[place]}/>
        </g>
      } else {
        <path class="missing" d={path_of(hanging_at(x + 28.0), [outlines.whole_sock()])}/>
      }
    }
  </svg>
}

view Pegged(x: F64, sock: Sock, load: Load) {
  <Drawing sock={sock} pose={hanging_at(x)} load={load}/>
  <rect class="peg" x={x - 6.0} y={hanging_at(x).start.y - 20.0} width="12" height="32" rx="4"/>
}

// The rope is a parabola.
fn hanging_at(x: F64) -> Pose {
  part = x / width
  Pose { start: Point { x, y: 4.0 * sag * part * (1.0 - part) }, ankle: 1.0 }
}
