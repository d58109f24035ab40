// The sock in the player's hand, shown whole. It's drawn beside the heap, since most socks would
// cover a feature of another if they were raised where they lie.
//
// Nothing here knows which socks are the true pair, so a lift can't give them away.
import ./footprint { Footprint }
import ./geometry { Bounds }
import ./loads { Load }
import ./outlines
import ./sock { Sock }
import ./sock_view { Drawing, path_of }

// Room for the halo.
const margin = 8

// It keeps the pose and the glow that it has in the heap, which tell the player which sock it is.
pub view LiftedSock(sock: Sock, place: Footprint, load: Load) {
  live bounds = Bounds.around(place.body)
  live width = @bounds.right - @bounds.left + 2 * margin
  live height = @bounds.bottom - @bounds.top + 2 * margin

  <svg
    class="lifted"
    viewBox="{@bounds.left - margin} {@bounds.top - margin} {@width} {@height}"
    role="img"
    aria-label="In your hand: {load.describe(sock)}"
  >
    <path class="halo" d={path_of(place.pose, [outlines.whole_sock()])}/>
    <Drawing sock={sock} pose={place.pose} load={load}/>
  </svg>
}
