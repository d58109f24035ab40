// The sock in the player's hand, shown whole. It's drawn beside the heap, since most socks would
// cover a feature of another if they were raised where they lie.
//
// Nothing here knows which socks are the true pair, so a lift can't give them away.
import ./geometry { Bounds, Disc, whole }
import ./loads { Load }
import ./outlines
import ./pose { Pose }
import ./sock { Sock }
import ./sock_view { Drawing, path_of }

// Room for the halo.
const margin = 9

// It keeps the pose and the glow that it has in the heap, which tell the player which sock it is.
pub view LiftedSock(sock: Sock, pose: Pose, load: Load) {
  live frame = frame_of(pose)

  <svg
    class="lifted"
    viewBox="{@frame.left} {@frame.top} {@frame.right - @frame.left} {@frame.bottom - @frame.top}"
    role="img"
    aria-label="In your hand: {load.describe(sock)}"
  >
    <path class="halo" d={path_of(pose, [outlines.whole_sock()])}/>
    <Drawing sock={sock} pose={pose} load={load}/>
  </svg>
}

// This is snugger than the sock's footprint, so the sock is drawn larger.
fn frame_of(pose: Pose) -> Bounds {
  outline = pose.place_all(outlines.whole_sock())
  Bounds.around(outline.map(point => Disc { x: whole(point.x), y: whole(point.y), radius: margin }))
}
