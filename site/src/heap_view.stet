// The heap, in which each sock is a button.
import ./game
import ./hunt { FalseMatch, Hunt }
import ./loads { Load }
import ./outlines
import ./pile { Pile }
import ./pose { Pose, Spot, toe_start }
import ./puppet { Eye }
import ./sock_view { Drawing, Ring, path_of }
import ./taps

const margin = 8

pub view HeapOfSocks(hunt: Hunt, pile: Pile, load: Load) {
  live bounds = pile.bounds()
  live width = @bounds.right - @bounds.left + 2 * margin
  live height = @bounds.bottom - @bounds.top + 2 * margin
  live false_match: FalseMatch? = if game.news is :tapped(:false_match(pair)) { pair } else { none }

  <svg
    class="heap"
    viewBox="{@bounds.left - margin} {@bounds.top - margin} {@width} {@height}"
    role="group"
    aria-label="The heap"
    tabindex="-1"
    autofocus
    on.mousedown={taps.mouse_down_in_heap(event)}
    on.contextmenu={taps.menu_in_heap(event)}
  >
    // The glow goes under the whole heap, so that it can't hide anything.
    for at, layer in pile.layers key at {
      if hunt.held == at or (hunt.is_solved and hunt.is_true_pair(at)) {
        <path class="glow" d={path_of(layer.pose, [outlines.whole_sock()])}/>
      }
    }
    for at, sock in hunt.heap.socks key at {
      is_out = not hunt.is_candidate(at)
      <g
        id="sock-{at}"
        class="sock"
        class.faded={is_out}
        class.mistaken={@false_match is some(pair) and (at == pair.first or at == pair.second)}
        role="button"
        tabindex={if is_out { -1 } else { 0 }}
        aria-label={load.describe(sock)}
        aria-pressed={hunt.held == at}
        aria-disabled={is_out or hunt.is_solved}
        style.animation-delay="{at * 8}ms"
        on.pointerdown={taps.pointer_down_on(at, event)}
        on.click={taps.click_on(at, event)}
        on.keydown.enter.prevent={taps.key_on(at, event)}
        on.keydown.space.prevent={taps.key_on(at, event)}
      >
        <Drawing sock={sock} pose={pile.layers[at].pose} load={load}/>
        if hunt.is_solved and not is_out { <Eyes pose={pile.layers[at].pose}/> }
      </g>
    }
    if @false_match is some(pair) {
      for feature in pair.skipped {
        <Ring around={pile.layers[pair.first].window(feature)}/>
        <Ring around={pile.layers[pair.second].window(feature)}/>
      }
    }
  </svg>
}

// The position of the sock that has the focus, if one does.
pub fn focused_sock() -> Int? {
  Window.find(".heap > .sock", "id").find_where(((_, has_focus)) => has_focus)
}

pub fn focus_sock(at: Int) { Window.focus("sock-{at}") }

// The pair wake up once they've been found.
view Eyes(pose: Pose) {
  for across in [-12.0, 12.0] key across > 0.0 {
    place = pose.place(Spot { along: toe_start - 12.0, across })
    <Eye x={place.x} y={place.y} size={13.0}/>
  }
}
