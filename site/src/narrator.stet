// The puppet and its speech bubble, which also holds the sock in the player's hand.
import ./game
import ./lifted_sock { LiftedSock }
import ./puppet { Puppet }
import ./sock { Feature }
import ./speech { speech }
import ./taps
import ./wash { Wash }

pub view Narrator(wash: Wash) {
  live said = speech(wash, game.news)
  live known: List<Feature> = if wash.hunt.is_solved { Feature.all } else { wash.hunt.hints }
  live lifted: Int? = if game.stage == :paused { none } else { wash.hunt.held }

  // The words scroll in a small window, and new ones are read from their start.
  task rewind {
    restart on @said

    Window.scroll("words", 0, 0)
  }

  <div class="bubble" class.holding={@lifted is not none}>
    <p id="words" role="status"><strong>{@said.cry}</strong> " " <span>{@said.detail}</span></p>
    if @lifted is some(at) {
      // The keyboard has Escape for this.
      <div
        class="hand"
        role="presentation"
        on.pointerdown={taps.pointer_down_on(at, event)}
        on.click={taps.click_on_lifted_sock()}
      >
        <LiftedSock
          sock={wash.hunt.heap.socks[at]}
          pose={wash.pile.layers[at].pose}
          load={wash.load()}
        />
      </div>
    }
  </div>
  <div class="portrait">
    <Puppet sock={wash.hunt.puppet()} load={wash.load()} known={@known} mood={@said.mood}/>
  </div>
}
