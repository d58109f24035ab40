// The screen on which a heap is searched.
import icons { Icon }
import ./clothesline { Clothesline }
import ./game
import ./heap_view { HeapOfSocks }
import ./hunt { hint_penalty }
import ./lifted_sock { LiftedSock }
import ./pause_dialog { PauseDialog }
import ./presses
import ./puppet { Puppet }
import ./ranking_view { Ranking }
import ./recipe { heaps_per_wash }
import ./sock { Feature }
import ./sound
import ./speech { speech }
import ./taps
import ./wash { Wash }
import ./words

pub view PlayScreen(wash: Wash) {
  <div
    class="play"
    on.pointermove={taps.pointer_move(event)}
    on.pointerup={taps.pointer_up(event)}
    on.pointercancel={taps.pointer_cancel(event)}
  >
    <header>
      <hgroup>
        if wash.practicing is some(feature) {
          <h1 class="practice">{words.practice(feature)}</h1>
        } else {
          <h1>{wash.load().title}</h1>
        }
        <p>"Heap {wash.earlier.size + 1} of {heaps_per_wash} · {wash.pile.layers.size} socks"</p>
      </hgroup>
      <div class="line"><Clothesline pairs={wash.pairs()}/></div>
      <p class="clock" role="timer" aria-label="Time">{words.time(wash.time())}</p>
      <button class="icon" aria-label="Sound" aria-pressed={sound.is_on} on.click={sound.toggle()}>
        <Icon name={if sound.is_on { icons.volume_2 } else { icons.volume_x }}/>
      </button>
      <button
        class="icon"
        aria-label="Pause"
        disabled={wash.hunt.is_solved}
        on.click={game.pause()}
      >
        <Icon name={icons.pause}/>
      </button>
    </header>
    <div class="basket">
      // The socks are hidden while the clock is stopped.
      if game.stage == :paused {
        <PauseDialog/>
      } else {
        <div class="sheet">
          <HeapOfSocks
            key={wash.earlier.size}
            hunt={wash.hunt}
            pile={wash.pile}
            load={wash.load()}
          />
        </div>
      }
    </div>
    <aside>
      <section class="so-far">
        <h2>"What your eye has skipped"</h2>
        <Ranking skips={wash.skips()}/>
      </section>
      <Narrator wash={wash}/>
      <NextStep wash={wash}/>
    </aside>
  </div>
}

view Narrator(wash: Wash) {
  live said = speech(wash, game.news)
  live known: List<Feature> = if wash.hunt.is_solved { Feature.all } else { wash.hunt.hints }
  live lifted: Int? = if game.stage == :paused { none } else { wash.hunt.held }

  // The words scroll in a small window, and new ones are read from their start.
  task rewind {
    restart on @said

    Window.scroll("words", 0, 0)
  }

  <div class="bubble" class.holding={@lifted is not none}>
    <p id="words" role="status"><strong>{@said.cry}</strong> " " <span>{@said.detail}</span></p>
    if @lifted is some(at) {
      // The keyboard has Escape for this.
      <div
        class="hand"
        role="presentation"
        on.pointerdown={taps.pointer_down_on(at, event)}
        on.click={taps.click_on_lifted_sock()}
      >
        <LiftedSock
          sock={wash.hunt.heap.socks[at]}
          pose={wash.pile.layers[at].pose}
          load={wash.load()}
        />
      </div>
    }
  </div>
  <div class="portrait">
    <Puppet sock={wash.hunt.puppet()} load={wash.load()} known={@known} mood={@said.mood}/>
  </div>
}

view NextStep(wash: Wash) {
  if not wash.hunt.is_solved {
    <button
      class="step"
      disabled={not wash.hunt.has_hint()}
      on.click={if presses.click_counts(event) { game.take_hint() }}
    >
      <Icon name={icons.lightbulb}/>
      "Hint (+{words.seconds(hint_penalty)})"
    </button>
  } else if wash.is_on_last_heap() {
    <button class="step primary" autofocus on.click={game.show_report()}>
      "See what you skip"
    </button>
  } else {
    <button class="step primary" autofocus on.click={game.deal_next_heap()}>"Next heap"</button>
  }
}
