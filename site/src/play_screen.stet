// The screen on which a heap is searched.
import icons { Icon }
import ./clothesline { Clothesline }
import ./game
import ./heap_view { HeapOfSocks }
import ./hunt { hint_penalty }
import ./narrator { Narrator }
import ./pause_dialog { PauseDialog }
import ./presses
import ./ranking_view { Ranking }
import ./recipe { heaps_per_wash }
import ./sound
import ./taps
import ./wash { Wash }
import ./words

pub view PlayScreen(wash: Wash) {
  <div
    class="play"
    on.pointermove={taps.pointer_move(event)}
    on.pointerup={taps.pointer_up(event)}
    on.pointercancel={taps.pointer_cancel(event)}
  >
    <header>
      <hgroup>
        if wash.practicing is some(feature) {
          <h1 class="practice">{words.practice(feature)}</h1>
        } else {
          <h1>{wash.load().title}</h1>
        }
        <p>"Heap {wash.earlier.size + 1} of {heaps_per_wash} · {wash.pile.layers.size} socks"</p>
      </hgroup>
      <div class="line"><Clothesline pairs={wash.pairs()}/></div>
      <p class="clock" role="timer" aria-label="Time">{words.time(wash.time())}</p>
      <button class="icon" aria-label="Sound" aria-pressed={sound.is_on} on.click={sound.toggle()}>
        <Icon name={if sound.is_on { icons.volume_2 } else { icons.volume_x }}/>
      </button>
      <button
        class="icon"
        aria-label="Pause"
        disabled={wash.hunt.is_solved}
        on.click={game.pause()}
      >
        <Icon name={icons.pause}/>
      </button>
    </header>
    <div class="basket">
      // The socks are hidden while the clock is stopped.
      if game.stage == :paused {
        <PauseDialog/>
      } else {
        <div class="sheet">
          <HeapOfSocks
            key={wash.earlier.size}
            hunt={wash.hunt}
            pile={wash.pile}
            load={wash.load()}
          />
        </div>
      }
    </div>
    <aside>
      <section class="so-far">
        <h2>"What your eye has skipped"</h2>
        <Ranking skips={wash.skips()}/>
      </section>
      <Narrator wash={wash}/>
      <NextStep wash={wash}/>
    </aside>
  </div>
}

view NextStep(wash: Wash) {
  if not wash.hunt.is_solved {
    <button
      class="step"
      disabled={not wash.hunt.has_hint()}
      on.click={if presses.click_counts(event) { game.take_hint() }}
    >
      <Icon name={icons.lightbulb}/>
      "Hint (+{words.seconds(hint_penalty)})"
    </button>
  } else if wash.is_on_last_heap() {
    <button class="step primary" autofocus on.click={game.show_report()}>
      "See what you skip"
    </button>
  } else {
    <button class="step primary" autofocus on.click={game.deal_next_heap()}>"Next heap"</button>
  }
}
