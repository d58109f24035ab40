// The first screen, which teaches the game by two examples.
import browser
import ./chart_dialog { ChartDialog }
import ./footprint { Footprint }
import ./game
import ./geometry { Point }
import ./loads { Load }
import ./pose { Pose }
import ./puppet { Puppet }
import ./sock { Sock, differences }
import ./sock_view { Drawing, Ring }
import ./words

const example = Sock { cuff: 1, heel: 2, toe: 0, pattern: 1 }

pub view WelcomeScreen() {
  var is_chart_open = false

  // The browser would scroll to the button that has the focus, or to where it was before a reload.
  task open_at_top {
    Window.scroll("html", 0, 0)
    window.history.scroll_restoration = :manual
  }

  <div class="welcome">
    <h1>"The Only " <span>"Matching Socks"</span></h1>
    <div class="host">
      <p class="bubble">
        "My twin and I are lost in the laundry, and I've forgotten what we look like. "
        <strong>"Can you find the only two socks that match?"</strong>
      </p>
      <div class="portrait"><Puppet sock={example} load={:pinks} known={[]} mood={:lost}/></div>
    </div>
    <section class="panel">
      <div class="examples">
        <Example other={example} title="A true pair">
          "Same cuff, heel, toe and pattern, however they lie."
        </Example>
        <Example other={Sock { ..example, toe: 1 }} title="Near twins">
          "Fall for these, and the next heap has more like them."
        </Example>
      </div>
      <p>
        "Clear five heaps as fast as you can, and learn which differences your eye checks last."
      </p>
      <button class="primary" autofocus on.click={game.start()}>"Start the wash"</button>
      if game.history.best_ms is some(ms) {
        <p class="best muted">"Your best time is {words.time(Duration.from_ms(ms))}."</p>
      }
      if not game.history.chart.washes.is_empty() {
        <button on.click={@is_chart_open = true}>"Your eye chart"</button>
      }
    </section>
  </div>
  if @is_chart_open { <ChartDialog on.close={@is_chart_open = false}/> }
}

const left = Footprint(Pose { start: Point { x: 42.0, y: 14.0 }, heading: 1.6, ankle: 1.1 })

const right =
  Footprint(Pose { start: Point { x: 200.0, y: 200.0 }, heading: -1.35, slouch: 0.4, ankle: 1.2 })

view Example(other: Sock, title: Str, children: view()) {
  <figure>
    <svg viewBox="-12 -8 278 244" aria-hidden="true">
      <Drawing sock={example} pose={left.pose} load={Load.blues}/>
      <Drawing sock={other} pose={right.pose} load={Load.blues}/>
      for feature in differences(example, other) {
        <Ring around={left.window(feature)}/>
        <Ring around={right.window(feature)}/>
      }
    </svg>
    <figcaption><strong>{title}</strong> children()</figcaption>
  </figure>
}
