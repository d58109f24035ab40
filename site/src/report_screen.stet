// What the player learns at the end of a wash.
import icons { Icon }
import widgets/toasts
import ./chart_view { EyeChart }
import ./clothesline { Clothesline }
import ./diagram { Diagram }
import ./game
import ./heap_table { HeapTable }
import ./history { History }
import ./presses
import ./ranking_view { Ranking }
import ./score { Score }
import ./skips { headline, what_was_skipped }
import ./sock { Feature }
import ./verdict { habit }
import ./wash { Wash }
import ./words

pub view ReportScreen(wash: Wash) {
  live skips = wash.skips()

  <div class="report">
    <div class="line"><Clothesline pairs={wash.pairs()}/></div>
    <section class="panel findings">
      <Diagram sock={wash.hunt.puppet()} load={wash.load()} skips={@skips}/>
      <div class="stack">
        <h1 tabindex="-1" autofocus>
          match wash.practicing {
            some(feature) => <PracticeHeadline score={wash.score()} feature={feature}/>
            none => "{headline(@skips)}"
          }
        </h1>
        <p class="summary">
          "Five pairs in " <strong>{words.time(wash.time())}</strong> ", with "
          <strong>{wash.false_matches().with_noun("false match", "false matches")}</strong> "."
          if game.is_new_best { " That's your best time yet!" }
          if wash.false_matches() == 0 { " Go faster, and see which detail slips first." }
        </p>
        <Ranking skips={@skips}/>
        <div class="row">
          <button class="primary" on.click={leave(event, practicing: none)}>"Wash again"</button>
          if wash.practicing is not none {
            <button on.click={leave(event, practicing: wash.practicing)}>"Practice again"</button>
          } else {
            <button on.click={await share(wash)}>
              <Icon name={icons.clipboard}/>"Copy result"
            </button>
          }
        </div>
        if game.history.washes > 1 { <AllTime history={game.history}/> }
      </div>
    </section>
    <section class="panel">
      <EyeChart
        chart={game.history.chart}
        on.practice={leave(value.click, practicing: value.feature)}
      />
    </section>
    <section class="panel">
      <h2>"How the laundry fought back"</h2>
      <p class="muted">
        "Near twins are two socks that differ in just one feature, with the true pair counted as "
        "one sock. "
        if wash.practicing is some(feature) {
          "Each heap had more {feature.name} twins than the one before, and more of any other kind "
          "that you'd skipped there."
        } else {
          "Each heap had more of the kinds that you'd skipped in the one before."
        }
      </p>
      <HeapTable hunts={wash.hunts()}/>
    </section>
    // These go with the report, so that none is left over the next heap.
    <toasts.ToastList/>
  </div>
}

// The report can't be brought back, so each way out of it is a costly button.
fn leave(click: PointerEvent, practicing: Feature?) {
  if presses.click_counts(click) { game.start(practicing: practicing) }
}

// A line never breaks between a number and its noun.
view PracticeHeadline(score: Score, feature: Feature) {
  "{words.practice(feature)}: "
  <span>{score.slips.at(feature).with_noun("slip", "slips")}</span>
  " in "
  <span>{score.chances.at(feature).with_noun("chance", "chances")}</span>
}

fn share(wash: Wash) {
  (time, skipped) = (words.time(wash.time()), what_was_skipped(wash.skips()))
  var text = "The Only Matching Socks: I found five pairs in {time}, and skipped {skipped}."
  if habit(game.history.chart.score()) is some(found) { text.add(" My eye {found}.") }
  if await Clipboard.write(text) {
    toasts.show("Copied. Go and find out what a friend skips.", kind: :success)
  } else {
    toasts.show("This browser wouldn't copy it.", kind: :error)
  }
}

view AllTime(history: History) {
  <p class="all-time muted">
    "Over {history.washes} washes, you've skipped {what_was_skipped(history.skips)}."
    if history.best_ms is some(ms) { " Your best time is {words.time(Duration.from_ms(ms))}." }
  </p>
}
