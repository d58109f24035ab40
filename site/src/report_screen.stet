// What the player learns at the end of a wash.
import ./clothesline { Clothesline }
import ./diagram { Diagram }
import ./findings { checked_last, ranking, verdict }
import ./game
import ./heap_table { HeapTable }
import ./tally { Tally }
import ./wash { Wash }
import ./words

pub view ReportScreen(wash: Wash) {
  live skips = wash.skips()

  <div class="report">
    <div class="line"><Clothesline pairs={wash.pairs()}/></div>
    <section class="panel findings">
      <Diagram sock={wash.hunt.puppet()} load={wash.load()} skips={@skips}/>
      <div class="stack">
        <h1 tabindex="-1" autofocus>{verdict(@skips)}</h1>
        <p class="summary">
          "Five pairs in " <strong>{words.time(wash.time())}</strong> ", with "
          <strong>{wash.false_matches().with_noun("false match", "false matches")}</strong> "."
          if wash.false_matches() == 0 { " Go faster, and see which detail slips first." }
        </p>
        <Ranking skips={@skips}/>
        <div class="row">
          <button class="primary" on.click={game.start()}>"Wash again"</button>
        </div>
      </div>
    </section>
    <section class="panel">
      <h2>"How the laundry fought back"</h2>
      <p class="muted">
        "Near twins are two socks that differ in just one feature. Each heap had more of the kinds "
        "that you'd skipped in the one before."
      </p>
      <HeapTable hunts={wash.hunts()}/>
    </section>
  </div>
}

view Ranking(skips: Tally) {
  live most = max(skips.at(skips.highest()), 1)

  <ol class="ranking" aria-label="Features, from the most skipped to the least">
    for feature in ranking(skips) {
      times = skips.at(feature)
      <li class.worst={checked_last(skips).has(feature)}>
        <strong>"{feature.name}s"</strong>
        <span class="track"><span class="bar" style.width="{100 * times / @most}%"></span></span>
        <span class="count">{times.with_noun("skip", "skips")}</span>
      </li>
    }
  </ol>
}
