// A bar for each feature, with the most skipped on top.
import ./findings { checked_last, ranking }
import ./tally { Tally }

pub view Ranking(skips: Tally) {
  live most = max(skips.at(skips.highest()), 1)

  <ol class="ranking" aria-label="Features, from the most skipped to the least">
    for feature in ranking(skips) {
      times = skips.at(feature)
      <li class.worst={checked_last(skips).has(feature)}>
        <strong>"{feature.name}s"</strong>
        <span class="track"><span class="bar" style.width="{100 * times / @most}%"></span></span>
        <span class="count">{times.with_noun("skip", "skips")}</span>
      </li>
    }
  </ol>
}
