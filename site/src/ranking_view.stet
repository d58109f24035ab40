// A bar for each feature, with the most skipped on top.
import ./findings { checked_last, ranking }
import ./tally { Tally }

pub view Ranking(skips: Tally) {
  live most = max(skips.at(skips.highest()), 1)

  <ol class="ranking" aria-label="Features, from the most skipped to the least">
    for feature in ranking(skips) {
      times = skips.at(feature)
      <li>
        <strong>"{feature.name}s"</strong>
        <Bar percent={100 * times / @most} is_worst={checked_last(skips).has(feature)}/>
        <span class="count">{times.with_noun("skip", "skips")}</span>
      </li>
    }
  </ol>
}

pub view Bar(percent: Int, is_worst: Bool) {
  <span class="track" class.worst={is_worst}>
    <span class="bar" style.width="{percent}%"></span>
  </span>
}
