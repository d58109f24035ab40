// A bar for each feature, with the most skipped on top.
import ./skips { most_skipped, ranking }
import ./tally { Tally }

pub view Ranking(skips: Tally) {
  live most = max(skips.at(skips.highest()), 1)

  <ol class="ranking" aria-label="Features, from the most skipped to the least">
    for feature in ranking(skips) {
      times = skips.at(feature)
      <li>
        <strong>"{feature.name}s"</strong>
        <Bar percent={100 * times / @most} is_flagged={most_skipped(skips).has(feature)}/>
        <span class="count">{times.with_noun("skip", "skips")}</span>
      </li>
    }
  </ol>
}

// A bar that's flagged is red, for whatever reason its caller has.
pub view Bar(percent: Int, is_flagged: Bool) {
  <span class="track" class.flagged={is_flagged}>
    <span class="bar" style.width="{percent}%"></span>
  </span>
}
