// The eye chart: its verdict, a bar for each feature, and the washes that it covers.
import ./blind_spots { blind_spots, weakest_first }
import ./chart { Chart }
import ./ranking_view { Bar }
import ./score { Score }
import ./sock { Feature }
import ./verdict { verdict }
import ./words

pub data PracticeRequest { feature: Feature, click: PointerEvent }

pub view EyeChart(chart: Chart, on.practice: PracticeRequest) {
  live score = chart.score()

  <div class="chart">
    <p class="title muted">"Your eye chart"</p>
    <h2>{verdict(@score)}</h2>
    <p class="muted">
      "A chance is two socks in a heap that differ in just one feature, and a slip is a chance that "
      "you fell for. A heap in which you took a hint doesn't count."
    </p>
    <ol class="features" aria-label="Features, from the most slips per chance to the fewest">
      for feature in weakest_first(@score) {
        <li>
          <strong>"{feature.name}s"</strong>
          <Bar
            percent={bar_percent(@score, feature)}
            is_flagged={blind_spots(@score).has(feature)}
          />
          <span class="slips">
            {words.slips(@score.slips.at(feature), @score.chances.at(feature))}
          </span>
          <button on.click={on.practice(PracticeRequest { feature, click: event })}>
            "Practice {feature.name}s"
          </button>
        </li>
      }
    </ol>
    <h3>"Washes, newest first"</h3>
    <ol class="washes">
      for i, wash in chart.washes key i {
        <li>
          <strong>{words.time(Duration.from_ms(wash.ms))}</strong>
          " "
          <span>{words.slips(wash.score.slips.total(), wash.score.chances.total())}</span>
        </li>
      }
    </ol>
  </div>
}

// The feature with the most slips per chance fills its track, and the others are to its scale.
fn bar_percent(score: Score, feature: Feature) -> Int {
  if score.slips.at(feature) == 0 { return 0 }
  weakest = weakest_first(score)[0]
  100 * score.slips.at(feature) * score.chances.at(weakest)
    / (score.chances.at(feature) * score.slips.at(weakest))
}
