// The eye chart, which covers the latest washes that were finished.
import json { Json }
import ./score { Score, add_up }
import ./sock { Feature }

const most_washes = 10

pub data ChartedWash { ms: Int, score: Score }
pub ChartedWash is Json

// The newest wash comes first.
pub type Chart { pub readonly washes: List<ChartedWash> = [] }
  claim @washes.size <= most_washes

pub Chart is Json

pub fn Chart.new() -> Chart { Chart {} }

pub fn Chart.add(edit self, wash: ChartedWash) {
  claim @washes == [wash] + (old @washes)[..min(old @washes.size, 9)]

  @washes.truncate(most_washes - 1)
  @washes.insert(0, wash)
}

pub fn Chart.score(self) -> Score {
  claim every feature: Feature {
    result.slips.at(feature) == @washes.sum(wash => wash.score.slips.at(feature))
      and result.chances.at(feature) == @washes.sum(wash => wash.score.chances.at(feature))
  }

  add_up(@washes.map(wash => wash.score))
}
