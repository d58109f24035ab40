// A number for each feature, such as how often it was skipped.
import json { Json }
import ./sock { Feature }

pub data Tally { cuff: Int = 0, heel: Int = 0, toe: Int = 0, pattern: Int = 0 }
pub Tally is Json

pub fn Tally.by(count: fn(Feature) -> Int) -> Tally {
  Tally { cuff: count(:cuff), heel: count(:heel), toe: count(:toe), pattern: count(:pattern) }
}

pub fn Tally.one(feature: Feature) -> Tally {
  Tally.by(other => if other == feature { 1 } else { 0 })
}

pub fn Tally.at(self, feature: Feature) -> Int {
  match feature {
    :cuff => @cuff
    :heel => @heel
    :toe => @toe
    :pattern => @pattern
  }
}

pub fn Tally.plus(self, other: Tally) -> Tally {
  Tally.by(feature => @at(feature) + other.at(feature))
}

pub fn Tally.total(self) -> Int { @cuff + @heel + @toe + @pattern }

pub fn Tally.above_zero(self) -> List<Feature> { Feature.all.filter(feature => @at(feature) > 0) }

// Of several that tie, this is the first.
pub fn Tally.highest(self) -> Feature {
  claim every feature: Feature { @at(result) >= @at(feature) }

  var best = Feature.cuff
  for feature in Feature.all {
    if @at(feature) > @at(best) { best = feature }
  }

  best
}
