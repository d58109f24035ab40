// A number for each feature, such as how often it was skipped.
import ./sock { Feature }

pub data Tally { cuff: Int = 0, heel: Int = 0, toe: Int = 0, pattern: Int = 0 }

pub fn Tally.by(count: fn(Feature) -> Int) -> Tally {
  Tally { cuff: count(:cuff), heel: count(:heel), toe: count(:toe), pattern: count(:pattern) }
}

pub fn Tally.at(self, feature: Feature) -> Int {
  match feature {
    :cuff => @cuff
    :heel => @heel
    :toe => @toe
    :pattern => @pattern
  }
}
