// The eye chart's verdict, in words. Only a blind spot is said to be checked last.
import ./blind_spots { blind_spots }
import ./score { Score }
import ./words

// Such as "checks heels last", or none if there's no blind spot.
pub fn habit(score: Score) -> Text? {
  spots = blind_spots(score)
  if spots.is_empty() { none } else { "checks {words.plurals(spots)} last" }
}

pub fn verdict(score: Score) -> Text {
  if habit(score) is some(found) { "Your eye {found}" } else { "No blind spot yet" }
}
