// Small pieces of English.
import ./sock { Feature }

// Such as "7.4 s" or "1:02.0".
pub fn time(duration: Duration) -> Text {
  tenths = duration.ms() / 100
  (minutes, seconds) = (tenths / 600, tenths / 10 % 60)
  if minutes == 0 { return "{seconds}.{tenths % 10} s" }
  "{minutes}:{seconds.zero_pad(2)}.{tenths % 10}"
}

expect time(0s) == "0.0 s"
expect time(59_999ms) == "59.9 s"
expect time(62s) == "1:02.0"

// Such as "cuff, heel and toe".
pub fn list(items: [Text]) -> Text {
  if items.size <= 1 { return items.join("") }
  "{items[..items.size - 1].join(", ")} and {items[items.size - 1]}"
}

expect list(["cuff"]) == "cuff"
expect list(["cuff", "heel", "toe"]) == "cuff, heel and toe"

// Such as "heels and toes".
pub fn plurals(features: [Feature]) -> Text { list(features.map(feature => "{feature.name}s")) }

pub fn slips(count: Int, chances: Int) -> Text {
  "{count.with_noun("slip", "slips")} in {chances.with_noun("chance", "chances")}"
}

expect slips(1, 19) == "1 slip in 19 chances"
expect slips(0, 1) == "0 slips in 1 chance"

// Such as "Heel practice".
pub fn practice(feature: Feature) -> Text {
  "{feature.name[..1].upper_ascii()}{feature.name[1..]} practice"
}

expect practice(:pattern) == "Pattern practice"

pub fn seconds(duration: Duration) -> Text { "{duration.ms() / 1000} s" }
