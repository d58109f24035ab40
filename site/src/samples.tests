// Socks and saved histories for the tests.
import json
import ./heap { Heap }
import ./sock { Sock, Style }
import ./tally { Tally }

// "0120" is a sock with the first cuff, the second heel, the third toe and the first pattern.
pub fn socks_of(codes: Str) -> List<Sock> {
  codes.words().list().map(code => {
    [cuff, heel, toe, pattern] =
      code.bytes.map(digit => Style(Int(digit - '0'))) else panic("{code}")
    Sock { cuff, heel, toe, pattern }
  })
}

// The true pair are at 1 and 4, and 8 is their near twin in the pattern. The other near twins
// are 0 and 2, and 3 and 5, in the pattern, and 3 and 7 in the toe.
pub fn nine_socks() -> Heap {
  Heap.of(socks_of("1111 0000 1112 2221 0000 2222 1120 2211 0002")) else panic("refused")
}

// These socks, with any that match exactly counted as one.
pub fn one_of_each<T: Equal + Copy>(socks: [T]) -> List<T> {
  var kinds = List<T>()
  for sock in socks {
    if not kinds.has(sock) { kinds.push(sock) }
  }

  kinds
}

// A saved history whose chart has this many washes, all alike. Only toes have slips, and each of
// the other features has `other_chances`.
pub fn saved_chart(
  washes: Size,
  ms: Int,
  toe_slips: Int,
  toe_chances: Int,
  other_chances: Int = 9,
  best_ms: Int? = none,
) -> Text {
  chances = Tally.by(feature => if feature == :toe { toe_chances } else { other_chances })
  wash =
    json.fill_raw(`{"ms": ?, "score": {"slips": {"toe": ?}, "chances": ?}}`, ms, toe_slips, chances)

  json.fill(`{"best_ms": ?, "chart": {"washes": ?}}`, best_ms, List.filled(washes, wash))
}

// The most washes that a chart has, with the longest numbers that play gives.
pub fn fullest_chart() -> Text { saved_chart(10, 640_000, 49, 50) }

pub const history_before_the_chart: Text =
  `{"washes":3,"best_ms":40000,"skips":{"cuff":0,"heel":2,"toe":1,"pattern":0},`
    + `"last_heap_skips":{"cuff":0,"heel":0,"toe":1,"pattern":0}}`
