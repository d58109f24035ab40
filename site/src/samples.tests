// Socks for the tests of the rules.
import ./sock { Sock, Style }

// "0120" is a sock with the first cuff, the second heel, the third toe and the first pattern.
pub fn socks_of(codes: Str) -> List<Sock> {
  codes.words().list().map(code => {
    [cuff, heel, toe, pattern] =
      code.bytes.map(digit => Style(Int(digit - '0'))) else panic("{code}")
    Sock { cuff, heel, toe, pattern }
  })
}

// These socks, with any that match exactly counted as one.
pub fn one_of_each<T: Equal + Copy>(socks: [T]) -> List<T> {
  var kinds = List<T>()
  for sock in socks {
    if not kinds.has(sock) { kinds.push(sock) }
  }

  kinds
}
