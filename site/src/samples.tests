// Socks for the tests of the rules.
import ./sock { Sock, Style }

// "0120" is a sock with the first cuff, the second heel, the third toe and the first pattern.
pub fn socks_of(codes: Str) -> List<Sock> {
  codes.words().list().map(code => {
    [cuff, heel, toe, pattern] =
      code.bytes.map(digit => Style(Int(digit - '0'))) else panic("{code}")
    Sock { cuff, heel, toe, pattern }
  })
}
