const plain = Sock { cuff: 0, heel: 0, toe: 0, pattern: 0 }

expect differences(plain, plain) == []
expect differences(plain, Sock { ..plain, cuff: 2, pattern: 1 }) == [Feature.cuff, :pattern]

test "near twins are socks with one difference" (a: Sock, b: Sock, feature: Feature) {
  expect are_near_twins(a, b, feature) == (differences(a, b) == [feature])
}
