import ./samples { nine_socks, socks_of }

test "a heap knows its true pair and its near twins, among which the pair is one sock" {
  heap = nine_socks()
  expect (heap.puppet, heap.twin) == (1, 4)
  expect heap.near_twins() == Tally { cuff: 0, heel: 0, toe: 1, pattern: 3 }
}

test "a heap with no pair is refused" {
  expect Heap.of([]) is none
  expect Heap.of(socks_of("0000 1111 2222")) is none
}

test "a heap with a second pair, or with triplets, is refused" {
  expect Heap.of(socks_of("0000 0000 1111 1111 2222 2222")) is none
  expect Heap.of(socks_of("0000 0000 0000 1111 1112 1121 2222 2221 2212")) is none
}

test "a heap in which one pattern is commoner than another is refused" {
  expect Heap.of(socks_of("0000 0000 1111 1112 2221 2222")) is not none
  expect Heap.of(socks_of("0000 0000 1111 1110 2221 2222")) is none
}
