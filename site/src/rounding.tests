test "thirds still add up to the whole" { expect divide([1000, 1000, 1000], 3) == [334, 333, 333] }

test "figures get their nearest values when those add up" {
  expect divide([14, 26, 0, -17, -2], 10) == [1, 3, 0, -2, 0]
}

test "otherwise the figure that's closest to halfway gives" {
  expect divide([13, 14, 12], 10) == [1, 2, 1]
  expect divide([17, 16, 18], 10) == [2, 1, 2]
}

test "an empty column stays empty" { expect divide([], 10) == [] }
