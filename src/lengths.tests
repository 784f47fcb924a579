test "a root that ends within three places is exact" {
  expect root(0, 1).describe() == "exactly 0.000"
  expect root(25, 1).describe() == "exactly 5.000"
  expect root(144, 25).describe() == "exactly 2.400"
}

test "any other root lies between two neighboring thousandths" {
  expect root(2, 1).describe() == "1.414 to 1.415"
  expect root(1, 9).describe() == "0.333 to 0.334"
  expect root(1_000_001, 1).describe() == "1000.000 to 1000.001"
  expect root(999_999, 1).describe() == "999.999 to 1000.000"
  expect root(8_000_000_000_000, 1).describe() == "2828427.124 to 2828427.125"
}
