test "a pair is beyond chance only if it's both twice as common and surprising" {
  expect is_beyond_chance(100.0, 10.0)
  expect not is_beyond_chance(5.0, 1.0)
  expect not is_beyond_chance(15_000.0, 10_000.0)
}
