test "a limit rounds down, and a load rounds up" {
  expect derate(20_000, 80) == 16_000
  expect derate(1001, 80) == 800
  expect derate(max_milliamps, 100) == max_milliamps
  expect to_milliamps(1000, none) == 500
  expect to_milliamps(1001, none) == 501
  expect to_milliamps(2 * 208 * 500, 208) == 500
  expect to_milliamps(2 * 208 * 500 + 1, 208) == 501
}
