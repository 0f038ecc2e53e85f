fn ordinary(passed_on: Size, broken: Size, unfinished: Batch = Batch {}) -> Size {
  Outcome { passed_on, unfinished, broken: Batch { tiles: broken } }.ordinary_breakage(5)
}

test "breakage is ordinary up to the allowance, in whole tiles" {
  expect ordinary(passed_on: 970, broken: 30) == 30
  expect ordinary(passed_on: 950, broken: 50) == 50
  expect ordinary(passed_on: 949, broken: 51) == 50
  expect ordinary(passed_on: 948, broken: 51) == 49
}

test "tiles that are still drying earn an allowance, and tiles that are only waiting don't" {
  expect ordinary(0, broken: 40, unfinished: Batch { tiles: 1000, work: 1000 * 60 }) == 32
  expect ordinary(0, broken: 100, unfinished: Batch { tiles: 10_000, work: 0 }) == 5
}

test "when every tile breaks, none of it is ordinary" { expect ordinary(0, broken: 1000) == 0 }
