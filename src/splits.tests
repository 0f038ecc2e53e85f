import ./samples { batch }

test "a half-done tile bears half of the work, and all of the clay" {
  outcome = Outcome { passed_on: 600, unfinished: batch(400, 50) }
  expect equivalent_tiles(outcome, :work_done) == 800
  expect split(1600, outcome, :work_done, 5) == Split { passed_on: 1200, unfinished: 400 }
  expect split(1000, outcome, :whole_tiles, 5) == Split { passed_on: 600, unfinished: 400 }
}

test "sound tiles pay for breakage up to the allowance, and the rest is written off" {
  outcome = Outcome { passed_on: 920, broken: batch(80, 100) }
  expect split(1000, outcome, :work_done, 5)
    == Split { passed_on: 970, unusual_loss: 30, ordinary_breakage: 50 }
}

test "tiles that wait for the kiln pay nothing for what broke in it" {
  outcome = Outcome { passed_on: 95, unfinished: batch(900, 0), broken: batch(5, 100) }
  expect split(1000, outcome, :whole_tiles, 5)
    == Split { passed_on: 100, unfinished: 900, ordinary_breakage: 5 }
}

test "a tile that breaks early bears only the work that was done on it" {
  outcome = Outcome { passed_on: 90, broken: batch(40, 25) }
  expect split(100, outcome, :work_done, 0) == Split { passed_on: 90, unusual_loss: 10 }
}

test "a cost that no tile can bear waits in the stage" {
  expect split(70, Outcome {}, :whole_tiles, 5) == Split { unfinished: 70 }
  expect split(70, Outcome { broken: batch(3, 0) }, :work_done, 5) == Split { unfinished: 70 }
}

test "an odd cent goes to one side" {
  outcome = Outcome { passed_on: 1, unfinished: batch(1, 100), broken: batch(1, 100) }
  expect split(1, outcome, :work_done, 0)
    == Split { passed_on: 0.34, unfinished: 0.33, unusual_loss: 0.33 }
}
