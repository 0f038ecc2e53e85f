import ./samples { batch }

const route: List<Step> = [
  Step { stage: :painting, allowance_percent: 5 },
  Step { stage: :second_firing, allowance_percent: 5 },
]

const january = YearMonth { year: 2027, month: 1 }
const february = YearMonth { year: 2027, month: 2 }
const march = YearMonth { year: 2027, month: 3 }

fn on(day: Int) -> Date { Date.of(2027, 1, day) else panic("it's a day in January") }
fn count(day: Int, piles: Batch) -> Count { Count { day: on(day), piles } }

// 600 tiles are painted and wait for the kiln, and 400 are half painted. Each takes 2.00 to paint.
fn first_month() -> Sheet {
  next(route, january, blank(route), [
    Activity {
      started: 1000,
      passed_on: 600,
      last_moved: on(20),
      last_count: count(31, batch(400, 50)),
      wages: 1600,
    },
    Activity { last_moved: on(20), last_count: count(31, batch(600, 0)) },
  ])
}

test "piles that nobody touches keep their value, and needn't be counted again" {
  idle = next(route, february, first_month(), [Activity {}, Activity {}])
  expect idle.balance == Balance { opening: 1600, unfinished_work: 1600 }
  expect idle.stages.all(stage => not stage.needs_count)
  expect idle.stages[0].tiles
    == TileFlow { opening: 400, unfinished: 400, unfinished_equivalent: 200 }
}

test "until piles are counted again, they're taken to be as far along as they were" {
  moved = Activity { passed_on: 100, last_moved: on(9), wages: 100 }
  sheet = next(route, february, first_month(), [moved, Activity { last_moved: on(9) }])
  expect sheet.stages[0].tiles.unfinished_equivalent == 150
  expect sheet.stages[0].costs[1].shares.passed_on == 200
  expect sheet.stages.all(stage => stage.needs_count)
  expect next(route, march, sheet, [Activity {}, Activity {}]).stages
    .all(stage => stage.needs_count)
}

test "a count has to agree with the entries, and be on the month's last day if tiles are left" {
  for (day, counted, on_hand, is_needed) in [
    (31, 7, 7, false),
    (30, 7, 7, true),
    (20, 7, 7, true),
    (19, 7, 7, true),
    (31, 6, 7, true),
    (31, 7, 0, true),
    (20, 7, 0, true),
    (20, 0, 0, false),
    (19, 7, 0, false),
  ] {
    activity = Activity { last_moved: on(20), last_count: count(day, batch(counted, 0)) }
    expect needs_count(january, activity, on_hand, is_active: true, needed_before: false)
      == is_needed
  }
}

test "an idle stage's count may be on any day, but has to agree with the entries" {
  (day, counted, needed_before) = (each(1, 31), each(6, 7), each(false, true))
  activity = Activity { last_count: count(day, batch(counted, 0)) }
  expect needs_count(january, activity, 7, is_active: false, needed_before) == (counted != 7)
}

test "a repainting in the kiln doesn't settle a wrong count of an empty painting stage" {
  miscounted = next(route, january, blank(route), [
    Activity { started: 9, passed_on: 9, last_moved: on(20), last_count: count(31, batch(1, 0)) },
    Activity { last_moved: on(20), last_count: count(31, batch(9, 0)) },
  ])

  repainted =
    next(route, february, miscounted, [Activity {}, Activity { repainted: batch(9, 100) }])
  expect miscounted.uncounted() == [:painting] and repainted.uncounted() == [:painting]
}

test "tiles that come back from the kiln take their repainting with them" {
  fired = Activity { passed_on: 600, repainted: batch(50, 100), last_moved: on(9) }

  sheet = next(route, february, first_month(), [Activity { wages: 100 }, fired])
  expect sheet.stages[0].costs[1].shares.repainting == 100
  expect sheet.balance
    == Balance { opening: 1600, new_costs: 100, finished_goods: 1300, unfinished_work: 400 }
}

// Returns painting's work in February, which opens with 400 tiles that are half painted.
fn painting_work(painting: Activity, firing: Activity = Activity {}) -> EquivalentTiles {
  last = first_month()
  next(route, february, last, [painting, firing]).stages[0].work(last.stages[0], :wages)
}

test "a stage's work is what was done that month, with its breakage and repainting" {
  expect painting_work(Activity {}) == 0
  expect painting_work(Activity { last_count: count(31, batch(400, 90)) }) == 160
  expect painting_work(Activity { last_count: count(31, batch(400, 10)) }) == 0
  expect painting_work(Activity {}, Activity { repainted: batch(40, 50) }) == 20

  emptied = Activity {
    passed_on: 300,
    broken: batch(100, 80),
    repainted: batch(10, 50),
    last_moved: on(9),
  }

  expect painting_work(emptied) == 300 + 80 + 5 - 200
}

test "breakage that holds missing work doesn't cancel the month's repainting" {
  lost = Activity { broken: batch(400, 10), last_moved: on(9) }
  expect painting_work(lost) == 0
  expect painting_work(lost, Activity { repainted: batch(40, 50) }) == 20
}

test "breakage holds missing work up to a whole tile's each, and never less than was entered" {
  for (missing, held) in [(-1, 300), (299, 300), (301, 301), (1000, 1000), (1001, 300)] {
    expect holding(batch(10, 30), missing) == Batch { tiles: 10, work: held }
  }
}

test "for pressing's materials, the work is the tiles started" {
  pressing: Route = [Step { stage: :pressing, allowance_percent: 5 }]
  last = next(pressing, january, blank(pressing), [
    Activity { started: 100, last_moved: on(9), last_count: count(31, batch(100, 20)) },
  ])

  sheet = next(pressing, february, last, [
    Activity {
      started: 50,
      passed_on: 30,
      broken: batch(10, 0),
      last_moved: on(9),
      last_count: count(31, batch(110, 50)),
    },
  ])

  expect sheet.stages[0].work(last.stages[0], :materials) == 50
  expect sheet.stages[0].work(last.stages[0], :wages) == 30 + 55 - 20
}
