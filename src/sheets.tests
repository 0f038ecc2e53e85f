const route: List<Step> = [
  Step { stage: :painting, allowance_percent: 5 },
  Step { stage: :second_firing, allowance_percent: 5 },
]

const january = YearMonth { year: 2027, month: 1 }
const february = YearMonth { year: 2027, month: 2 }
const march = YearMonth { year: 2027, month: 3 }

fn on(day: Int) -> Date { Date.of(2027, 1, day) else panic("it's a day in January") }
fn batch(tiles: Size, percent: Size) -> Batch { Batch { tiles, work: tiles * percent } }
fn count(day: Int, piles: Batch) -> Count { Count { day: on(day), piles } }

// 600 tiles are painted and wait for the kiln, and 400 are half painted. Each takes 2.00 to paint.
fn first_month() -> Sheet {
  next(route, january, blank(route), [
    Activity {
      started: 1000,
      passed_on: 600,
      last_moved: on(20),
      last_count: count(31, batch(400, 50)),
      wages: 1600,
    },
    Activity { last_moved: on(20), last_count: count(20, batch(600, 0)) },
  ])
}

test "piles that nobody touches keep their value, and needn't be counted again" {
  idle = next(route, february, first_month(), [Activity {}, Activity {}])
  expect idle.balance == Balance { opening: 1600, unfinished_work: 1600 }
  expect idle.stages.all(stage => not stage.needs_count)
  expect idle.stages[0].tiles
    == TileFlow { opening: 400, unfinished: 400, unfinished_equivalent: 200 }
}

test "until piles are counted again, they're taken to be as far along as they were" {
  moved = Activity { passed_on: 100, last_moved: on(9), wages: 100 }
  sheet = next(route, february, first_month(), [moved, Activity { last_moved: on(9) }])
  expect sheet.stages[0].tiles.unfinished_equivalent == 150
  expect sheet.stages[0].costs[1].shares.passed_on == 200
  expect sheet.stages.all(stage => stage.needs_count)
  expect next(route, march, sheet, [Activity {}, Activity {}]).stages
    .all(stage => stage.needs_count)
}

test "a count has to agree with the entries, and be no older than the last move" {
  for (day, counted, on_hand, is_needed) in [
    (20, 7, 7, false),
    (19, 7, 7, true),
    (31, 6, 7, true),
    (31, 7, 0, true),
    (19, 7, 0, false),
  ] {
    activity = Activity { last_moved: on(20), last_count: count(day, batch(counted, 0)) }
    expect needs_count(activity, on_hand, needed_before: false) == is_needed
  }
}

test "tiles that come back from the kiln take their repainting with them" {
  fired = Activity {
    passed_on: 600,
    repainted: batch(50, 100),
    last_moved: on(9),
    last_repainted: on(2),
  }

  sheet = next(route, february, first_month(), [Activity { wages: 100 }, fired])
  expect sheet.stages[0].costs[1].shares.repainting == 100
  expect sheet.balance
    == Balance { opening: 1600, new_costs: 100, finished_goods: 1300, unfinished_work: 400 }
}
