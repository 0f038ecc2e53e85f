import ./samples { batch, count, first_month, on, route }
import ./stages { Step }
import ./tiles { Batch }

// Returns painting's work in February, which opens with 400 tiles that are half painted.
fn painting_work(painting: Activity, firing: Activity = Activity {}) -> EquivalentTiles {
  work(stocktaking.take_stocks(route, first_month().piles(), [painting, firing])[0], :wages)
}

test "a stage's work is what was done that month, with its breakage and repainting" {
  expect painting_work(Activity {}) == 0
  expect painting_work(Activity { last_count: count(31, batch(400, 90)) }) == 160
  expect painting_work(Activity { last_count: count(31, batch(400, 10)) }) == 0
  expect painting_work(Activity {}, Activity { repainted: batch(40, 50) }) == 20

  emptied = Activity {
    passed_on: 300,
    broken: batch(100, 80),
    repainted: batch(10, 50),
    last_moved: on(9),
  }

  expect painting_work(emptied) == 300 + 80 + 5 - 200
}

test "breakage that holds missing work doesn't cancel the month's repainting" {
  lost = Activity { broken: batch(400, 10), last_moved: on(9) }
  expect painting_work(lost) == 0
  expect painting_work(lost, Activity { repainted: batch(40, 50) }) == 20
}

test "for pressing's materials, the work is the tiles started" {
  pressing: Route = [Step { stage: :pressing, allowance_percent: 5 }]
  first = stocktaking.take_stocks(
    pressing,
    [Batch {}],
    [Activity { started: 100, last_moved: on(9), last_count: count(31, batch(100, 20)) }],
  )

  second = stocktaking.take_stocks(pressing, stocktaking.piles_left(first), [
    Activity {
      started: 50,
      passed_on: 30,
      broken: batch(10, 0),
      last_moved: on(9),
      last_count: count(31, batch(110, 50)),
    },
  ])

  expect work(second[0], :materials) == 50
  expect work(second[0], :wages) == 30 + 55 - 20
}
