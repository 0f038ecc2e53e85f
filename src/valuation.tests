import ./samples { batch }

fn step(stage: Stage) -> Step { Step { stage, allowance_percent: 5 } }

// Each blank takes 0.50 of clay and 0.30 of wages, and each firing 0.20 of fuel.
fn pressed_and_fired() -> List<StageMonth> {
  [
    StageMonth {
      step: step(:pressing),
      outcome: Outcome { passed_on: 800, unfinished: batch(200, 50) },
      materials: 500,
      wages: 270,
    },
    StageMonth {
      step: step(:first_firing),
      outcome: Outcome { passed_on: 540, unfinished: batch(200, 0), broken: batch(60, 100) },
      materials: 120,
    },
  ]
}

test "cost is carried from pressing, through firing, to finished goods" {
  // Of the 60 that broke, at 1.00 each, 30 are ordinary.
  expect value(pressed_and_fired()).balance == Balance {
    new_costs: 890,
    finished_goods: 540 + 30,
    unfinished_work: 100 + 30 + 160,
    unusual_loss: 30,
  }
}

test "a tile that broke in the kiln bears no painting" {
  painting = StageMonth {
    step: step(:painting),
    outcome: Outcome { passed_on: 540 },
    materials: 1000,
    wages: 5000,
  }

  valued = value(pressed_and_fired() + [painting])
  expect valued.balance.unusual_loss == 30 and valued.balance.finished_goods == 6570
  expect valued.lines[1].map(line => line.split.unusual_loss) == [15, 9, 6, 0]
}

test "last month's unfinished value is averaged with this month's costs" {
  next = StageMonth {
    step: step(:pressing),
    outcome: Outcome { passed_on: 300, unfinished: batch(100, 0) },
    opening: carried_forward(value(pressed_and_fired()).lines[0]),
    materials: 140,
    wages: 90,
  }

  // Clay is (100 + 140) / 400 a tile, and wages are (30 + 90) / 300.
  expect value([next]).balance
    == Balance { opening: 130, new_costs: 230, finished_goods: 180 + 120, unfinished_work: 60 }
}
