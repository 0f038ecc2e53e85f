import keys
import server/scenarios
import ./activity { Activity, Spending }
import ./money { Euros }
import ./samples { batch, count, february, first_month, january, march, on, route }
import ./sheets { TileFlow }
import ./stages { Stage }
import ./tiles { Outcome }
import ./valuation { Balance, Kind }
import ./workshop {
  Book, add_design, add_painted, balance, bill, bill_shares, close, owner, painting, saved,
  server_keys, with_server,
}

with scenarios, Keys, keys.KeyChecks = server_keys()

// Expects painting, and no other stage, to hold up the close of the workshop's only design.
fn Book.expect_painting_uncounted(self, month: Str) {
  expect @get("/months/{month}").json_at("stages.0.needs_count") == "true"
  expect owner().get("/months/{month}").json_at("designs.0.needs_count") == `["painting"]`
  refused = close(month)
  expect refused.status() == 409 and refused.text_at("code") == "needs_count"
}

// ## Tiles that move, or are repainted

test "a stage that moved tiles and still holds some has to be counted on the month's last day" {
  with_server(() => {
    book = add_painted("Painted")
    _ = saved(book.start("2024-02-01", 1000))
    _ = saved(book.transfer("2024-02-05", :painting, 10))
    _ = saved(book.count("2024-02-05", :painting, [(990, 0)]))
    _ = saved(book.spend("2024-02-29", :painting, :wages, 901))
    expect balance(book.get("/months/2024-02")) == Balance { new_costs: 901, finished_goods: 901 }
    book.expect_painting_uncounted("2024-02")

    // It's a leap year, so this count only serves for the estimate.
    counted = Balance { new_costs: 901, finished_goods: 10, unfinished_work: 891 }
    _ = saved(book.count("2024-02-28", :painting, [(990, 90)]))
    expect balance(book.get("/months/2024-02")) == counted
    book.expect_painting_uncounted("2024-02")

    _ = saved(book.count("2024-02-29", :painting, [(989, 90)]))
    book.expect_painting_uncounted("2024-02")
    _ = saved(book.count("2024-02-29", :painting, [(990, 90)]))
    expect balance(close("2024-02")) == counted

    // No tile moves in March, but its wages call for a count. None is left in April to need one.
    _ = saved(book.spend("2024-03-31", :painting, :wages, 99))
    book.expect_painting_uncounted("2024-03")
    _ = saved(book.count("2024-03-31", :painting, [(990, 100)]))
    expect balance(close("2024-03"))
      == Balance { opening: 891, new_costs: 99, unfinished_work: 990 }
    _ = saved(book.transfer("2024-04-05", :painting, 990))
    expect balance(close("2024-04")) == Balance { opening: 990, finished_goods: 990 }
  })
}

test "a repainting in either stage calls for a count of painting alone, on the month's last day" {
  held_in = each(Stage.painting, Stage.second_firing)
  with_server(() => {
    book = add_design("Painted and fired", [:painting, :second_firing])
    _ = saved(book.start("2027-01-05", 1100))
    _ = saved(book.transfer("2027-01-20", :painting, 100))
    _ = saved(book.count("2027-01-31", :painting, [(1000, 0)]))
    _ = saved(book.count("2027-01-31", :second_firing, [(100, 0)]))
    expect close("2027-01").status() == 200

    // No tile moves and nothing is spent, so only the repainting calls for a count.
    _ = saved(book.repaint("2027-02-10", held_in, 10))
    book.expect_painting_uncounted("2027-02")
    for (day, percent) in [("2027-02-09", 20), ("2027-02-10", 30), ("2027-02-20", 50)] {
      _ = saved(book.count(day, :painting, [(1000, percent)]))
      book.expect_painting_uncounted("2027-02")
    }

    _ = saved(book.count("2027-02-28", :painting, [(1000, 90)]))
    expect owner().get("/months/2027-02").json_at("designs.0.needs_count") == "[]"
    expect close("2027-02").status() == 200

    // That count says what the piles bear of painting's wages, which come to 1.00 a tile.
    expect owner().delete("/months/2027-02/close").status() == 204
    _ = saved(book.transfer("2027-02-20", :second_firing, 100))
    _ = saved(book.spend("2027-02-28", :painting, :wages, 910))
    finished_goods: Euros = if held_in is :second_firing { 10 } else { 0 }
    expect balance(close("2027-02"))
      == Balance { new_costs: 910, finished_goods, unfinished_work: 910 - finished_goods }
  })
}

// ## Costs and bills

// Closes January with 100 tiles that haven't begun.
fn idle_since_january(stage: Stage) -> Book {
  idle = add_design("Idle", [stage], allowance: 0)
  _ = saved(idle.start("2026-01-05", 100))
  _ = saved(idle.count("2026-01-31", stage, [(100, 0)]))
  expect close("2026-01").status() == 200
  idle
}

test "a standing cost calls for a count of its stage's idle piles, except for pressing's materials" {
  (stage, kind) = (each(Stage.pressing, Stage.painting), each(Kind.all))
  with_server(() => {
    idle = idle_since_january(stage)
    cost = saved(idle.spend("2026-02-10", stage, kind, 1000))
    if stage is :pressing and kind is :materials {
      expect close("2026-02").status() == 200
      return
    }

    expect owner().get("/months/2026-02").json_at("designs.0.needs_count") == "[\"{stage}\"]"
    _ = saved(idle.count("2026-02-27", stage, [(100, 50)]))
    expect close("2026-02").text_at("code") == "needs_count"
    expect owner().delete("/costs/{cost}").status() == 204
    expect close("2026-02").status() == 200
  })
}

test "painting that a design's own wages paid for takes no share of the next month's payroll" {
  with_server(() => {
    idle = idle_since_january(:painting)
    _ = saved(idle.spend("2026-02-28", :painting, :wages, 1000))
    expect close("2026-02").status() == 409 and close("2026-02").text_at("code") == "needs_count"
    _ = saved(idle.count("2026-02-28", :painting, [(100, 100)]))
    expect close("2026-02").status() == 200

    _ = saved(idle.transfer("2026-03-01", :painting, 100))
    busy = add_painted("Busy")
    busy.make("2026-03-02", :painting, 100)
    expect bill_shares(saved(bill("2026-03-31", [:painting], :wages, 1000)))
      == [painting(2, 100, 1, 1000)]
    expect close("2026-03").status() == 200
    for book in [idle, busy] {
      expect book.get("/real-cost").json_at("per_tile") == "10.0000"
    }
  })
}

test "a bill calls for a count of the idle piles that it covers, except for pressing's materials" {
  (stage, kind) = (each(Stage.pressing, Stage.first_firing), each(Kind.all))
  with_server(() => {
    (idle, other) = (add_design("Idle", [stage]), add_design("Not covered", [stage]))
    for book in [copy idle, copy other] {
      _ = saved(book.start("2024-01-08", 300))
      _ = saved(book.count("2024-01-31", stage, [(300, 50)]))
    }

    expect close("2024-01").status() == 200
    add_design("Busy", [stage]).make("2024-02-05", stage, 300)
    voided = saved(bill("2024-02-10", [stage], :wages, 1))
    expect owner().delete("/bills/{voided}").status() == 204
    expect owner().get("/months/2024-02").json_at("designs.0.needs_count") == "[]"

    _ = saved(bill("2024-02-10", [stage], kind, 1200, designs: some([3, 1])))
    expect other.get("/months/2024-02").json_at("stages.0.needs_count") == "false"
    if stage is :pressing and kind is :materials {
      expect close("2024-02").status() == 200
      return
    }

    // Neither an earlier count nor one that disagrees will do.
    for (day, tiles) in [("2024-02-28", 300), ("2024-02-29", 299), ("2024-02-29", 300)] {
      expect idle.get("/months/2024-02").json_at("stages.0.needs_count") == "true"
      expect close("2024-02").text_at("error")
        == "Design 1 needs a count of its piles in {stage}, dated 2024-02-29, that agrees with its entries."
      _ = saved(idle.count(day, stage, [(tiles, 100)]))
    }

    expect close("2024-02").json_at("designs.0.balance.new_costs") == "400.00"
  })
}

test "a count that a bill calls for is still needed the next month, and a later one won't close it" {
  with_server(() => {
    idle = add_design("Idle", [:pressing, :painting], allowance: 0)
    _ = saved(idle.start("2026-01-05", 200))
    _ = saved(idle.transfer("2026-01-12", :pressing, 100))
    for stage in [Stage.pressing, :painting] {
      _ = saved(idle.count("2026-01-31", stage, [(100, 50)]))
    }

    expect close("2026-01").status() == 200
    add_painted("Busy").make("2026-02-02", :painting, 50)
    materials = saved(bill("2026-02-28", [:pressing, :painting], :materials, 100))
    for month in ["2026-02", "2026-03"] {
      expect owner().get("/months/{month}").json_at("designs.0.needs_count") == `["painting"]`
    }

    expect bill_shares(materials) == [painting(2, 50, 1, 100)]

    _ = saved(idle.count("2026-03-10", :painting, [(100, 100)]))
    expect owner().get("/months/2026-03").json_at("designs.0.needs_count") == "[]"
    expect close("2026-02").text_at("code") == "needs_count"

    _ = saved(idle.count("2026-02-28", :painting, [(100, 100)]))
    expect close("2026-02").status() == 200
    expect bill_shares(materials) == [painting(1, 50, 1, 50), painting(2, 50, 1, 50)]
  })
}

// ## Which count will do

test "piles that nobody touches keep their value, and needn't be counted again" {
  idle = sheets.next(route, february, first_month(), [Activity {}, Activity {}])
  expect idle.balance == Balance { opening: 1600, unfinished_work: 1600 }
  expect idle.stages.all(stage => not stage.needs_count)
  expect idle.stages[0].tiles
    == TileFlow { opening: 400, unfinished: 400, unfinished_equivalent: 200 }
}

test "until piles are counted again, they're taken to be as far along as they were" {
  moved = Activity { passed_on: 100, last_moved: on(9), wages: Spending { amount: 100 } }
  sheet = sheets.next(route, february, first_month(), [moved, Activity { last_moved: on(9) }])
  expect sheet.stages[0].tiles.unfinished_equivalent == 150
  expect sheet.stages[0].costs[1].split.passed_on == 200
  expect sheet.stages.all(stage => stage.needs_count)
  expect sheets.next(route, march, sheet, [Activity {}, Activity {}]).stages
    .all(stage => stage.needs_count)
}

fn painting_stock(on_hand: Size, passed_on: Size) -> Stocktake {
  outcome = Outcome { passed_on, unfinished: batch(on_hand, 0) }
  Stocktake { stage: :painting, opening: batch(on_hand + passed_on, 0), received: 0, outcome }
}

test "a count has to agree with the entries, and be on the month's last day if tiles are left" {
  for (day, counted, on_hand, expected) in [
    (31, 7, 7, false),
    (30, 7, 7, true),
    (20, 7, 7, true),
    (19, 7, 7, true),
    (31, 6, 7, true),
    (31, 7, 0, true),
    (20, 7, 0, true),
    (20, 0, 0, false),
    (19, 7, 0, false),
  ] {
    activity = Activity { last_moved: on(20), last_count: count(day, batch(counted, 0)) }
    stock = painting_stock(on_hand, passed_on: 1)
    expect is_needed(january, stock, activity, needed_before: false) == expected
  }
}

test "an idle stage's count may be on any day, but has to agree with the entries" {
  (day, counted, needed_before) = (each(1, 31), each(6, 7), each(false, true))
  activity = Activity { last_count: count(day, batch(counted, 0)) }
  expect is_needed(january, painting_stock(7, passed_on: 0), activity, needed_before)
    == (counted != 7)
}

test "a repainting in the kiln doesn't settle a wrong count of an empty painting stage" {
  miscounted = sheets.next(route, january, sheets.blank(route), [
    Activity { started: 9, passed_on: 9, last_moved: on(20), last_count: count(31, batch(1, 0)) },
    Activity { last_moved: on(20), last_count: count(31, batch(9, 0)) },
  ])

  repainted =
    sheets.next(route, february, miscounted, [Activity {}, Activity { repainted: batch(9, 100) }])
  expect miscounted.uncounted() == [:painting] and repainted.uncounted() == [:painting]
}
