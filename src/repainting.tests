// Which tiles pay for repainting.
import keys
import server/scenarios
import ./activity { Activity, Spending }
import ./samples { batch, february, first_month, on, route }
import ./sheets
import ./splits { Split }
import ./tiles { Outcome }
import ./valuation { Balance }
import ./workshop {
  Book, add_design, add_painted, balance, bill, bill_shares, close, painting, saved, server_keys,
  with_server,
}

with scenarios, Keys, keys.KeyChecks = server_keys()

// ## Tiles that survive

test "repainting is paid for by the sound tiles, and not written off" {
  outcome = Outcome { passed_on: 80, broken: batch(10, 100), repainted: batch(20, 50) }
  expect splits.split(100, outcome, :work_done, 0)
    == Split { passed_on: 90, unusual_loss: 10, repainting: 10 }
}

test "repainting and early breakage count by their percentages" {
  with_server(() => {
    book = add_design("Bisque bought in", [:painting])
    _ = saved(book.start("2027-01-05", 20))
    _ = saved(book.repaint("2027-01-06", :painting, 6, percent: 50))
    _ = saved(book.breakage("2027-01-06", :painting, 5, percent: 40))
    _ = saved(book.transfer("2027-01-07", :painting, 15))
    _ = saved(book.spend("2027-01-07", :painting, :wages, 100))

    // The work is 15 + 3 + 2 equivalent tiles, and one of the five broken ones is ordinary.
    expect book.get("/months/2027-01").json_at("stages.0.costs.1.shares")
      == `{"passed_on":92.00,"unfinished":0.00,"unusual_loss":8.00,"ordinary_breakage":2.00,"repainting":15.00}`
  })
}

// ## The second firing's tiles

test "the cost of repainting the next stage's tiles goes back with them" {
  outcome = Outcome { unfinished: batch(100, 30), repainted_for_next: batch(10, 100) }
  expect splits.split(80, outcome, :work_done, 5)
    == Split { passed_on: 20, unfinished: 60, repainting: 20 }
}

test "tiles that come back from the kiln take their repainting with them" {
  fired = Activity { passed_on: 600, repainted: batch(50, 100), last_moved: on(9) }

  sheet = sheets.next(route, february, first_month(), [
    Activity { wages: Spending { amount: 100 } },
    fired,
  ])
  expect sheet.stages[0].costs[1].split.repainting == 100
  expect sheet.balance
    == Balance { opening: 1600, new_costs: 100, finished_goods: 1300, unfinished_work: 400 }
}

test "repainting the kiln's tiles is painting's work, and its share stays with them" {
  with_server(() => {
    fired = add_design("Painted and fired", [:painting, :second_firing], allowance: 0)
    fired.make("2023-12-04", :painting, 100)
    _ = saved(fired.count("2023-12-31", :second_firing, [(100, 0)]))
    expect close("2023-12").status() == 200

    _ = saved(fired.repaint("2024-01-08", :second_firing, 40, percent: 50))
    add_painted("Painted").make("2024-01-08", :painting, 80)
    payroll = saved(bill("2024-01-31", [:painting], :wages, 200))
    expect bill_shares(payroll) == [painting(1, 20, 1, 40), painting(2, 80, 1, 160)]
    expect fired.get("/months/2024-01").json_at("stages.1.costs.1.shares.unfinished") == "40.00"
    expect balance(close("2024-01"))
      == Balance { new_costs: 200, finished_goods: 160, unfinished_work: 40 }
  })
}

test "repainting the kiln's tiles is work, but firing them again in the same month isn't" {
  with_server(() => {
    twice = add_design("Fired twice", [:painting, :second_firing], allowance: 0)
    once = add_design("Fired once", [:painting, :second_firing], allowance: 0)
    for book in [copy twice, once] {
      book.make("2026-01-05", :painting, 100)
      _ = saved(book.transfer("2026-01-20", :second_firing, 100))
    }

    _ = saved(twice.count("2026-01-10", :second_firing, [(100, 100)]))
    _ = saved(twice.count("2026-01-12", :second_firing, [(100, 0)]))
    _ = saved(twice.repaint("2026-01-12", :second_firing, 100))
    gas = saved(bill("2026-01-31", [:second_firing], :materials, 300))
    expect bill_shares(gas).map(share => share.amount) == [150, 150]
    payroll = saved(bill("2026-01-31", [:painting], :wages, 300))
    expect bill_shares(payroll) == [painting(1, 200, 1, 200), painting(2, 100, 1, 100)]
  })
}

// ## Tiles that then break

test "when every tile breaks, all of the cost is lost, with its repainting" {
  outcome = Outcome { broken: batch(10, 100), repainted: batch(5, 100) }
  expect splits.split(30, outcome, :work_done, 50) == Split { unusual_loss: 30 }
}

test "repainting goes with the breakage just when some tiles broke, and no sound one has begun" {
  waiting = Outcome { unfinished: batch(100, 0), repainted: batch(10, 100) }
  expect splits.split(110, waiting, :work_done, 0) == Split { unfinished: 110, repainting: 110 }

  broke = Outcome { ..waiting, broken: batch(10, 0) }
  expect splits.split(110, broke, :work_done, 0) == Split { unusual_loss: 110 }
  expect splits.split(110, broke, :work_done, 10)
    == Split { unfinished: 11, unusual_loss: 99, ordinary_breakage: 11 }

  begun = Outcome { ..broke, unfinished: batch(100, 1) }
  expect splits.split(110, begun, :work_done, 0) == Split { unfinished: 110, repainting: 100 }
}

fn Book.repaint_and_break(self, day: Str, tiles: Int) {
  _ = saved(@repaint(day, :painting, tiles))
  _ = saved(@breakage(day, :painting, tiles))
}

test "repainting bears its share of a bill, even if all of its tiles break" {
  with_server(() => {
    ornate = add_painted("Ornate")
    _ = saved(ornate.start("2026-01-05", 100))
    ornate.repaint_and_break("2026-01-20", 100)
    add_painted("Plain").make("2026-01-05", :painting, 100)
    january = saved(bill("2026-01-31", [:painting], :wages, 3000))
    expect bill_shares(january) == [painting(1, 200, 1, 2000), painting(2, 100, 1, 1000)]
    expect balance(close("2026-01"))
      == Balance { new_costs: 3000, finished_goods: 1000, unusual_loss: 2000 }

    third = add_painted("Third")
    _ = saved(third.start("2026-02-02", 100))
    _ = saved(third.count("2026-02-28", :painting, [(100, 100)]))
    expect close("2026-02").status() == 200
    third.repaint_and_break("2026-03-02", 100)
    expect bill_shares(saved(bill("2026-03-31", [:painting], :wages, 500)))
      == [painting(3, 100, 1, 500)]
    expect balance(close("2026-03")) == Balance { new_costs: 500, unusual_loss: 500 }
  })
}

test "the kiln's tiles don't pay for repainting others that broke" {
  with_server(() => {
    book = add_design("Painted and fired", [:painting, :second_firing], allowance: 0)
    book.make("2026-01-05", :painting, 100)
    _ = saved(book.count("2026-01-31", :second_firing, [(100, 0)]))
    expect close("2026-01").status() == 200

    _ = saved(book.start("2026-02-02", 100))
    book.repaint_and_break("2026-02-03", 100)
    _ = saved(book.repaint("2026-02-04", :second_firing, 100))
    _ = saved(book.transfer("2026-02-05", :second_firing, 100))
    _ = saved(book.spend("2026-02-28", :painting, :wages, 3000))
    expect balance(close("2026-02"))
      == Balance { new_costs: 3000, finished_goods: 1000, unusual_loss: 2000 }
  })
}

test "a pile that's only waiting pays for repainting just as far as the breakage is ordinary" {
  with_server(() => {
    book = add_painted("Painted")
    _ = saved(book.start("2026-01-05", 200))
    book.repaint_and_break("2026-01-20", 100)
    _ = saved(book.count("2026-01-31", :painting, [(100, 0)]))
    _ = saved(book.spend("2026-01-31", :painting, :wages, 2000))
    expect balance(book.get("/months/2026-01")) == Balance { new_costs: 2000, unusual_loss: 2000 }

    book.allow(:painting, 5)
    expect balance(close("2026-01"))
      == Balance { new_costs: 2000, unfinished_work: 100, unusual_loss: 1900 }
  })
}
