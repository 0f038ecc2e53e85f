// Breakage that's entered as less far along than its pile.
import keys
import server/scenarios
import ./samples { batch }
import ./valuation { Balance }
import ./workshop { add_design, add_painted, balance, close, saved, server_keys, with_server }

with scenarios, Keys, keys.KeyChecks = server_keys()

test "breakage holds missing work up to a whole tile's each, and never less than was entered" {
  for (missing, held) in [(-1, 300), (299, 300), (301, 301), (1000, 1000), (1001, 300)] {
    expect with_missing_work(batch(10, 30), missing) == Batch { tiles: 10, work: held }
  }
}

test "a batch that all breaks at 0% is written off, and the next one doesn't pay for it" {
  with_server(() => {
    book = add_design("Painted and fired", [:painting, :second_firing], allowance: 0)
    book.make("2026-01-05", :painting, 100)
    _ = saved(book.spend("2026-01-31", :second_firing, :materials, 500))
    _ = saved(book.count("2026-01-31", :second_firing, [(100, 100)]))
    expect close("2026-01").status() == 200

    _ = saved(book.repaint("2026-02-03", :second_firing, 100))
    _ = saved(book.breakage("2026-02-04", :second_firing, 100, percent: 0))
    expect balance(close("2026-02")) == Balance { opening: 500, unusual_loss: 500 }

    book.make("2026-03-02", :painting, 100)
    _ = saved(book.transfer("2026-03-03", :second_firing, 100))
    _ = saved(book.spend("2026-03-31", :second_firing, :materials, 500))
    expect close("2026-03").status() == 200
    expect book.get("/real-cost").json_at("per_tile") == "5.0000"
    order = book.get("/blanks?tiles=100")
    expect order.json_at("cost") == "500.00"
    expect order.json_at("cost_with_unusual_loss") == "1000.00"
  })
}

test "breakage holds the work that's missing from the piles, if it has enough tiles" {
  with_server(() => {
    for at, (started, broken, passed_on, left, percent, expected) in [
      (0, 100, 100, 0, 0, Balance { finished_goods: 1000, unusual_loss: 1000 }),
      (0, 100, 0, 100, 100, Balance { unfinished_work: 1000, unusual_loss: 1000 }),
      (100, 200, 0, 100, 0, Balance { unusual_loss: 2000 }),
      (100, 100, 200, 0, 0, Balance { finished_goods: 2000 }),
      (0, 10, 0, 190, 0, Balance { unfinished_work: 2000 }),
    ] {
      book = add_painted("Design {at}")
      _ = saved(book.start("2026-01-05", 200))
      _ = saved(book.spend("2026-01-31", :painting, :wages, 2000))
      _ = saved(book.count("2026-01-31", :painting, [(200, 100)]))

      if started > 0 { _ = saved(book.start("2026-02-02", started)) }
      if passed_on > 0 { _ = saved(book.transfer("2026-02-03", :painting, passed_on)) }
      _ = saved(book.breakage("2026-02-04", :painting, broken, percent: 0))
      if left > 0 {
        _ = saved(book.count("2026-02-28", :painting, [(left, percent)]))
      }

      expect balance(book.get("/months/2026-02")) == Balance { ..expected, opening: 2000 }
    }
  })
}

test "breakage that holds missing work is still ordinary up to the allowance" {
  with_server(() => {
    book = add_design("Painted", [:painting], allowance: 5)
    _ = saved(book.start("2026-01-05", 200))
    _ = saved(book.spend("2026-01-31", :painting, :wages, 2000))
    _ = saved(book.count("2026-01-31", :painting, [(200, 100)]))
    expect close("2026-01").status() == 200

    _ = saved(book.breakage("2026-02-04", :painting, 100, percent: 0))
    _ = saved(book.count("2026-02-28", :painting, [(100, 100)]))
    sheet = book.get("/months/2026-02")
    expect sheet.int_at("stages.0.tiles.ordinary_breakage") == 10
    expect sheet.int_at("stages.0.tiles.unusual_loss") == 90
    expect balance(sheet) == Balance { opening: 2000, unfinished_work: 1100, unusual_loss: 900 }
  })
}

test "no work is missing if new tiles make up for it, or if the pile was counted at 0%" {
  with_server(() => {
    (replaced, unbegun) = (add_painted("Replaced"), add_painted("Not begun"))
    for (book, percent) in [(copy replaced, 100), (copy unbegun, 0)] {
      _ = saved(book.start("2026-01-05", 100))
      _ = saved(book.spend("2026-01-31", :painting, :wages, 1000))
      _ = saved(book.count("2026-01-31", :painting, [(100, percent)]))
      _ = saved(book.breakage("2026-02-04", :painting, 100, percent: 0))
    }

    replaced.make("2026-02-09", :painting, 100)
    _ = saved(replaced.spend("2026-02-28", :painting, :wages, 1000))
    expect balance(replaced.get("/months/2026-02"))
      == Balance { opening: 1000, new_costs: 1000, finished_goods: 2000 }
    expect balance(unbegun.get("/months/2026-02"))
      == Balance { opening: 1000, unfinished_work: 1000 }
  })
}
