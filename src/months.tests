import keys
import server/scenarios { kill, start }
import ./workshop {
  add_design, add_painted, balance, bill, close, hire, owner, saved, server_keys, with_server,
}

with scenarios, Keys, keys.KeyChecks = server_keys()

const january = Balance { new_costs: 1700, unfinished_work: 1670, unusual_loss: 30 }

// The loss is 960.00 * 14 / 270, which is 49.777…
const february = Balance {
  opening: 1670,
  new_costs: 135,
  finished_goods: 910.22,
  unfinished_work: 845,
  unusual_loss: 49.78,
}

test "a sheet shows where each stage's tiles and costs went" {
  with_server(() => {
    book = add_design()
    book.record_january()
    book.record_february()

    sheet = book.get("/months/2027-01")
    expect balance(sheet) == january
    expect sheet.json_at("stages.1.tiles")
      == `{"opening":0,"received":800,"passed_on":540,"ordinary_breakage":30,"unusual_loss":30,"unfinished":200,"unfinished_equivalent":0.00,"repainted":0}`
    expect sheet.json_at("stages.2.costs.5")
      == `{"source":{"spent_in":"painting","kind":"wages"},"equivalent_tiles":405.00,"opening":0.00,"added":810.00,"shares":{"passed_on":540.00,"unfinished":270.00,"unusual_loss":0.00,"ordinary_breakage":0.00,"repainting":0.00}}`

    expect balance(book.get("/months/2027-02")) == february
    expect balance(book.get("/months/2027-06")) == Balance { opening: 845, unfinished_work: 845 }
    expect balance(book.get("/months/2026-12")) == Balance {}
    expect book.get("/months/2027-13").status() == 404
      and book.get("/months/0000-01").status() == 404
  })
}

test "the workshop's month adds up its designs, and says which piles need counting" {
  with_server(() => {
    add_design().record_january()
    _ = add_design("Never made")
    plain = add_design("Plain", [:pressing, :first_firing])
    _ = saved(plain.start("2027-01-05", 10))
    _ = saved(plain.count("2027-01-05", :first_firing, []))
    _ = saved(plain.transfer("2027-01-06", :pressing, 10))
    _ = saved(plain.spend("2027-01-05", :pressing, :materials, 5))

    month = hire("Inês", :bookkeeper).get("/months/2027-01")
    expect balance(month) == Balance { new_costs: 1705, unfinished_work: 1675, unusual_loss: 30 }
    expect month.int_at("designs.size") == 2
    expect month.json_at("designs.0.needs_count") == "[]"
    expect month.json_at("designs.1.needs_count") == `["first_firing"]`
  })
}

test "what's voided doesn't count, and the latest count does" {
  with_server(() => {
    book = add_design()
    book.record_january()
    _ = saved(book.count("2027-01-30", :painting, [(270, 10)]))
    for path in [
      "/entries/{saved(book.count("2027-01-31", :painting, [(270, 90)]))}",
      "/entries/{saved(book.breakage("2027-01-31", :painting, 70))}",
      "/costs/{saved(book.spend("2027-01-31", :painting, :wages, 99))}",
    ] {
      expect owner().delete(path).status() == 204
    }

    expect balance(book.get("/months/2027-01")) == january
    expect book.get("/months/2027-01").json_at("stages.2.tiles.unfinished_equivalent") == "135.00"

    _ = saved(book.count("2027-01-31", :painting, [(270, 100)]))
    expect book.get("/months/2027-01").json_at("stages.2.tiles.unfinished_equivalent") == "270.00"
  })
}

test "a closed month keeps its figures, and the next one opens with what it left" {
  with_server(() => {
    book = add_design()
    book.record_january()
    book.record_february()
    before = book.get("/months/2027-01")
    expect balance(close("2027-01")) == january
    expect balance(book.get("/months/2027-02")) == february

    book.allow(:first_firing, 50)
    book.weigh(:first_firing, 2)
    kill()
    start([])
    after = book.get("/months/2027-01")
    expect after.json_at("is_closed") == "true" and before.json_at("is_closed") == "false"
    expect after.json_at("stages") == before.json_at("stages")
    expect balance(close("2027-02")) == february
    expect book.get("/months/2027-02").json_at("stages.1.weight") == "2.00"
    expect balance(owner().get("/months/2027-01")) == january
  })
}

test "nothing can be added to a closed month or voided in it, or in any before it" {
  with_server(() => {
    book = add_design()
    book.record_january()
    expect close("2027-01").status() == 200
    for refused in [
      book.start("2027-01-31", 1),
      book.start("2026-06-01", 1),
      book.count("2027-01-31", :pressing, []),
      book.spend("2027-01-31", :pressing, :wages, 1),
      owner().delete("/entries/3"),
      owner().delete("/costs/1"),
      close("2027-01"),
      close("2026-12"),
    ] {
      expect refused.text_at("code") == "month_closed"
    }

    _ = saved(book.start("2027-02-01", 1))
  })
}

test "voiding something again changes nothing, even once its month is closed" {
  with_server(() => {
    (book, ines) = (add_painted("Painted"), hire("Inês", :bookkeeper))
    paths = [
      "/entries/{saved(book.start("2026-01-05", 100))}",
      "/costs/{saved(book.spend("2026-01-31", :painting, :wages, 7))}",
      "/bills/{saved(bill("2026-01-31", [:painting], :wages, 9))}",
    ]

    for path in paths { expect ines.delete(path).status() == 204 }
    expect close("2026-01").status() == 200
    for path in paths { expect owner().delete(path).status() == 204 }
    for list in [book.get("/entries"), book.get("/costs"), owner().get("/bills")] {
      expect list.int_at("items.0.voided_by") == 2
    }
  })
}

test "months close in order, once they've ended and their piles are counted" {
  with_server(() => {
    book = add_design()
    _ = saved(book.spend("2026-11-30", :pressing, :materials, 50))
    _ = saved(book.start("2027-01-04", 100))
    expect close("2027-03").text_at("code") == "month_not_over"
    expect close("2027-01").text_at("error") == "Close 2026-11 first."
    expect balance(close("2026-11")) == Balance { new_costs: 50, unfinished_work: 50 }
    expect close("2027-01").text_at("error") == "Close 2026-12 first."
    expect close("2026-12").status() == 200

    expect close("2027-01").text_at("code") == "needs_count"
    _ = saved(book.count("2027-01-31", :pressing, [(98, 50)]))
    expect close("2027-01").text_at("code") == "needs_count"
    _ = saved(book.breakage("2027-01-31", :pressing, 2))
    expect balance(close("2027-01")) == Balance { opening: 50, unfinished_work: 50 }
  })
}

test "the owner can reopen the last closed month, to correct it" {
  with_server(() => {
    (book, ines) = (add_design(), hire("Inês", :bookkeeper))
    book.record_january()
    for month in ["2027-01", "2027-02"] {
      expect ines.post("/months/{month}/close", "").status() == 200
    }

    expect hire("Rui", :foreman).post("/months/2027-02/close", "").status() == 403
    expect ines.delete("/months/2027-02/close").status() == 403
    expect owner().delete("/months/2027-01/close").text_at("code") == "not_last_closed"
    expect owner().delete("/months/2027-02/close").status() == 204

    expect book.start("2027-01-31", 1).text_at("code") == "month_closed"
    book.record_february()
    expect balance(close("2027-02")) == february
  })
}

// ## Breakage that's entered as less far along than its pile

test "a batch that all breaks at 0% is written off, and the next one doesn't pay for it" {
  with_server(() => {
    book = add_design("Painted and fired", [:painting, :second_firing], allowance: 0)
    book.make("2026-01-05", :painting, 100)
    _ = saved(book.spend("2026-01-31", :second_firing, :materials, 500))
    _ = saved(book.count("2026-01-31", :second_firing, [(100, 100)]))
    expect close("2026-01").status() == 200

    _ = saved(book.repaint("2026-02-03", :second_firing, 100))
    _ = saved(book.breakage("2026-02-04", :second_firing, 100, percent: 0))
    expect balance(close("2026-02")) == Balance { opening: 500, unusual_loss: 500 }

    book.make("2026-03-02", :painting, 100)
    _ = saved(book.transfer("2026-03-03", :second_firing, 100))
    _ = saved(book.spend("2026-03-31", :second_firing, :materials, 500))
    expect close("2026-03").status() == 200
    expect book.get("/real-cost").json_at("per_tile") == "5.0000"
    order = book.get("/blanks?tiles=100")
    expect order.json_at("cost") == "500.00"
    expect order.json_at("cost_with_unusual_loss") == "1000.00"
  })
}

test "breakage holds the work that's missing from the piles, if it has enough tiles" {
  with_server(() => {
    for at, (started, broken, passed_on, left, percent, expected) in [
      (0, 100, 100, 0, 0, Balance { finished_goods: 1000, unusual_loss: 1000 }),
      (0, 100, 0, 100, 100, Balance { unfinished_work: 1000, unusual_loss: 1000 }),
      (100, 200, 0, 100, 0, Balance { unusual_loss: 2000 }),
      (100, 100, 200, 0, 0, Balance { finished_goods: 2000 }),
      (0, 10, 0, 190, 0, Balance { unfinished_work: 2000 }),
    ] {
      book = add_painted("Design {at}")
      _ = saved(book.start("2026-01-05", 200))
      _ = saved(book.spend("2026-01-31", :painting, :wages, 2000))
      _ = saved(book.count("2026-01-31", :painting, [(200, 100)]))

      if started > 0 { _ = saved(book.start("2026-02-02", started)) }
      if passed_on > 0 { _ = saved(book.transfer("2026-02-03", :painting, passed_on)) }
      _ = saved(book.breakage("2026-02-04", :painting, broken, percent: 0))
      if left > 0 {
        _ = saved(book.count("2026-02-28", :painting, [(left, percent)]))
      }

      expect balance(book.get("/months/2026-02")) == Balance { ..expected, opening: 2000 }
    }
  })
}

test "breakage that holds missing work is still ordinary up to the allowance" {
  with_server(() => {
    book = add_design("Painted", [:painting], allowance: 5)
    _ = saved(book.start("2026-01-05", 200))
    _ = saved(book.spend("2026-01-31", :painting, :wages, 2000))
    _ = saved(book.count("2026-01-31", :painting, [(200, 100)]))
    expect close("2026-01").status() == 200

    _ = saved(book.breakage("2026-02-04", :painting, 100, percent: 0))
    _ = saved(book.count("2026-02-28", :painting, [(100, 100)]))
    sheet = book.get("/months/2026-02")
    expect sheet.int_at("stages.0.tiles.ordinary_breakage") == 10
    expect sheet.int_at("stages.0.tiles.unusual_loss") == 90
    expect balance(sheet) == Balance { opening: 2000, unfinished_work: 1100, unusual_loss: 900 }
  })
}

test "no work is missing if new tiles make up for it, or if the pile was counted at 0%" {
  with_server(() => {
    (replaced, unbegun) = (add_painted("Replaced"), add_painted("Not begun"))
    for (book, percent) in [(copy replaced, 100), (copy unbegun, 0)] {
      _ = saved(book.start("2026-01-05", 100))
      _ = saved(book.spend("2026-01-31", :painting, :wages, 1000))
      _ = saved(book.count("2026-01-31", :painting, [(100, percent)]))
      _ = saved(book.breakage("2026-02-04", :painting, 100, percent: 0))
    }

    replaced.make("2026-02-09", :painting, 100)
    _ = saved(replaced.spend("2026-02-28", :painting, :wages, 1000))
    expect balance(replaced.get("/months/2026-02"))
      == Balance { opening: 1000, new_costs: 1000, finished_goods: 2000 }
    expect balance(unbegun.get("/months/2026-02"))
      == Balance { opening: 1000, unfinished_work: 1000 }
  })
}
