import keys
import server/scenarios { kill, start }
import ./workshop {
  add_design, add_painted, balance, bill, close, hire, owner, saved, server_keys, with_server,
}

with scenarios, Keys, keys.KeyChecks = server_keys()

const january = Balance { new_costs: 1700, unfinished_work: 1670, unusual_loss: 30 }

// The loss is 960.00 * 14 / 270, which is 49.777…
const february = Balance {
  opening: 1670,
  new_costs: 135,
  finished_goods: 910.22,
  unfinished_work: 845,
  unusual_loss: 49.78,
}

test "a sheet shows where each stage's tiles and costs went" {
  with_server(() => {
    book = add_design()
    book.record_january()
    book.record_february()

    sheet = book.get("/months/2027-01")
    expect balance(sheet) == january
    expect sheet.json_at("stages.1.tiles")
      == `{"opening":0,"received":800,"passed_on":540,"ordinary_breakage":30,"unusual_loss":30,"unfinished":200,"unfinished_equivalent":0.00,"repainted":0}`
    expect sheet.json_at("stages.2.costs.5")
      == `{"source":{"spent_in":"painting","kind":"wages"},"equivalent_tiles":405.00,"opening":0.00,"added":810.00,"shares":{"passed_on":540.00,"unfinished":270.00,"unusual_loss":0.00,"ordinary_breakage":0.00,"repainting":0.00}}`

    expect balance(book.get("/months/2027-02")) == february
    expect balance(book.get("/months/2027-06")) == Balance { opening: 845, unfinished_work: 845 }
    expect balance(book.get("/months/2026-12")) == Balance {}
    expect book.get("/months/2027-13").status() == 404
      and book.get("/months/0000-01").status() == 404
  })
}

test "the workshop's month adds up its designs, and says which piles need counting" {
  with_server(() => {
    add_design().record_january()
    _ = add_design("Never made")
    plain = add_design("Plain", [:pressing, :first_firing])
    _ = saved(plain.start("2027-01-05", 10))
    _ = saved(plain.count("2027-01-05", :first_firing, []))
    _ = saved(plain.transfer("2027-01-06", :pressing, 10))
    _ = saved(plain.spend("2027-01-05", :pressing, :materials, 5))

    month = hire("Inês", :bookkeeper).get("/months/2027-01")
    expect balance(month) == Balance { new_costs: 1705, unfinished_work: 1675, unusual_loss: 30 }
    expect month.int_at("designs.size") == 2
    expect month.json_at("designs.0.needs_count") == "[]"
    expect month.json_at("designs.1.needs_count") == `["first_firing"]`
  })
}

test "what's voided doesn't count, and the latest count does" {
  with_server(() => {
    book = add_design()
    book.record_january()
    _ = saved(book.count("2027-01-30", :painting, [(270, 10)]))
    for path in [
      "/entries/{saved(book.count("2027-01-31", :painting, [(270, 90)]))}",
      "/entries/{saved(book.breakage("2027-01-31", :painting, 70))}",
      "/costs/{saved(book.spend("2027-01-31", :painting, :wages, 99))}",
    ] {
      expect owner().delete(path).status() == 204
    }

    expect balance(book.get("/months/2027-01")) == january
    expect book.get("/months/2027-01").json_at("stages.2.tiles.unfinished_equivalent") == "135.00"

    _ = saved(book.count("2027-01-31", :painting, [(270, 100)]))
    expect book.get("/months/2027-01").json_at("stages.2.tiles.unfinished_equivalent") == "270.00"
  })
}

test "a closed month keeps its figures, and the next one opens with what it left" {
  with_server(() => {
    book = add_design()
    book.record_january()
    book.record_february()
    before = book.get("/months/2027-01")
    expect balance(close("2027-01")) == january
    expect balance(book.get("/months/2027-02")) == february

    book.allow(:first_firing, 50)
    book.weigh(:first_firing, 2)
    kill()
    start([])
    after = book.get("/months/2027-01")
    expect after.json_at("is_closed") == "true" and before.json_at("is_closed") == "false"
    expect after.json_at("stages") == before.json_at("stages")
    expect balance(close("2027-02")) == february
    expect book.get("/months/2027-02").json_at("stages.1.weight") == "2.00"
    expect balance(owner().get("/months/2027-01")) == january
  })
}

test "nothing can be added to a closed month or voided in it, or in any before it" {
  with_server(() => {
    book = add_design()
    book.record_january()
    expect close("2027-01").status() == 200
    for refused in [
      book.start("2027-01-31", 1),
      book.start("2026-06-01", 1),
      book.count("2027-01-31", :pressing, []),
      book.spend("2027-01-31", :pressing, :wages, 1),
      owner().delete("/entries/3"),
      owner().delete("/costs/1"),
      close("2027-01"),
      close("2026-12"),
    ] {
      expect refused.text_at("code") == "month_closed"
    }

    _ = saved(book.start("2027-02-01", 1))
  })
}

test "voiding something again changes nothing, even once its month is closed" {
  with_server(() => {
    (book, ines) = (add_painted("Painted"), hire("Inês", :bookkeeper))
    paths = [
      "/entries/{saved(book.start("2026-01-05", 100))}",
      "/costs/{saved(book.spend("2026-01-31", :painting, :wages, 7))}",
      "/bills/{saved(bill("2026-01-31", [:painting], :wages, 9))}",
    ]

    for path in paths { expect ines.delete(path).status() == 204 }
    expect close("2026-01").status() == 200
    for path in paths { expect owner().delete(path).status() == 204 }
    for list in [book.get("/entries"), book.get("/costs"), owner().get("/bills")] {
      expect list.int_at("items.0.voided_by") == 2
    }
  })
}

test "months close in order, once they've ended and their piles are counted" {
  with_server(() => {
    book = add_design()
    _ = saved(book.spend("2026-11-30", :pressing, :materials, 50))
    _ = saved(book.start("2027-01-04", 100))
    expect close("2027-03").text_at("code") == "month_not_over"
    expect close("2027-01").text_at("error") == "Close 2026-11 first."
    expect balance(close("2026-11")) == Balance { new_costs: 50, unfinished_work: 50 }
    expect close("2027-01").text_at("error") == "Close 2026-12 first."
    expect close("2026-12").status() == 200

    expect close("2027-01").text_at("code") == "needs_count"
    _ = saved(book.count("2027-01-31", :pressing, [(98, 50)]))
    expect close("2027-01").text_at("code") == "needs_count"
    _ = saved(book.breakage("2027-01-31", :pressing, 2))
    expect balance(close("2027-01")) == Balance { opening: 50, unfinished_work: 50 }
  })
}

test "the owner can reopen the last closed month, to correct it" {
  with_server(() => {
    (book, ines) = (add_design(), hire("Inês", :bookkeeper))
    book.record_january()
    for month in ["2027-01", "2027-02"] {
      expect ines.post("/months/{month}/close", "").status() == 200
    }

    expect hire("Rui", :foreman).post("/months/2027-02/close", "").status() == 403
    expect ines.delete("/months/2027-02/close").status() == 403
    expect owner().delete("/months/2027-01/close").text_at("code") == "not_last_closed"
    expect owner().delete("/months/2027-02/close").status() == 204

    expect book.start("2027-01-31", 1).text_at("code") == "month_closed"
    book.record_february()
    expect balance(close("2027-02")) == february
  })
}
