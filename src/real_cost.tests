import json
import keys
import server/scenarios
import ./workshop {
  Book, add_design, add_painted, bill, close, hire, owner, saved, server_keys, with_server,
}

with scenarios, Keys, keys.KeyChecks = server_keys()

test "a finished tile's cost has its ordinary breakage in it, and unusual loss beside it" {
  with_server(() => {
    book = add_design()
    for each_book in [copy book, add_design("Another")] {
      each_book.record_january()
      each_book.record_february()
    }

    expect close("2027-01").status() == 200
    expect book.get("/real-cost").json_at("per_tile") == "null"
    expect close("2027-02").status() == 200

    // 243 tiles cost 910.22. January lost 30.00, and February 49.78.
    cost = book.get("/real-cost")
    expect cost.text_at("closed_through") == "2027-02" and cost.int_at("finished_tiles") == 243
    expect cost.json_at("per_tile") == "3.7458"
    expect cost.json_at("per_tile_with_unusual_loss") == "4.0741"
    expect cost.json_at("parts.5")
      == `{"source":{"spent_in":"painting","kind":"wages"},"amount":512.00,"per_tile":2.1070}`
  })
}

test "the real cost can be for some of the months" {
  with_server(() => {
    book = add_design("Blanks", [:pressing])
    for (month, wages) in [("2026-12", 10), ("2027-01", 20), ("2027-02", 60)] {
      _ = saved(book.start("{month}-01", 10))
      _ = saved(book.transfer("{month}-02", :pressing, 10))
      _ = saved(book.spend("{month}-02", :pressing, :wages, Euros(wages)))
      expect close(month).status() == 200
    }

    expect book.get("/real-cost").json_at("per_tile") == "3.0000"
    expect book.get("/real-cost?from=2027-01").json_at("per_tile") == "4.0000"
    expect book.get("/real-cost?to=2027-01").json_at("per_tile") == "1.5000"
    expect book.get("/real-cost?from=2027-01&to=2027-01").json_at("per_tile") == "2.0000"
    expect book.get("/real-cost?from=2027-02&to=2027-01").status() == 400
  })
}

// ## An order's cost

// Returns the blanks for an order, its cost, and its cost with the unusual loss.
fn Book.quote(self, tiles: Int) -> (Int, Euros?, Euros?) {
  reply = @get("/blanks?tiles={tiles}")
  (
    reply.int_at("blanks"),
    json.decode<Euros?>(reply.json_at("cost")),
    json.decode<Euros?>(reply.json_at("cost_with_unusual_loss")),
  )
}

// README.md's example, up to the close.
fn record_terracotta() -> Book {
  book = add_design("Terracotta", [:pressing, :first_firing])
  book.allow(:pressing, 2)
  for reply in [
    book.start("2026-11-02", 1000),
    book.transfer("2026-11-16", :pressing, 600),
    book.breakage("2026-11-23", :first_firing, 60),
    book.transfer("2026-11-23", :first_firing, 540),
    book.count("2026-11-30", :pressing, [(400, 50)]),
    book.spend("2026-11-02", :pressing, :materials, 500),
    book.spend("2026-11-30", :pressing, :wages, 240),
    bill("2026-11-30", [:first_firing, :second_firing], :materials, 120),
  ] {
    _ = saved(reply)
  }

  book
}

test "an order's cost goes by the tiles ordered, and is rounded once" {
  with_server(() => {
    book = record_terracotta()
    expect book.quote(500) == (556, none, none)
    expect close("2026-11").status() == 200

    expect book.quote(500) == (556, 527.78, 555.56)
    expect book.quote(1) == (2, 1.06, 1.11)
    expect book.quote(540) == (600, 570.00, 600.00)
    expect book.quote(100_000_000) == (111_111_112, 105_555_555.56, 111_111_111.11)
  })
}

test "the bookkeeper sees an order's cost, and a foreman gets the suggestion without it" {
  with_server(() => {
    book = record_terracotta()
    (ana, rui) = (book.kept_by(hire("Ana", :bookkeeper)), book.kept_by(hire("Rui", :foreman)))
    pressing = `{"stage":"pressing","needs":556,"yield":{"basis":"observed","survive":600,"out_of":600},"provisional":false}`
    firing = `{"stage":"first_firing","needs":556,"yield":{"basis":"observed","survive":540,"out_of":600},"provisional":false}`
    fields = `"tiles":500,"blanks":556,"stages":[` + "{pressing},{firing}" + `],"provisional":false`

    expect rui.get("/blanks?tiles=500").body == `{` + fields + `}`
    expect ana.get("/blanks?tiles=500").body
      == `{` + fields + `,"cost":null,"cost_with_unusual_loss":null,"cost_is_provisional":false}`

    expect close("2026-11").status() == 200
    expect rui.get("/blanks?tiles=500").body == `{` + fields + `}`
    expect ana.get("/blanks?tiles=500").body
      == `{`
        + fields
        + `,"cost":527.78,"cost_with_unusual_loss":555.56,"cost_is_provisional":false}`
  })
}

test "an order's cost goes by all of the closed months, and no open one" {
  with_server(() => {
    book = add_painted("Plain")
    book.make("2026-01-05", :painting, 100)
    _ = saved(book.spend("2026-01-31", :painting, :wages, 100))
    book.make("2026-02-02", :painting, 300)
    _ = saved(bill("2026-02-28", [:painting], :wages, 900))

    expect close("2026-01").status() == 200
    expect book.quote(50) == (50, 50.00, 50.00)
    expect close("2026-02").status() == 200
    expect book.quote(50) == (50, 125.00, 125.00)
    expect owner().delete("/months/2026-02/close").status() == 204
    expect book.quote(50) == (50, 50.00, 50.00)
  })
}

test "half a cent goes up, and tiles that cost nothing make an order of 0.00" {
  with_server(() => {
    (cheap, free) = (add_painted("Cheap"), add_painted("Free"))
    cheap.make("2026-01-05", :painting, 8)
    _ = saved(cheap.spend("2026-01-31", :painting, :wages, 1))
    free.make("2026-01-05", :painting, 10)
    expect close("2026-01").status() == 200

    expect cheap.quote(1) == (1, 0.13, 0.13)
    expect cheap.quote(3) == (3, 0.38, 0.38)
    expect free.quote(5) == (5, 0.00, 0.00)
  })
}

test "an order has no cost until a closed month finishes a tile, and then has the earlier loss too" {
  with_server(() => {
    book = add_painted("Slow")
    _ = saved(book.start("2026-03-02", 100))
    _ = saved(book.spend("2026-03-31", :painting, :wages, 100))
    _ = saved(book.breakage("2026-03-16", :painting, 10))
    _ = saved(book.count("2026-03-31", :painting, [(90, 100)]))
    expect close("2026-03").status() == 200
    expect book.get("/blanks?tiles=90").text_at("code") == "no_survivors"

    _ = saved(book.transfer("2026-04-01", :painting, 90))
    expect book.quote(90) == (100, none, none)
    expect close("2026-04").status() == 200
    expect book.quote(90) == (100, 90.00, 100.00)
  })
}

test "a cost of over a trillion is null, and the blanks are still given" {
  with_server(() => {
    book = add_painted("Gilded")
    book.make("2026-01-05", :painting, 1)
    _ = saved(book.spend("2026-01-31", :painting, :wages, 100_000_000))
    expect close("2026-01").status() == 200

    expect book.quote(10_000) == (10_000, 1_000_000_000_000, 1_000_000_000_000)
    expect book.quote(10_001) == (10_001, none, none)
    expect book.quote(100_000_000) == (100_000_000, none, none)
  })
}

test "each amount is held to the limit by itself, once it's rounded" {
  // These come to a third of a cent over the limit, and two thirds.
  closed = ClosedTotals {
    finished_tiles: 3,
    finished_goods: 3_000_000_000_000.01,
    unusual_loss: 0.01,
  }

  expect order_cost(1, closed, unfinished_work: 0) == OrderCost {
    cost: 1_000_000_000_000,
    cost_with_unusual_loss: none,
    cost_is_provisional: false,
  }
}

test "an order is costed exactly, even if its tiles times the cents wouldn't fit in an Int" {
  closed = ClosedTotals {
    finished_tiles: 300_000_000,
    finished_goods: 1_000_000_000,
    unusual_loss: 1,
  }

  expect order_cost(100_000_000, closed, unfinished_work: 0) == OrderCost {
    cost: 333_333_333.33,
    cost_with_unusual_loss: 333_333_333.67,
    cost_is_provisional: false,
  }

  expect order_cost(100_000_000, ClosedTotals { ..closed, finished_tiles: 1 }, unfinished_work: 0)
    == OrderCost { cost: none, cost_with_unusual_loss: none, cost_is_provisional: false }
}

// ## When an order's cost is provisional

fn Book.cost_is_provisional(self) -> Bool {
  json.decode<Bool>(@get("/blanks?tiles=500").json_at("cost_is_provisional"))
}

test "an order's cost is provisional while most of the batch is unfinished, but not for a foreman" {
  with_server(() => {
    book = add_design("Blanks", [:pressing], allowance: 0)
    rui = book.kept_by(hire("Rui", :foreman))
    for reply in [
      book.start("2026-01-05", 1000),
      book.spend("2026-01-05", :pressing, :materials, 1000),
      book.transfer("2026-01-20", :pressing, 1),
      book.breakage("2026-01-20", :pressing, 100),
      book.count("2026-01-31", :pressing, [(899, 100)]),
      book.transfer("2026-02-02", :pressing, 899),
    ] {
      _ = saved(reply)
    }

    expect not book.cost_is_provisional()
    for_foreman = rui.get("/blanks?tiles=500").body
    expect for_foreman.ends_with(`"provisional":false}`) and not for_foreman.contains("cost")

    expect close("2026-01").status() == 200
    expect book.quote(500) == (556, 500.00, 50_500.00) and book.cost_is_provisional()
    expect book.get("/blanks?tiles=500").json_at("provisional") == "false"
    expect rui.get("/blanks?tiles=500").body == for_foreman

    expect close("2026-02").status() == 200
    expect book.quote(500) == (556, 500.00, 555.56) and not book.cost_is_provisional()
    expect rui.get("/blanks?tiles=500").body == for_foreman

    expect owner().delete("/months/2026-02/close").status() == 204
    expect book.cost_is_provisional()
  })
}

test "an order's cost is provisional just when unfinished work is worth more than finished goods" {
  with_server(() => {
    (late, even, over) = (add_painted("Late"), add_painted("Even"), add_painted("Over"))
    (unfinished, unmade) = (add_painted("Unfinished"), add_painted("Never made"))
    for book in [copy late, copy even, copy over] { book.make("2026-01-05", :painting, 100) }
    for reply in [
      late.spend("2026-02-02", :painting, :wages, 1000),
      even.spend("2026-01-31", :painting, :wages, 100),
      even.spend("2026-02-02", :painting, :wages, 100),
      over.spend("2026-01-31", :painting, :wages, 100),
      over.spend("2026-02-02", :painting, :wages, 100.01),
      unfinished.spend("2026-01-31", :painting, :wages, 1),
    ] {
      _ = saved(reply)
    }

    expect close("2026-01").status() == 200 and not late.cost_is_provisional()
    expect close("2026-02").status() == 200
    expect late.quote(100) == (100, 0.00, 0.00) and late.cost_is_provisional()
    expect not even.cost_is_provisional() and over.cost_is_provisional()
    expect unfinished.quote(100) == (100, none, none) and unfinished.cost_is_provisional()
    expect not unmade.cost_is_provisional()
  })
}
