import keys
import server/scenarios
import ./allocation { Share }
import ./shares { Euros }
import ./stages { Stage }
import ./valuation { Balance }
import ./workshop {
  Book, add_design, add_painted, balance, bill, bill_shares, close, owner, painting, saved,
  server_keys, with_server,
}

with scenarios, Keys, keys.KeyChecks = server_keys()

fn amounts(id: Int) -> List<Euros> { bill_shares(id).map(share => share.amount) }

// Closes January with bill 1, and returns the two designs.
fn paint_in_january() -> (Book, Book) {
  plain = add_painted("Plain")
  _ = saved(bill("2024-01-31", [:painting], :wages, 3500))
  ornate = add_painted("Ornate")  // The bill covers it all the same.
  ornate.weigh(:painting, 3)
  plain.make("2024-01-08", :painting, 1000)
  _ = saved(ornate.start("2024-01-08", 400))
  _ = saved(ornate.transfer("2024-01-22", :painting, 100))
  _ = saved(ornate.count("2024-01-31", :painting, [(300, 50)]))

  expect bill_shares(1) == [painting(1, 1000, 1, 2000), painting(2, 250, 3, 1500)]
  expect balance(ornate.get("/months/2024-01"))
    == Balance { new_costs: 1500, finished_goods: 600, unfinished_work: 900 }
  expect balance(ornate.get("/months/2024-03")) == Balance { opening: 900, unfinished_work: 900 }
  expect balance(close("2024-01"))
    == Balance { new_costs: 3500, finished_goods: 2600, unfinished_work: 900 }
  (plain, ornate)
}

test "a share counts as a cost on the sheet, in the month and in the real cost, but isn't listed" {
  with_server(() => {
    (plain, ornate) = paint_in_january()
    expect plain.get("/real-cost").json_at("per_tile") == "2.0000"
    expect ornate.get("/real-cost").json_at("per_tile") == "6.0000"
    expect ornate.get("/real-cost").json_at("parts.1.amount") == "600.00"
    expect ornate.get("/costs").json_at("items") == "[]"
  })
}

test "shares follow the counts and the weights while a month is open, and stay once it's closed" {
  with_server(() => {
    (plain, ornate) = paint_in_january()
    plain.make("2024-02-05", :painting, 300)
    expect owner().get("/months/2024-02").json_at("designs.1.needs_count") == "[]"
    february = saved(bill("2024-02-29", [:painting], :wages, 1200))
    expect bill_shares(february) == [painting(1, 300, 1, 1200)]
    expect owner().get("/months/2024-02").json_at("designs.1.needs_count") == `["painting"]`
    expect close("2024-02").text_at("error").contains("2024-02-29")

    _ = saved(ornate.count("2024-02-29", :painting, [(300, 100)]))
    counted = [painting(1, 300, 1, 480), painting(2, 150, 3, 720)]
    expect bill_shares(february) == counted
    expect balance(close("2024-02"))
      == Balance { opening: 900, new_costs: 1200, finished_goods: 480, unfinished_work: 1620 }

    ornate.weigh(:painting, 1)
    expect bill_shares(february) == counted
    expect owner().delete("/months/2024-02/close").status() == 204
    expect bill_shares(february) == [painting(1, 300, 1, 800), painting(2, 150, 1, 400)]
    expect balance(close("2024-02"))
      == Balance { opening: 900, new_costs: 1200, finished_goods: 800, unfinished_work: 1300 }
    expect bill_shares(1) == [painting(1, 1000, 1, 2000), painting(2, 250, 3, 1500)]

    // A count that goes backward is no work.
    _ = saved(ornate.count("2024-03-31", :painting, [(300, 80)]))
    march = saved(bill("2024-03-31", [:painting], :wages, 500))
    idle = Balance { opening: 1300, unfinished_work: 1300 }
    expect bill_shares(march).is_empty() and balance(owner().get("/months/2024-03")) == idle
    expect owner().get("/months/2024-03").json_at("unshared_bills") == "[{march}]"
    expect close("2024-03").text_at("code") == "unshared_bill"
    expect owner().delete("/bills/{march}").status() == 204
    expect balance(close("2024-03")) == idle
  })
}

test "one bill covers both firings, and broken tiles bear only the first one's share" {
  with_server(() => {
    glazed = add_design("Glazed", [:first_firing, :second_firing], allowance: 0)
    glazed.weigh(:second_firing, 2)
    _ = saved(glazed.start("2024-01-08", 1000))
    _ = saved(glazed.breakage("2024-01-09", :first_firing, 100))
    for stage in [Stage.first_firing, :second_firing] {
      _ = saved(glazed.transfer("2024-01-10", stage, 900))
    }

    add_design("Terracotta", [:first_firing], allowance: 0).make("2024-01-08", :first_firing, 200)
    gas = saved(bill("2024-01-31", [:second_firing, :first_firing], :materials, 900))
    expected = [
      Share { design_id: 1, stage: :first_firing, work: 1000, weight: 1, amount: 300 },
      Share { design_id: 1, stage: :second_firing, work: 900, weight: 2, amount: 540 },
      Share { design_id: 2, stage: :first_firing, work: 200, weight: 1, amount: 60 },
    ]

    expect bill_shares(gas) == expected
    expect balance(glazed.get("/months/2024-01"))
      == Balance { new_costs: 840, finished_goods: 810, unusual_loss: 30 }
    expect close("2024-01").status() == 200 and bill_shares(gas) == expected
  })
}

test "pressing's materials are shared by the tiles started, among the designs that a bill names" {
  with_server(() => {
    books = List.filled_by(3, at => add_design("Design {at}", [:pressing], allowance: 0))
    for at, book in books {
      _ = saved(book.start("2024-01-08", 100))
      _ = saved(book.count("2024-01-31", :pressing, [(100, at * 50)]))
    }

    expect amounts(saved(bill("2024-01-31", [:pressing], :materials, 100))) == [33.34, 33.33, 33.33]
    named = saved(bill("2024-01-31", [:pressing], :materials, 10, designs: some([3, 2])))
    expect bill_shares(named).map(share => (share.design_id, share.amount)) == [(2, 5), (3, 5)]
    _ = saved(books[0].spend("2024-01-31", :pressing, :materials, 7))
    expect books.map(book => balance(book.get("/months/2024-01")).new_costs)
      == [40.34, 38.33, 38.33]

    _ = saved(books[2].start("2024-02-05", 50))
    _ = saved(books[2].count("2024-02-29", :pressing, [(150, 50)]))
    expect bill_shares(saved(bill("2024-02-29", [:pressing], :materials, 20)))
      == [Share { design_id: 3, stage: :pressing, work: 50, weight: 1, amount: 20 }]
    expect close("2024-01").status() == 200 and close("2024-02").status() == 200
  })
}

test "repainting the kiln's tiles is painting's work, and its share stays with them" {
  with_server(() => {
    fired = add_design("Painted and fired", [:painting, :second_firing], allowance: 0)
    fired.make("2023-12-04", :painting, 100)
    _ = saved(fired.count("2023-12-31", :second_firing, [(100, 0)]))
    expect close("2023-12").status() == 200

    _ = saved(fired.repaint("2024-01-08", :second_firing, 40, percent: 50))
    add_painted("Painted").make("2024-01-08", :painting, 80)
    payroll = saved(bill("2024-01-31", [:painting], :wages, 200))
    expect bill_shares(payroll) == [painting(1, 20, 1, 40), painting(2, 80, 1, 160)]
    expect fired.get("/months/2024-01").json_at("stages.1.costs.1.shares.unfinished") == "40.00"
    expect balance(close("2024-01"))
      == Balance { new_costs: 200, finished_goods: 160, unfinished_work: 40 }
  })
}

test "a bill with no work is in no balance, and holds up its month once no count is missing" {
  with_server(() => {
    book = add_design("Blanks", [:pressing])
    early = saved(bill("2023-12-31", [:pressing], :wages, 5))
    stray = saved(bill("2024-01-31", [:painting], :wages, 7))
    _ = saved(book.start("2024-01-08", 10))
    expect close("2024-01").text_at("error") == "Close 2023-12 first."
    expect owner().get("/months/2023-12").json_at("unshared_bills") == "[{early}]"

    january = owner().get("/months/2024-01")
    expect january.json_at("unshared_bills") == "[{stray}]" and balance(january) == Balance {}
    expect owner().delete("/bills/{early}").status() == 204
    expect close("2024-01").text_at("code") == "needs_count"
    _ = saved(book.count("2024-01-31", :pressing, [(10, 50)]))
    refused = close("2024-01")
    expect refused.status() == 409 and refused.text_at("code") == "unshared_bill"

    expect owner().delete("/bills/{stray}").status() == 204
    expect close("2024-01").json_at("unshared_bills") == "[]"
  })
}

// ## Repainting tiles that then break

fn Book.repaint_and_break(self, day: Str, tiles: Int) {
  _ = saved(@repaint(day, :painting, tiles))
  _ = saved(@breakage(day, :painting, tiles))
}

test "repainting bears its share of a bill, even if all of its tiles break" {
  with_server(() => {
    ornate = add_painted("Ornate")
    _ = saved(ornate.start("2026-01-05", 100))
    ornate.repaint_and_break("2026-01-20", 100)
    add_painted("Plain").make("2026-01-05", :painting, 100)
    january = saved(bill("2026-01-31", [:painting], :wages, 3000))
    expect bill_shares(january) == [painting(1, 200, 1, 2000), painting(2, 100, 1, 1000)]
    expect balance(close("2026-01"))
      == Balance { new_costs: 3000, finished_goods: 1000, unusual_loss: 2000 }

    third = add_painted("Third")
    _ = saved(third.start("2026-02-02", 100))
    _ = saved(third.count("2026-02-28", :painting, [(100, 100)]))
    expect close("2026-02").status() == 200
    third.repaint_and_break("2026-03-02", 100)
    expect bill_shares(saved(bill("2026-03-31", [:painting], :wages, 500)))
      == [painting(3, 100, 1, 500)]
    expect balance(close("2026-03")) == Balance { new_costs: 500, unusual_loss: 500 }
  })
}

test "the kiln's tiles don't pay for repainting others that broke" {
  with_server(() => {
    book = add_design("Painted and fired", [:painting, :second_firing], allowance: 0)
    book.make("2026-01-05", :painting, 100)
    _ = saved(book.count("2026-01-31", :second_firing, [(100, 0)]))
    expect close("2026-01").status() == 200

    _ = saved(book.start("2026-02-02", 100))
    book.repaint_and_break("2026-02-03", 100)
    _ = saved(book.repaint("2026-02-04", :second_firing, 100))
    _ = saved(book.transfer("2026-02-05", :second_firing, 100))
    _ = saved(book.spend("2026-02-28", :painting, :wages, 3000))
    expect balance(close("2026-02"))
      == Balance { new_costs: 3000, finished_goods: 1000, unusual_loss: 2000 }
  })
}

test "a pile that's only waiting pays for repainting just as far as the breakage is ordinary" {
  with_server(() => {
    book = add_painted("Painted")
    _ = saved(book.start("2026-01-05", 200))
    book.repaint_and_break("2026-01-20", 100)
    _ = saved(book.count("2026-01-31", :painting, [(100, 0)]))
    _ = saved(book.spend("2026-01-31", :painting, :wages, 2000))
    expect balance(book.get("/months/2026-01")) == Balance { new_costs: 2000, unusual_loss: 2000 }

    book.allow(:painting, 5)
    expect balance(close("2026-01"))
      == Balance { new_costs: 2000, unfinished_work: 100, unusual_loss: 1900 }
  })
}
