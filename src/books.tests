import keys
import server/scenarios
import ./allocation { Share }
import ./money { Euros }
import ./stages { Stage }
import ./valuation { Balance }
import ./workshop {
  Book, add_design, add_painted, balance, bill, bill_shares, close, owner, painting, saved,
  server_keys, with_server,
}

with scenarios, Keys, keys.KeyChecks = server_keys()

fn amounts(id: Int) -> List<Euros> { bill_shares(id).map(share => share.amount) }

// Closes January with bill 1, and returns the two designs.
fn paint_in_january() -> (Book, Book) {
  plain = add_painted("Plain")
  _ = saved(bill("2024-01-31", [:painting], :wages, 3500))
  ornate = add_painted("Ornate")  // The bill covers it all the same.
  ornate.weigh(:painting, 3)
  plain.make("2024-01-08", :painting, 1000)
  _ = saved(ornate.start("2024-01-08", 400))
  _ = saved(ornate.transfer("2024-01-22", :painting, 100))
  _ = saved(ornate.count("2024-01-31", :painting, [(300, 50)]))

  expect bill_shares(1) == [painting(1, 1000, 1, 2000), painting(2, 250, 3, 1500)]
  expect balance(ornate.get("/months/2024-01"))
    == Balance { new_costs: 1500, finished_goods: 600, unfinished_work: 900 }
  expect balance(ornate.get("/months/2024-03")) == Balance { opening: 900, unfinished_work: 900 }
  expect balance(close("2024-01"))
    == Balance { new_costs: 3500, finished_goods: 2600, unfinished_work: 900 }
  (plain, ornate)
}

test "a share counts as a cost on the sheet, in the month and in the real cost, but isn't listed" {
  with_server(() => {
    (plain, ornate) = paint_in_january()
    expect plain.get("/real-cost").json_at("per_tile") == "2.0000"
    expect ornate.get("/real-cost").json_at("per_tile") == "6.0000"
    expect ornate.get("/real-cost").json_at("parts.1.amount") == "600.00"
    expect ornate.get("/costs").json_at("items") == "[]"
  })
}

test "shares follow the counts and the weights while a month is open, and stay once it's closed" {
  with_server(() => {
    (plain, ornate) = paint_in_january()
    plain.make("2024-02-05", :painting, 300)
    expect owner().get("/months/2024-02").json_at("designs.1.needs_count") == "[]"
    february = saved(bill("2024-02-29", [:painting], :wages, 1200))
    expect bill_shares(february) == [painting(1, 300, 1, 1200)]
    expect owner().get("/months/2024-02").json_at("designs.1.needs_count") == `["painting"]`
    expect close("2024-02").text_at("error").contains("2024-02-29")

    _ = saved(ornate.count("2024-02-29", :painting, [(300, 100)]))
    counted = [painting(1, 300, 1, 480), painting(2, 150, 3, 720)]
    expect bill_shares(february) == counted
    expect balance(close("2024-02"))
      == Balance { opening: 900, new_costs: 1200, finished_goods: 480, unfinished_work: 1620 }

    ornate.weigh(:painting, 1)
    expect bill_shares(february) == counted
    expect owner().delete("/months/2024-02/close").status() == 204
    expect bill_shares(february) == [painting(1, 300, 1, 800), painting(2, 150, 1, 400)]
    expect balance(close("2024-02"))
      == Balance { opening: 900, new_costs: 1200, finished_goods: 800, unfinished_work: 1300 }
    expect bill_shares(1) == [painting(1, 1000, 1, 2000), painting(2, 250, 3, 1500)]

    // A count that goes backward is no work.
    _ = saved(ornate.count("2024-03-31", :painting, [(300, 80)]))
    march = saved(bill("2024-03-31", [:painting], :wages, 500))
    idle = Balance { opening: 1300, unfinished_work: 1300 }
    expect bill_shares(march).is_empty() and balance(owner().get("/months/2024-03")) == idle
    expect owner().get("/months/2024-03").json_at("unshared_bills") == "[{march}]"
    expect close("2024-03").text_at("code") == "unshared_bill"
    expect owner().delete("/bills/{march}").status() == 204
    expect balance(close("2024-03")) == idle
  })
}

test "one bill covers both firings, and broken tiles bear only the first one's share" {
  with_server(() => {
    glazed = add_design("Glazed", [:first_firing, :second_firing], allowance: 0)
    glazed.weigh(:second_firing, 2)
    _ = saved(glazed.start("2024-01-08", 1000))
    _ = saved(glazed.breakage("2024-01-09", :first_firing, 100))
    for stage in [Stage.first_firing, :second_firing] {
      _ = saved(glazed.transfer("2024-01-10", stage, 900))
    }

    add_design("Terracotta", [:first_firing], allowance: 0).make("2024-01-08", :first_firing, 200)
    gas = saved(bill("2024-01-31", [:second_firing, :first_firing], :materials, 900))
    expected = [
      Share { design_id: 1, stage: :first_firing, work: 1000, weight: 1, amount: 300 },
      Share { design_id: 1, stage: :second_firing, work: 900, weight: 2, amount: 540 },
      Share { design_id: 2, stage: :first_firing, work: 200, weight: 1, amount: 60 },
    ]

    expect bill_shares(gas) == expected
    expect balance(glazed.get("/months/2024-01"))
      == Balance { new_costs: 840, finished_goods: 810, unusual_loss: 30 }
    expect close("2024-01").status() == 200 and bill_shares(gas) == expected
  })
}

test "pressing's materials are shared by the tiles started, among the designs that a bill names" {
  with_server(() => {
    books = List.filled_by(3, at => add_design("Design {at}", [:pressing], allowance: 0))
    for at, book in books {
      _ = saved(book.start("2024-01-08", 100))
      _ = saved(book.count("2024-01-31", :pressing, [(100, at * 50)]))
    }

    expect amounts(saved(bill("2024-01-31", [:pressing], :materials, 100))) == [33.34, 33.33, 33.33]
    named = saved(bill("2024-01-31", [:pressing], :materials, 10, designs: some([3, 2])))
    expect bill_shares(named).map(share => (share.design_id, share.amount)) == [(2, 5), (3, 5)]
    _ = saved(books[0].spend("2024-01-31", :pressing, :materials, 7))
    expect books.map(book => balance(book.get("/months/2024-01")).new_costs)
      == [40.34, 38.33, 38.33]

    _ = saved(books[2].start("2024-02-05", 50))
    _ = saved(books[2].count("2024-02-29", :pressing, [(150, 50)]))
    expect bill_shares(saved(bill("2024-02-29", [:pressing], :materials, 20)))
      == [Share { design_id: 3, stage: :pressing, work: 50, weight: 1, amount: 20 }]
    expect close("2024-01").status() == 200 and close("2024-02").status() == 200
  })
}

test "a share that rounds to 0.00 is listed, before the close and after it" {
  with_server(() => {
    slow = add_painted("Slow")
    _ = saved(slow.start("2026-01-05", 100))
    _ = saved(slow.count("2026-01-31", :painting, [(100, 50)]))
    expect close("2026-01").status() == 200

    _ = saved(slow.count("2026-02-28", :painting, [(100, 51)]))
    add_painted("Busy").make("2026-02-02", :painting, 1000)
    payroll = saved(bill("2026-02-28", [:painting], :wages, 0.01))
    expected = [painting(1, 1, 1, 0), painting(2, 1000, 1, 0.01)]
    expect bill_shares(payroll) == expected
    expect close("2026-02").status() == 200 and bill_shares(payroll) == expected
  })
}

test "a bill with no work is in no balance, and holds up its month once no count is missing" {
  with_server(() => {
    book = add_design("Blanks", [:pressing])
    early = saved(bill("2023-12-31", [:pressing], :wages, 5))
    stray = saved(bill("2024-01-31", [:painting], :wages, 7))
    _ = saved(book.start("2024-01-08", 10))
    expect close("2024-01").text_at("error") == "Close 2023-12 first."
    expect owner().get("/months/2023-12").json_at("unshared_bills") == "[{early}]"

    january = owner().get("/months/2024-01")
    expect january.json_at("unshared_bills") == "[{stray}]" and balance(january) == Balance {}
    expect owner().delete("/bills/{early}").status() == 204
    expect close("2024-01").text_at("code") == "needs_count"
    _ = saved(book.count("2024-01-31", :pressing, [(10, 50)]))
    refused = close("2024-01")
    expect refused.status() == 409 and refused.text_at("code") == "unshared_bill"

    expect owner().delete("/bills/{stray}").status() == 204
    expect close("2024-01").json_at("unshared_bills") == "[]"
  })
}
