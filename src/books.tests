import keys
import server/scenarios
import ./stages { Stage }
import ./valuation { Balance, Kind }
import ./workshop { add_design, balance, bill, close, owner, saved, server_keys, with_server }

with scenarios, Keys, keys.KeyChecks = server_keys()

test "a share counts as a cost on the sheet, in the month and in the real cost, but isn't listed" {
  with_server(() => {
    plain = add_design("Plain", [:painting], allowance: 0)
    _ = saved(bill("2024-01-31", [:painting], :wages, 3500))
    ornate = add_design("Ornate", [:painting], allowance: 0)  // The bill covers it all the same.
    ornate.weigh(:painting, 3)
    plain.make("2024-01-08", :painting, 1000)
    _ = saved(ornate.start("2024-01-08", 400))
    _ = saved(ornate.transfer("2024-01-22", :painting, 100))
    _ = saved(ornate.count("2024-01-31", :painting, [(300, 50)]))

    expect balance(ornate.get("/months/2024-01"))
      == Balance { new_costs: 1500, finished_goods: 600, unfinished_work: 900 }
    expect balance(ornate.get("/months/2024-03")) == Balance { opening: 900, unfinished_work: 900 }
    expect balance(close("2024-01"))
      == Balance { new_costs: 3500, finished_goods: 2600, unfinished_work: 900 }
    expect plain.get("/real-cost").json_at("per_tile") == "2.0000"
    expect ornate.get("/real-cost").json_at("per_tile") == "6.0000"
    expect ornate.get("/real-cost").json_at("parts.1.amount") == "600.00"
    expect ornate.get("/costs").json_at("items") == "[]"
  })
}

test "a bill with no work is in no balance, and holds up its month once no count is missing" {
  with_server(() => {
    book = add_design("Blanks", [:pressing])
    early = saved(bill("2023-12-31", [:pressing], :wages, 5))
    stray = saved(bill("2024-01-31", [:painting], :wages, 7))
    _ = saved(book.start("2024-01-08", 10))
    expect close("2024-01").text_at("error") == "Close 2023-12 first."
    expect owner().get("/months/2023-12").json_at("unshared_bills") == "[{early}]"

    january = owner().get("/months/2024-01")
    expect january.json_at("unshared_bills") == "[{stray}]" and balance(january) == Balance {}
    expect owner().delete("/bills/{early}").status() == 204
    expect close("2024-01").text_at("code") == "needs_count"
    _ = saved(book.count("2024-01-31", :pressing, [(10, 50)]))
    refused = close("2024-01")
    expect refused.status() == 409 and refused.text_at("code") == "unshared_bill"

    expect owner().delete("/bills/{stray}").status() == 204
    expect close("2024-01").json_at("unshared_bills") == "[]"
  })
}

test "a bill calls for a count of the idle piles that it covers, except for pressing's materials" {
  (stage, kind) = (each(Stage.pressing, Stage.first_firing), each(Kind.all))
  with_server(() => {
    (idle, other) = (add_design("Idle", [stage]), add_design("Not covered", [stage]))
    for book in [copy idle, copy other] {
      _ = saved(book.start("2024-01-08", 300))
      _ = saved(book.count("2024-01-31", stage, [(300, 50)]))
    }

    expect close("2024-01").status() == 200
    add_design("Busy", [stage]).make("2024-02-05", stage, 300)
    voided = saved(bill("2024-02-10", [stage], :wages, 1))
    expect owner().delete("/bills/{voided}").status() == 204
    expect owner().get("/months/2024-02").json_at("designs.0.needs_count") == "[]"

    _ = saved(bill("2024-02-10", [stage], kind, 1200, designs: some([3, 1])))
    expect other.get("/months/2024-02").json_at("stages.0.needs_count") == "false"
    if stage is :pressing and kind is :materials {
      expect close("2024-02").status() == 200
      return
    }

    // Neither an earlier count nor one that disagrees will do.
    for (day, tiles) in [("2024-02-28", 300), ("2024-02-29", 299), ("2024-02-29", 300)] {
      expect idle.get("/months/2024-02").json_at("stages.0.needs_count") == "true"
      expect close("2024-02").text_at("error")
        == "Design 1 needs a count of its piles in {stage}, dated 2024-02-29, that agrees with its entries."
      _ = saved(idle.count(day, stage, [(tiles, 100)]))
    }

    expect close("2024-02").json_at("designs.0.balance.new_costs") == "400.00"
  })
}
