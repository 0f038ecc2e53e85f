import keys
import server/scenarios
import ./valuation { Balance }
import ./workshop { add_design, balance, bill, close, owner, saved, server_keys, with_server }

with scenarios, Keys, keys.KeyChecks = server_keys()

test "a share counts as a cost on the sheet, in the month and in the real cost, but isn't listed" {
  with_server(() => {
    plain = add_design("Plain", [:painting], allowance: 0)
    _ = saved(bill("2024-01-31", [:painting], :wages, 3500))
    ornate = add_design("Ornate", [:painting], allowance: 0)  // The bill covers it all the same.
    ornate.weigh(:painting, 3)
    plain.make("2024-01-08", :painting, 1000)
    _ = saved(ornate.start("2024-01-08", 400))
    _ = saved(ornate.transfer("2024-01-22", :painting, 100))
    _ = saved(ornate.count("2024-01-31", :painting, [(300, 50)]))

    expect balance(ornate.get("/months/2024-01"))
      == Balance { new_costs: 1500, finished_goods: 600, unfinished_work: 900 }
    expect balance(ornate.get("/months/2024-03")) == Balance { opening: 900, unfinished_work: 900 }
    expect balance(close("2024-01"))
      == Balance { new_costs: 3500, finished_goods: 2600, unfinished_work: 900 }
    expect plain.get("/real-cost").json_at("per_tile") == "2.0000"
    expect ornate.get("/real-cost").json_at("per_tile") == "6.0000"
    expect ornate.get("/real-cost").json_at("parts.1.amount") == "600.00"
    expect ornate.get("/costs").json_at("items") == "[]"
  })
}

test "a bill with no work is in no balance, and holds up its month once no count is missing" {
  with_server(() => {
    book = add_design("Blanks", [:pressing])
    early = saved(bill("2023-12-31", [:pressing], :wages, 5))
    stray = saved(bill("2024-01-31", [:painting], :wages, 7))
    _ = saved(book.start("2024-01-08", 10))
    expect close("2024-01").text_at("error") == "Close 2023-12 first."
    expect owner().get("/months/2023-12").json_at("unshared_bills") == "[{early}]"

    january = owner().get("/months/2024-01")
    expect january.json_at("unshared_bills") == "[{stray}]" and balance(january) == Balance {}
    expect owner().delete("/bills/{early}").status() == 204
    expect close("2024-01").text_at("code") == "needs_count"
    _ = saved(book.count("2024-01-31", :pressing, [(10, 50)]))
    refused = close("2024-01")
    expect refused.status() == 409 and refused.text_at("code") == "unshared_bill"

    expect owner().delete("/bills/{stray}").status() == 204
    expect close("2024-01").json_at("unshared_bills") == "[]"
  })
}
