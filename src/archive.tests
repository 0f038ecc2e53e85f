// Months that an older build closed, under rules that have since changed.
import keys
import server/scenarios
import ./money { Euros }
import ./valuation { Balance }
import ./workshop {
  add_painted, balance, bill, close, owner, refusal, saved, server_keys, with_server,
}

with scenarios, Keys, keys.KeyChecks = server_keys()

test "a month that once closed on an early count keeps its figures, until it's reopened" {
  with_server(() => {
    book = add_painted("Painted")
    _ = saved(book.start("2024-02-01", 1000))
    _ = saved(book.transfer("2024-02-05", :painting, 10))
    _ = saved(book.count("2024-02-05", :painting, [(990, 0)]))
    _ = saved(book.spend("2024-02-29", :painting, :wages, 901))

    // These are the rows that such a close left.
    closing = refusal("""
      with month as (insert into closed_month values ('2024-02-01', 1)),
        design as (insert into closed_design values ('2024-02-01', 1, 0, 901, 901, 0, 0)),
        stage as (insert into closed_stage values ('2024-02-01', 1, 'painting', 0, 0, 1000, 10, 0, 0, 990, 0, 0))
      insert into closed_line values
        ('2024-02-01', 1, 'painting', 'painting', 'materials', 10, 0, 0, 0, 0, 0, 0, 0),
        ('2024-02-01', 1, 'painting', 'painting', 'wages', 10, 0, 901, 901, 0, 0, 0, 0)
      """)
    expect closing is none

    kept = owner().get("/months/2024-02")
    expect balance(kept) == Balance { new_costs: 901, finished_goods: 901 }
    expect kept.json_at("is_closed") == "true" and kept.json_at("designs.0.needs_count") == "[]"
    expect owner().get("/months/2024-03").json_at("designs.0.needs_count") == "[]"

    expect owner().delete("/months/2024-02/close").status() == 204
    expect close("2024-02").text_at("code") == "needs_count"
    _ = saved(book.count("2024-02-29", :painting, [(990, 90)]))
    expect balance(close("2024-02"))
      == Balance { new_costs: 901, finished_goods: 10, unfinished_work: 891 }
  })
}

test "a month that once closed without some repainting keeps its shares, until it's reopened" {
  with_server(() => {
    ornate = add_painted("Ornate")
    _ = saved(ornate.start("2026-01-05", 100))
    _ = saved(ornate.repaint("2026-01-10", :painting, 100))
    _ = saved(ornate.breakage("2026-01-20", :painting, 100))
    add_painted("Plain").make("2026-01-05", :painting, 100)
    _ = saved(bill("2026-01-31", [:painting], :wages, 3000))

    // These are the rows that such a close left.
    closing = refusal("""
      with month as (insert into closed_month values ('2026-01-01', 1)),
        design as (insert into closed_design values
          ('2026-01-01', 1, 0, 1500, 0, 0, 1500),
          ('2026-01-01', 2, 0, 1500, 1500, 0, 0)),
        stage as (insert into closed_stage values
          ('2026-01-01', 1, 'painting', 0, 0, 100, 0, 0, 100, 0, 0, 100),
          ('2026-01-01', 2, 'painting', 0, 0, 100, 100, 0, 0, 0, 0, 0)),
        line as (insert into closed_line values
          ('2026-01-01', 1, 'painting', 'painting', 'materials', 100, 0, 0, 0, 0, 0, 0, 0),
          ('2026-01-01', 1, 'painting', 'painting', 'wages', 100, 0, 1500, 0, 0, 1500, 0, 0),
          ('2026-01-01', 2, 'painting', 'painting', 'materials', 100, 0, 0, 0, 0, 0, 0, 0),
          ('2026-01-01', 2, 'painting', 'painting', 'wages', 100, 0, 1500, 1500, 0, 0, 0, 0))
      insert into closed_share values
        ('2026-01-01', 1, 1, 'painting', 100, 1, 1500),
        ('2026-01-01', 1, 2, 'painting', 100, 1, 1500)
      """)
    expect closing is none

    expect_january(ornate: 1500, plain: 1500)
    expect owner().delete("/months/2026-01/close").status() == 204
    expect_january(ornate: 2000, plain: 1000)
  })
}

fn expect_january(ornate: Euros, plain: Euros) {
  payroll = owner().get("/bills/1")
  expect payroll.json_at("shares.0.amount") == "{ornate}"
  expect payroll.json_at("shares.1.amount") == "{plain}"
  expect balance(owner().get("/months/2026-01"))
    == Balance { new_costs: 3000, finished_goods: plain, unusual_loss: ornate }
}
