// Tests of the whole server: its roles, its clock, and what it does when things go wrong.
import server/access_test { Customer }
import server/request_search { Seed }
import server/scenarios { day, kill, start, wait }
import server/test_db
import ./money { Euros }
import ./stages { Stage }
import ./valuation { Balance }
import ./workshop {
  add_design, add_painted, balance, bill, close, hire, owner, saved, server_keys, with_server,
}

with scenarios, Keys, keys.KeyChecks = server_keys()

fn with_january_closed(scene: fn()) {
  with_server(() => {
    expect close("2027-01").status() == 200
    scene()
  })
}

// Everyone works in one workshop, so a customer here is just a design and some people.
fn set_up(name: Str) -> Customer {
  (bookkeeper, foreman) = (hire("{name} the bookkeeper", :bookkeeper), hire(name, :foreman))
  book = add_design(name)
  _ = book.start("2027-02-01", 40)
  for at, stage in Stage.all {
    _ = book.transfer("2027-02-02", stage, 31 - at * 10)
    _ = book.breakage("2027-02-03", stage, 1)
    if at >= 2 { _ = book.repaint("2027-02-03", stage, 2) }
    _ = book.count("2027-02-28", stage, [(if at == 0 { 8 } else { 9 }, 50)])
  }

  _ = book.spend("2027-02-03", :painting, :wages, 98765.43)
  payroll = bill("2027-02-03", [:painting, :second_firing], :wages, 87654.32)
  _ = owner().put("{book.path}/stages/painting", `{"allowance_percent":30,"weight":2}`)
  _ = close("2027-02")
  _ = owner().get("/bills/{saved(payroll)}")
  for report in ["/months/2027-02", "/real-cost?from=2027-01&to=2027-02", "/blanks?tiles=3"] {
    _ = book.get(report)
  }

  _ = owner().get("/months/2027-02")
  _ = owner().delete("/months/2027-02/close")

  Customer {
    people: [owner(), copy bookkeeper, copy foreman],
    never_sees: [
      ([copy foreman], "select amount::text from cost union select amount::text from bill"),
    ],
    never_changes: [
      ([copy foreman], "select * from cost"),
      ([copy foreman], "select * from bill"),
      ([copy foreman], "select * from closed_month"),
      ([copy foreman, copy bookkeeper], "select account::text from account"),
      ([copy foreman, copy bookkeeper], "select * from design_stage"),
    ],
    refused: [
      (copy foreman, "/months/*"),
      (copy foreman, "/costs/*"),
      (copy foreman, "/bills/*"),
      (copy foreman, "/designs/:id/costs"),
      (copy foreman, "/designs/:id/months/*"),
      (copy foreman, "/designs/:id/real-cost"),
      (bookkeeper, "/accounts/*"),
    ],
  }
}

test "each route keeps to its roles" {
  set_time_limit(5m)
  access_test.run(with_january_closed, set_up, [:shared("/*")], read_rows: test_db.rows)
}

test "no sequence of requests gets a 500" (seed: Seed) {
  set_time_limit(5m)
  request_search.run(with_server, seed, set_up)
}

test "a close is saved whole or not at all, whatever fails" {
  set_time_limit(5m)
  with_server(() => {
    book = add_design("Blanks", [:pressing])
    _ = saved(book.start("2027-01-04", 10))
    _ = saved(book.count("2027-01-31", :pressing, [(10, 50)]))
    _ = saved(book.spend("2027-01-04", :pressing, :wages, 7))
    before = book.get("/months/2027-01").json_at("stages")
    expect owner().get("/months/2027-01").json_at("designs.0.needs_count") == "[]"

    reply = simulate(() => close("2027-01"))
    after = book.get("/months/2027-01")
    expect after.json_at("stages") == before
    if reply.end is :status(200) { expect after.json_at("is_closed") == "true" }
    expect balance(book.get("/months/2027-02")) == Balance { opening: 7, unfinished_work: 7 }
  })
}

test "a month ends at midnight in Lisbon, which in summer is before UTC's" {
  with_server(() => {
    kill()
    wait(day * 30 + 13h + 50m)  // until 22:50 UTC on 31 March
    start([])
    expect close("2027-03").text_at("code") == "month_not_over"
    wait(15m)
    expect close("2027-03").status() == 200
  })
}

test "an unknown name is ignored in a query, and refused in a body" {
  with_server(() => {
    book = add_painted("Painted")
    for (month, wages) in [("2026-01", 100), ("2026-02", 300)] {
      book.make("{month}-05", :painting, 100)
      _ = saved(book.spend("{month}-05", :painting, :wages, Euros(wages)))
      expect close(month).status() == 200
    }

    expect book.get("/real-cost?from=2026-02").json_at("per_tile") == "3.0000"
    expect book.get("/real-cost?form=2026-02").json_at("per_tile") == "2.0000"
    misspelled = `{"day":"2026-03-02","tiles":100,"noet":"For the chapel"}`
    expect owner().post("{book.path}/starts", misspelled).status() == 400
    _ = saved(owner().post("{book.path}/starts", misspelled.replace("noet", "note")))
  })
}
