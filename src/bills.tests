import keys
import server/scenarios
import ./workshop { add_design, bill, close, hire, owner, saved, server_keys, with_server }

with scenarios, Keys, keys.KeyChecks = server_keys()

const gas: Str = `{"day":"2027-01-31","stages":["second_firing","first_firing"],"designs":[1],"kind":"materials","amount":900.00,"note":"Gas"}`

test "the bookkeeper enters, lists and voids bills, and a foreman can't even see them" {
  with_server(() => {
    _ = add_design()
    (ines, rui) = (hire("Inês", :bookkeeper), hire("Rui", :foreman))
    once = ines.with_header("idempotency-key", "gas for January")
    expect saved(once.post("/bills", gas)) == 1 and saved(once.post("/bills", gas)) == 1
    _ = saved(bill("2027-02-28", [:painting], :wages, 3500))

    for refused in [
      rui.post("/bills", gas),
      rui.get("/bills"),
      rui.get("/bills/1"),
      rui.delete("/bills/1"),
    ] {
      expect refused.status() == 403
    }

    for _ in 0..2 { expect ines.delete("/bills/1").status() == 204 }
    expect ines.delete("/bills/3").status() == 404 and ines.get("/bills/3").status() == 404
    newest = ines.get("/bills?limit=1")
    expect newest.json_at("items")
      == `[{"id":2,"day":"2027-02-28","stages":["painting"],"kind":"wages","amount":3500.00,"recorded_by":1}]`
    expect ines.get("/bills?after={newest.text_at("next")}").json_at("items")
      == `[{"id":1,"day":"2027-01-31","stages":["second_firing","first_firing"],"designs":[1],"kind":"materials","amount":900.00,"note":"Gas","recorded_by":2,"voided_by":2}]`
  })
}

test "a bill is some whole cents, on a day that has come, for stages that its designs have" {
  with_server(() => {
    _ = add_design("Blanks", [:pressing])
    _ = add_design("Painted", [:painting])
    day = "2027-01-31"
    for (refused, at, why) in [
      (bill(day, [], :wages, 1), "field", "stages"),
      (bill(day, [:painting, :pressing, :painting], :wages, 1), "field", "stages"),
      (bill(day, [:painting], :wages, 1, designs: some([])), "field", "designs"),
      (bill(day, [:painting], :wages, 1, designs: some([2, 2])), "field", "designs"),
      (bill(day, [:painting], :wages, 0), "field", "amount"),
      (bill(day, [:painting], :wages, 100_000_000.01), "field", "amount"),
      (bill(day, [:painting], :wages, 1, designs: some([2, 3])), "code", "no_such_design"),
      (bill(day, [:painting], :wages, 1, designs: some([2, 1])), "code", "no_such_stage"),
      (bill("2027-03-02", [:painting], :wages, 1), "code", "future_day"),
    ] {
      expect refused.status() == 400 and refused.text_at(at) == why
    }

    expect owner().get("/bills").json_at("items") == "[]"
    _ = saved(bill(day, [:painting, :pressing], :wages, 100_000_000, designs: some([2, 1])))
  })
}

test "a bill is shown with its shares, unless it's voided" {
  with_server(() => {
    add_design("Terracotta", [:first_firing]).make("2027-01-04", :first_firing, 200)
    id = saved(owner().post("/bills", gas))
    expect owner().get("/bills/{id}").body
      == `{"id":1,"day":"2027-01-31","stages":["second_firing","first_firing"],"designs":[1],"kind":"materials","amount":900.00,"note":"Gas","recorded_by":1,"shares":[{"design_id":1,"stage":"first_firing","work":200.00,"weight":1.00,"amount":900.00}]}`

    expect owner().delete("/bills/{id}").status() == 204
    expect owner().get("/bills/{id}").json_at("shares") == "[]"
    expect close("2027-01").status() == 200
    expect owner().get("/bills/{id}").json_at("shares") == "[]"
  })
}

test "no bill is entered or voided in a closed month" {
  with_server(() => {
    add_design("Painted", [:painting]).make("2027-01-04", :painting, 10)
    id = saved(bill("2027-01-31", [:painting], :wages, 7))
    expect close("2027-01").status() == 200
    for refused in [
      bill("2027-01-31", [:painting], :wages, 7),
      bill("2026-06-01", [:painting], :wages, 7),
      owner().delete("/bills/{id}"),
    ] {
      expect refused.status() == 409 and refused.text_at("code") == "month_closed"
    }
  })
}
