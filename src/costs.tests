import keys
import server/scenarios
import ./workshop { add_design, hire, saved, server_keys, with_server }

with scenarios, Keys, keys.KeyChecks = server_keys()

test "the bookkeeper enters and voids costs, and a foreman can't even see them" {
  with_server(() => {
    (book, ines, rui) = (add_design(), hire("Inês", :bookkeeper), hire("Rui", :foreman))
    id = saved(book.kept_by(ines).spend("2027-01-31", :painting, :wages, 1234.56))

    expect book.kept_by(rui).spend("2027-01-31", :painting, :wages, 1).status() == 403
    expect book.kept_by(rui).get("/costs").status() == 403
    expect rui.delete("/costs/{id}").status() == 403

    expect ines.delete("/costs/{id}").status() == 204
    expect book.get("/costs").json_at("items")
      == `[{"id":1,"design_id":1,"day":"2027-01-31","stage":"painting","kind":"wages","amount":1234.56,"recorded_by":2,"voided_by":2}]`
  })
}

test "a cost is some whole cents, for one of the design's stages, on a day that has come" {
  with_server(() => {
    book = add_design("Plain", [:pressing])
    expect book.spend("2027-01-31", :painting, :wages, 1).text_at("code") == "no_such_stage"
    expect book.spend("2027-03-02", :pressing, :wages, 1).text_at("code") == "future_day"
    for amount in ["0", "-1", "1.005", "100000000.01"] {
      body =
        `{"day":"2027-01-31","stage":"pressing","kind":"wages","amount":X}`.replace("X", amount)
      expect book.client.post("{book.path}/costs", body).text_at("field") == "amount"
    }
  })
}
