import keys
import server/scenarios
import ./workshop { add_design, close, saved, server_keys, with_server }

with scenarios, Keys, keys.KeyChecks = server_keys()

test "a finished tile's cost has its ordinary breakage in it, and unusual loss beside it" {
  with_server(() => {
    book = add_design()
    for each_book in [copy book, add_design("Another")] {
      each_book.record_january()
      each_book.record_february()
    }

    expect close("2027-01").status() == 200
    expect book.get("/real-cost").json_at("per_tile") == "null"
    expect close("2027-02").status() == 200

    // 243 tiles cost 910.22. January lost 30.00, and February 49.78.
    cost = book.get("/real-cost")
    expect cost.text_at("closed_through") == "2027-02" and cost.int_at("finished_tiles") == 243
    expect cost.json_at("per_tile") == "3.7458"
    expect cost.json_at("per_tile_with_unusual_loss") == "4.0741"
    expect cost.json_at("parts.5")
      == `{"source":{"spent_in":"painting","kind":"wages"},"amount":512.00,"per_tile":2.1070}`
  })
}

test "the real cost can be for some of the months" {
  with_server(() => {
    book = add_design("Blanks", [:pressing])
    for (month, wages) in [("2026-12", 10), ("2027-01", 20), ("2027-02", 60)] {
      _ = saved(book.start("{month}-01", 10))
      _ = saved(book.transfer("{month}-02", :pressing, 10))
      _ = saved(book.spend("{month}-02", :pressing, :wages, Euros(wages)))
      expect close(month).status() == 200
    }

    expect book.get("/real-cost").json_at("per_tile") == "3.0000"
    expect book.get("/real-cost?from=2027-01").json_at("per_tile") == "4.0000"
    expect book.get("/real-cost?to=2027-01").json_at("per_tile") == "1.5000"
    expect book.get("/real-cost?from=2027-01&to=2027-01").json_at("per_tile") == "2.0000"
    expect book.get("/real-cost?from=2027-02&to=2027-01").status() == 400
  })
}
