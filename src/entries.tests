import keys
import tasks
import server/scenarios
import ./workshop { add_design, hire, owner, saved, server_keys, with_server }

with scenarios, Keys, keys.KeyChecks = server_keys()

test "tiles go to the design's next stage, and from the last to finished goods" {
  with_server(() => {
    book = add_design("Plain", [:pressing, :second_firing]).kept_by(hire("Rui", :foreman))
    expect book.start("2027-01-04", 100).text_at("stage") == "pressing"
    expect book.transfer("2027-01-05", :pressing, 90).text_at("to_stage") == "second_firing"
    expect book.transfer("2027-01-06", :second_firing, 90).body
      == `{"id":3,"design_id":1,"kind":"transfer","day":"2027-01-06","stage":"second_firing","tiles":90,"recorded_by":2}`
    expect book.transfer("2027-01-06", :painting, 1).text_at("code") == "no_such_stage"
    expect book.get("/entries").int_at("items.size") == 3
  })
}

test "a stage can't pass on or break tiles that it didn't have that day" {
  with_server(() => {
    book = add_design()
    _ = saved(add_design("Another").start("2027-01-01", 500))
    _ = saved(book.start("2027-01-10", 100))
    expect book.transfer("2027-01-09", :pressing, 1).status() == 409
    expect book.breakage("2027-01-10", :first_firing, 1).status() == 409
    _ = saved(book.transfer("2027-01-20", :pressing, 95))

    // There were 100 on the 15th, but all except 5 are spoken for.
    expect book.breakage("2027-01-15", :pressing, 6).text_at("error")
      == "That would leave pressing short by 1 on 2027-01-20."
    _ = saved(book.breakage("2027-01-15", :pressing, 5))
    expect book.get("/entries").int_at("items.size") == 3
  })
}

test "an entry can be voided, unless a later one has used its tiles" {
  with_server(() => {
    book = add_design()
    start = saved(book.start("2027-01-10", 100))
    transfer = saved(book.transfer("2027-01-11", :pressing, 100))
    expect owner().delete("/entries/{start}").text_at("code") == "too_few_tiles"
    expect owner().delete("/entries/{transfer}").status() == 204
    expect book.get("/entries").int_at("items.0.voided_by") == 1
    expect book.breakage("2027-01-12", :first_firing, 1).status() == 409
    expect owner().delete("/entries/{start}").status() == 204
    expect owner().delete("/entries/99").status() == 404
  })
}

test "an entry needs some tiles, a percentage, and a day that has come" {
  with_server(() => {
    book = add_design()
    _ = saved(book.start("2027-03-01", 10))
    expect book.start("2027-03-02", 10).text_at("code") == "future_day"
    expect book.start("0000-01-01", 10).status() == 400
    expect book.start("2027-03-01", 0).status() == 400
    expect book.breakage("2027-03-01", :pressing, 1, percent: 101).status() == 400
  })
}

test "when foremen take the same tiles at once, only as many leave as there were" {
  with_server(() => {
    book = add_design()
    _ = saved(book.start("2027-01-10", 100))
    statuses = tasks.map_index(4, _ => book.transfer("2027-01-11", :pressing, 40).status())
    expect statuses.sorted() == [201, 201, 409, 409]
  })
}

test "a retry doesn't record twice, even if a reply is lost" {
  with_server(() => {
    book = add_design().kept_by(owner().with_header("idempotency-key", "k"))
    _ = simulate(only: [:lost_reply], () => book.start("2027-01-10", 100))
    _ = saved(book.start("2027-01-10", 100))
    expect book.get("/entries").int_at("items.size") == 1
  })
}

test "only painted tiles that the stage had that day can be repainted" {
  with_server(() => {
    book = add_design("Bisque bought in", [:painting, :second_firing])
    _ = saved(book.start("2027-01-10", 100))
    transfer = saved(book.transfer("2027-01-11", :painting, 60))
    expect book.repaint("2027-01-10", :second_firing, 1).text_at("code") == "too_few_tiles"
    expect book.repaint("2027-01-12", :painting, 41).text_at("code") == "too_few_tiles"

    // They may leave on the same day, and may be repainted twice.
    for _ in 0..2 { _ = saved(book.repaint("2027-01-11", :painting, 100)) }
    _ = saved(book.repaint("2027-01-12", :second_firing, 60))
    expect owner().delete("/entries/{transfer}").text_at("code") == "too_few_tiles"

    expect add_design().repaint("2027-01-12", :first_firing, 1).text_at("code") == "not_painted"
    plain = add_design("Plain", [:second_firing])
    expect plain.repaint("2027-01-12", :second_firing, 1).text_at("code") == "no_such_stage"
  })
}

test "a count keeps its piles, and neither it nor a repainting moves tiles" {
  with_server(() => {
    book = add_design("Bisque bought in", [:painting, :second_firing])
    _ = saved(book.start("2027-01-10", 100))
    _ = saved(book.transfer("2027-01-11", :painting, 60))
    _ = saved(book.breakage("2027-01-12", :second_firing, 4))
    _ = saved(book.repaint("2027-01-12", :second_firing, 10))

    counted = book.count("2027-01-31", :painting, [(30, 50), (8, 0)])
    expect counted.int_at("tiles") == 38
    expect counted.json_at("piles")
      == `[{"tiles":30,"percent_done":50},{"tiles":8,"percent_done":0}]`

    shown = book.get("/stock")
    expect shown.int_at("stages.0.on_hand") == 40
    expect shown.json_at("stages.1")
      == `{"stage":"second_firing","received":60,"passed_on":0,"broken":4,"on_hand":56}`
  })
}
