import json
import keys
import server/scenarios
import ./workshop { Book, add_design, owner, saved, server_keys, with_server }

fn observed(survive: Size, out_of: Size) -> Yield { Yield { basis: :observed, survive, out_of } }

test "every stage rounds up, but only when it has to" {
  expect needs_for(900, [observed(9, 10)]) == some([1000, 900])
  expect needs_for(901, [observed(9, 10)]) == some([1002, 901])

  // Rounding once, at the end, would give 2 and leave the order short.
  expect needs_for(1, [observed(9, 10), observed(9, 10)]) == some([3, 2, 1])
}

test "the largest order is counted exactly, or not at all" {
  expect needs_for(100_000_000, [observed(1 << 54, 1 << 55)]) == some([200_000_000, 100_000_000])
  expect needs_for(100_000_000, List.filled(4, observed(1, 1000))) is none
}

// A stage that has passed on at least one tile in a hundred.
data Seen { passed_on: Tiles, broken: Size } where broken <= passed_on * 99

// The claims on `plan` would hold even if it refused every order.
test "any order gets a suggestion, unless nearly every tile breaks" (
  order: Tiles,
  seen: [Seen; 4],
) {
  route: Route = Stage.all.map(stage => Step { stage, allowance_percent: 100 })
  totals = Stage.all.map(stage => {
    Seen { passed_on, broken } = seen[Int(stage)]
    StageTotals { stage, received: passed_on + broken, passed_on, broken, on_hand: 0 }
  })

  expect plan(order, route, totals).blanks >= order
}

test "a suggestion allows for all observed loss, or for the allowance where there's none to go by"
    with scenarios, Keys, keys.KeyChecks = server_keys() {
  with_server(() => {
    book = add_design()
    book.record_january()

    // The first firing passed 540 of 600, and no tile has been through the second.
    suggested = book.get("/blanks?tiles=500")
    expect suggested.int_at("blanks") == 586
    expect suggested.json_at("stages.1")
      == `{"stage":"first_firing","needs":586,"yield":{"basis":"observed","survive":540,"out_of":600},"provisional":false}`
    expect suggested.json_at("stages.3")
      == `{"stage":"second_firing","needs":527,"yield":{"basis":"allowance","survive":9500,"out_of":10000},"provisional":true}`

    // It then passes 243 of 270, so it needs 556.
    book.record_february()
    expect book.get("/blanks?tiles=500").int_at("blanks") == 618
    expect book.get("/blanks?tiles=0").status() == 400
  })
}

test "there's no suggestion while a stage has only broken tiles"
    with scenarios, Keys, keys.KeyChecks = server_keys() {
  with_server(() => {
    book = add_design("Blanks", [:pressing])
    _ = saved(book.start("2027-01-04", 100))
    breakage = saved(book.breakage("2027-01-04", :pressing, 1))
    expect book.get("/blanks?tiles=95").text_at("code") == "no_survivors"
    expect owner().delete("/entries/{breakage}").status() == 204
    expect book.get("/blanks?tiles=95").int_at("blanks") == 100
  })
}

// Returns the blanks for an order of 500, and whether that's provisional.
fn Book.suggested(self) -> (Int, Bool) {
  reply = @get("/blanks?tiles=500")
  (reply.int_at("blanks"), json.decode<Bool>(reply.json_at("provisional")))
}

test "a suggestion is provisional until the stage has passed on as many tiles as it holds"
    with scenarios, Keys, keys.KeyChecks = server_keys() {
  with_server(() => {
    book = add_design("Blanks", [:pressing], allowance: 2)
    expect book.suggested() == (511, true)
    _ = saved(book.start("2027-01-04", 1000))
    _ = saved(book.breakage("2027-01-05", :pressing, 20))
    expect book.get("/blanks?tiles=500").text_at("code") == "no_survivors"

    _ = saved(book.transfer("2027-01-06", :pressing, 10))
    expect book.suggested() == (1500, true)
    _ = saved(book.transfer("2027-01-07", :pressing, 479))
    expect book.suggested() == (521, true)

    // That makes 490 passed on and 490 held, unless it's voided.
    mistaken = saved(book.transfer("2027-02-01", :pressing, 1))
    expect book.suggested() == (521, false)
    expect owner().delete("/entries/{mistaken}").status() == 204
    expect book.suggested() == (521, true)

    _ = saved(book.transfer("2027-02-02", :pressing, 491))
    expect book.suggested() == (511, false)
  })
}

test "one provisional stage makes the suggestion provisional"
    with scenarios, Keys, keys.KeyChecks = server_keys() {
  with_server(() => {
    book = add_design("Terracotta", [:pressing, :first_firing])
    book.allow(:pressing, 2)
    _ = saved(book.start("2027-01-04", 1000))
    _ = saved(book.breakage("2027-01-05", :pressing, 20))
    _ = saved(book.transfer("2027-01-06", :pressing, 980))
    _ = saved(book.transfer("2027-01-07", :first_firing, 10))

    expect book.suggested() == (511, true)
    reply = book.get("/blanks?tiles=500")
    expect reply.json_at("stages.0.provisional") == "false"
    expect reply.json_at("stages.1.provisional") == "true"
  })
}
