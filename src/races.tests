// Races between two requests. The database takes a `turn` over each message, and one request starts
// a turn later in each run, so that it meets the other at every point.
import keys
import tasks
import server/scenarios { Reply, set_peer, wait }
import ./workshop {
  Book, add_design, balance, bill, close, owner, post_design, saved, server_keys, with_server,
}

with scenarios, Keys, keys.KeyChecks = server_keys()

const turn = 10ms

// `second` starts `lag` turns after `first`, or before it if that's negative.
fn race(
  lag: Int,
  first: concurrent fn() -> Reply,
  second: concurrent fn() -> Reply,
) -> (Reply, Reply) {
  set_peer("sql", :slow(turn))
  replies = tasks.map_index(2, who => {
    wait(turn * max(if who == 0 { -lag } else { lag }, 0))
    if who == 0 { first() } else { second() }
  })

  set_peer("sql", :ok)
  (replies[0], replies[1])
}

// A write that starts this early always beats a close, and one that starts this late never does.
const earliest = -12
const latest = 40

// Each of these either changes January's sheet, or stops the month from being closed.
table Write    | blocks_close: Bool {
  spend        | false
  void_cost    | false
  enter_bill   | false
  void_bill    | false
  recount      | false
  void_count   | false
  break_tiles  | true
  reopen_prior | true
}

fn Write.send(self, book: Book) -> Reply {
  match self {
    :spend => book.spend("2027-01-31", :pressing, :wages, 7)
    :void_cost => owner().delete("/costs/2")
    :enter_bill => bill("2027-01-31", [:pressing], :wages, 11)
    :void_bill => owner().delete("/bills/1")
    :recount => book.count("2027-01-31", :pressing, [(10, 90)])
    :void_count => owner().delete("/entries/3")
    :break_tiles => book.breakage("2027-01-31", :pressing, 1)
    :reopen_prior => owner().delete("/months/2026-12/close")
  }
}

fn january(book: Book) -> Text { book.get("/months/2027-01").json_at("stages") }

test "wherever a write meets a close, the month closes with just what was saved" {
  set_time_limit(5m)
  (write, lag) = (each(Write.all), each(earliest..=latest))
  with_server(() => {
    book = add_design("Blanks", [:pressing])
    _ = saved(book.spend("2026-12-01", :pressing, :materials, 3))
    expect close("2026-12").status() == 200
    _ = saved(book.start("2027-01-04", 10))
    for percent in [20, 50] {
      _ = saved(book.count("2027-01-31", :pressing, [(10, percent)]))
    }

    _ = saved(book.spend("2027-01-04", :pressing, :wages, 5))
    _ = saved(bill("2027-01-04", [:pressing], :materials, 13))
    before = january(book)

    (closing, writing) = race(lag, () => close("2027-01"), () => write.send(book))
    is_saved = writing.status() is 201 | 204
    if lag == earliest { expect is_saved }
    if lag == latest { expect not is_saved }
    if not is_saved {
      expect writing.text_at("code") is "month_closed" | "not_last_closed"
    }

    if is_saved and write.blocks_close {
      expect closing.text_at("code") is "needs_count" | "earlier_month_open"
      return
    }

    // Once it's reopened, the month is worked out again from the rows that are really there.
    expect closing.status() == 200
    closed = january(book)
    expect (closed != before) == is_saved
    expect owner().delete("/months/2027-01/close").status() == 204
    expect january(book) == closed
  })
}

test "a write that races a close is either in the month or refused" {
  with_server(() => {
    book = add_design()
    book.record_january()
    statuses = simulate(only: [], () => tasks.map_index(4, who => match who {
      0 | 1 => close("2027-01").status()
      2 => book.spend("2027-01-31", :painting, :wages, 7).status()
      else => owner().delete("/costs/1").status()
    }))

    expect statuses[..2].sorted() == [200, 409]
    expect statuses[2] is 201 | 409 and statuses[3] is 204 | 409
    expected =
      1700 + (if statuses[2] == 201 { 7 } else { 0 }) - (if statuses[3] == 204 { 500 } else { 0 })
    expect balance(owner().get("/months/2027-01")).new_costs.units == expected * 100
  })
}

test "tiles can't be passed on while their start is being voided" {
  lag = each(-12..=12)
  with_server(() => {
    book = add_design()
    start = saved(book.start("2027-01-04", 10))
    (voiding, passing) = race(
      lag,
      () => owner().delete("/entries/{start}"),
      () => book.transfer("2027-01-05", :pressing, 10),
    )

    is_voided = voiding.status() == 204
    if lag.abs() == 12 { expect is_voided == (lag > 0) }
    expect passing.status() == if is_voided { 409 } else { 201 }
    expect (if is_voided { passing } else { voiding }).text_at("code") == "too_few_tiles"
    expect book.get("/stock").int_at("stages.1.on_hand") == if is_voided { 0 } else { 10 }
  })
}

test "of two names that look alike and are sent together, just one is added" {
  (other, lag) = (each("sol", "Sol"), each(-12..=12))
  with_server(() => {
    (first, second) = race(lag, () => post_design("Sol"), () => post_design(other))
    is_first = first.status() == 201
    if lag.abs() == 12 { expect is_first == (lag > 0) }
    expect second.status() == if is_first { 409 } else { 201 }
    expect (if is_first { second } else { first }).text_at("code") == "name_taken"
    expect owner().get("/designs").int_at("items.size") == 1
  })
}

test "wherever a new weight meets a close, the sheets and the shares go by the same one" {
  set_time_limit(5m)
  lag = each(earliest..=latest)
  with_server(() => {
    (plain, ornate) = (add_design("Plain", [:painting]), add_design("Ornate", [:painting]))
    plain.make("2027-01-04", :painting, 10)
    ornate.make("2027-01-04", :painting, 10)
    _ = saved(bill("2027-01-31", [:painting], :wages, 100))
    (closing, weighing) = race(
      lag,
      () => close("2027-01"),
      () => owner().put("{ornate.path}/stages/painting", `{"weight":3}`),
    )

    expect closing.status() == 200 and weighing.status() == 200
    (sheet, payroll) = (ornate.get("/months/2027-01"), owner().get("/bills/1"))
    weight = sheet.json_at("stages.0.weight")
    if lag == earliest { expect weight == "3.00" }
    if lag == latest { expect weight == "1.00" }
    expect payroll.json_at("shares.1.weight") == weight
    for amount in [payroll.json_at("shares.1.amount"), sheet.json_at("balance.new_costs")] {
      expect amount == if weight == "3.00" { "75.00" } else { "50.00" }
    }
  })
}
