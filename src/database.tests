// These send statements straight to the database, as a handler that forgot its checks would.
import keys
import server/scenarios { wait }
import ./money { Euros }
import ./stages { Stage }
import ./workshop { add_design, bill, close, owner, refusal, saved, server_keys, with_server }

with scenarios, Keys, keys.KeyChecks = server_keys()

test "the database itself refuses books that don't add up" {
  with_server(() => {
    add_design().record_january()
    expect refusal("insert into closed_month values ('2027-01-01', 1)")
      == "month_has_its_costs_and_bills"
    expect close("2027-01").status() == 200
    expect refusal("insert into closed_month values ('2027-02-01', 1)")
      == "month_opens_with_what_was_left"
    expect refusal("update closed_design set unusual_loss = unusual_loss + 0.01")
      == "design_balances"
    expect refusal("update closed_stage set unfinished = unfinished + 1") == "tiles_balance"
    expect refusal("update closed_line set unfinished = unfinished + 0.01") == "line_balances"
    expect refusal("update closed_line set spent_in = 'painting' where stage = 'pressing'")
      == "cost_only_moves_forward"
  })
}

fn enter(kind: Str, day: Str, stage: Stage, tiles: Int) -> Text? {
  refusal("""
    insert into entry (design_id, kind, day, stage, tiles, percent_done, recorded_by)
    values (1, {kind}, {day}::text::date, {stage}, {tiles}, 100, 1)
    """)
}

fn start_on(day: Str) -> Text? { enter("start", day, :pressing, 1) }

fn spend_on(day: Str) -> Text? {
  refusal("""
    insert into cost (design_id, day, stage, kind, amount, recorded_by)
    values (1, {day}::text::date, 'pressing', 'wages', 1, 1)
    """)
}

test "the database itself keeps entries and costs out of a closed month, until it's reopened" {
  with_server(() => {
    add_design().record_january()
    expect close("2027-01").status() == 200
    expect start_on("2027-02-01") is none and spend_on("2027-02-01") is none

    for refused in [
      start_on("2027-01-31"),
      start_on("2026-06-01"),
      refusal("update entry set voided_by = 1 where kind = 'count'"),
      refusal("update entry set day = '2027-02-01' where kind = 'count'"),
      refusal("update entry set day = '2027-01-31' where day = '2027-02-01'"),
      refusal("delete from entry where kind = 'count'"),
      spend_on("2027-01-31"),
      spend_on("2026-06-01"),
      refusal("update cost set voided_by = 1 where id = 1"),
      refusal("update cost set day = '2027-02-01' where id = 1"),
      refusal("update cost set day = '2027-01-31' where day = '2027-02-01'"),
      refusal("delete from cost where id = 1"),
    ] {
      expect refused == "month_is_open"
    }

    expect owner().delete("/months/2027-01/close").status() == 204
    expect start_on("2027-01-31") is none and spend_on("2027-01-31") is none
  })
}

test "the database itself keeps a closed month's sheets as they are" {
  with_server(() => {
    book = add_design()
    book.record_january()
    _ = add_design("Never made")
    expect close("2027-01").status() == 200 and close("2027-02").status() == 200
    before = book.get("/months/2027-01").body
    wait(1s)

    // Each of these would leave every row in balance.
    expect refusal("update closed_design set unusual_loss = 0, finished_goods = unusual_loss")
      == "closed_design_stays"
    expect refusal("update closed_stage set allowance_percent = 50") == "closed_stage_stays"
    expect refusal("update closed_line set ordinary_breakage = 0") == "closed_line_stays"
    expect refusal("insert into closed_design values ('2027-01-01', 2, 0, 5, 5, 0, 0)")
      == "design_is_added_at_close"
    for refused in [
      refusal("delete from closed_line where stage = 'painting'"),
      refusal("delete from closed_stage where stage = 'painting'"),
      refusal("delete from closed_design"),
    ] {
      expect refused == "line_goes_with_its_month"
    }

    expect refusal("update closed_month set closed_at = now()") == "closed_month_stays"
    expect refusal("insert into closed_month values ('2026-12-01', 1)") == "month_closes_in_order"
    expect refusal("insert into closed_month values ('2027-04-01', 1)") == "month_closes_in_order"
    expect refusal("delete from closed_month where month = '2027-01-01'")
      == "last_month_reopens_first"
    expect book.get("/months/2027-01").body == before
  })
}

// Tries to close January with these new costs, and this share of its only bill.
fn close_by_hand(new_costs: Euros, share: Euros) -> Text? {
  refusal("""
    with month as (insert into closed_month values ('2027-01-01', 1)),
      design as (insert into closed_design values ('2027-01-01', 1, 0, {new_costs}, {new_costs}, 0, 0))
    insert into closed_share values ('2027-01-01', 1, 1, 'painting', 10, 1, {share})
    """)
}

test "the database itself refuses a close that doesn't have just its costs and all of its bills" {
  with_server(() => {
    _ = saved(add_design("Painted", [:painting]).spend("2027-01-04", :painting, :wages, 7))
    _ = saved(bill("2027-01-31", [:painting], :wages, 100))
    expect close_by_hand(7, 100) == "month_has_its_costs_and_bills"
    expect close_by_hand(107.01, 100) == "month_has_its_costs_and_bills"
    expect close_by_hand(107, 99.99) == "shares_add_up_to_their_bill"
    expect close_by_hand(107, 100) is none

    expect owner().delete("/months/2027-01/close").status() == 204
    expect owner().delete("/bills/1").status() == 204
    expect close_by_hand(7, 100) == "shares_add_up_to_their_bill"
  })
}

fn with_a_closed_cost(scene: fn()) {
  with_server(() => {
    _ = saved(add_design("Bisque bought in", [:painting]).spend("2027-01-04", :painting, :wages, 7))
    expect close("2027-01").status() == 200
    wait(1s)
    scene()
  })
}

test "the database itself refuses to add a line or a stage to a closed sheet" {
  with_a_closed_cost(() => {
    line = refusal("""
      insert into closed_line
      values ('2027-01-01', 1, 'painting', 'pressing', 'wages', 0, 0, 5, 0, 5, 0, 0, 0)
      """)
    stage = refusal(
      "insert into closed_stage values ('2027-01-01', 1, 'pressing', 0, 0, 5, 5, 0, 0, 0, 0, 0)"
    )

    expect line == "line_is_added_at_close" and stage == "stage_is_added_at_close"
  })
}

test "the database itself refuses to empty the costs of a closed month" {
  with_a_closed_cost(() => {
    expect refusal("truncate cost") is not none
    expect owner().get("/designs/1/costs").int_at("items.size") == 1
  })
}

test "the database itself refuses to leave a stage short on any day" {
  with_server(() => {
    book = add_design("Bisque bought in", [:painting, :second_firing])
    _ = saved(book.start("2027-01-10", 100))
    _ = saved(book.transfer("2027-01-20", :painting, 60))
    _ = saved(add_design("Another", [:painting]).start("2027-01-01", 500))
    expect owner().delete("/entries/{saved(book.start("2027-01-01", 500))}").status() == 204

    for (kind, day, stage, most) in [
      ("repainting", "2027-01-20", Stage.painting, 100),
      ("repainting", "2027-01-20", :painting, 100),
      ("repainting", "2027-01-21", :painting, 40),
      ("transfer", "2027-01-20", :second_firing, 60),
    ] {
      expect enter(kind, day, stage, most + 1) == "stage_is_never_short"
      expect enter(kind, day, stage, most) is none
    }

    for refused in [
      enter("breakage", "2027-01-09", :painting, 1),
      enter("breakage", "2027-01-15", :painting, 1),  // They're all repainted on the 20th.
      enter("breakage", "2027-01-19", :second_firing, 1),
      enter("breakage", "2027-01-22", :painting, 41),
      refusal("update entry set voided_by = 1 where id = 1"),
      refusal("update entry set day = '2027-01-21' where id = 2"),
      refusal("delete from entry where id = 2"),
    ] {
      expect refused == "stage_is_never_short"
    }

    expect enter("breakage", "2027-01-22", :painting, 40) is none
  })
}
