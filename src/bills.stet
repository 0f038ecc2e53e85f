// Bills that several designs or stages share, such as a payroll. A wrong one is voided.
import error
import format
import json { Json }
import sql { Row }
import server/db { Page, Tx }
import server/http { Created }
import server/owned
import server/row
import server/verbs { Verbs }
import ./access { Bookkeeper }
import ./allocation { Bill, Share }
import ./archive
import ./books
import ./calendar { Day }
import ./designs
import ./money { Amount }
import ./notes { Note }
import ./stages { Stage }
import ./valuation { Kind }

pub fn add_routes(edit router: http.Router<Text>) {
  router.change("POST /bills", enter_bill)
  router.query("GET /bills", list_bills)
  router.change("DELETE /bills/:id", void_bill)

  // This may work through every design.
  router.with(http.Options { cpu: 2s }, group => group.query("GET /bills/:id", show_bill))
}

data EnteredBill is Json, Row {
  bill: format.Flat<Bill>,
  note: Text?,
  recorded_by: Int,
  voided_by: Int?,
}

type Stages = List<Stage>
  where not it.is_empty() and Set.of(it).size == it.size, "must have at least one stage, each once"

type DesignIds = List<Int>
  where not it.is_empty() and Set.of(it).size == it.size, "must have at least one design, each once"

data NewBill is Json {
  day: Day,
  stages: Stages,
  designs: DesignIds?,
  kind: Kind,
  amount: Amount,
  note: Note?,
}

fn enter_bill(keeper: Bookkeeper, edit tx: Tx, new: NewBill) -> Created<EnteredBill> {
  named: List<Int> = new.designs else []
  check_designs(edit tx, named, new.stages)
  calendar.check_is_open(edit tx, new.day)
  Created(row.required(tx.execute_one<EnteredBill>("""
    insert into {access.bills(keeper)} (day, stages, designs, kind, amount, note, recorded_by)
    values ({new.day}, {new.stages}::text[]::stage[], nullif({named}::bigint[], '\{}'),
      {new.kind}, {new.amount}, {new.note}, {access.account_id(keeper.caller)})
    returning *
    """)))
}

fn check_designs(edit tx: Tx, ids: [Int], stages: [Stage]) {
  routes = Map.of(designs.with_ids(edit tx, ids), design => (design.id.value, design.stages))
  for id in ids {
    route =
      routes.get(id) else fail error.bad_request("There's no design {id}.", code: "no_such_design")
    if not route.any(step => stages.has(step.stage)) {
      fail error.bad_request("Design {id} has none of those stages.", code: "no_such_stage")
    }
  }
}

fn list_bills(keeper: Bookkeeper, edit tx: Tx, paging: owned.Wanted<500>) -> Page<EnteredBill> {
  tx.page<EnteredBill>(access.bills(keeper), "id desc", paging.page())
}

data BillReport is Json { bill: format.Flat<EnteredBill>, shares: List<Share> }

fn show_bill(keeper: Bookkeeper, edit tx: Tx, id: Int) -> BillReport {
  entered = error.found(tx.find<EnteredBill>(access.bills(keeper), id))
  if entered.voided_by is not none { return BillReport { bill: format.Flat(entered), shares: [] } }

  bill = entered.bill.value
  shares = match calendar.open_through(edit tx, bill.month()) {
    some(open) => books.shares_of(edit tx, keeper, bill, open)
    none => archive.load_shares(edit tx, keeper, bill)
  }

  BillReport { bill: format.Flat(entered), shares }
}

fn void_bill(keeper: Bookkeeper, edit tx: Tx, id: Int) {
  entered = error.found(tx.find<EnteredBill>(access.bills(keeper), id))
  if entered.voided_by is not none { return }
  calendar.check_is_open(edit tx, entered.bill.value.day)
  voided_by = access.account_id(keeper.caller)
  tx.must_change("update {access.bills(keeper)} set voided_by = {voided_by} where id = {id}")
}
