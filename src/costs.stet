// The materials and wages that the bookkeeper enters. A wrong one is voided, as an entry is.
import error
import json { Json }
import sql { Row }
import time { Date }
import server/db { Page, Tx }
import server/http { Created }
import server/owned
import server/row
import server/row_ids { Id }
import server/verbs { Verbs }
import ./access { Bookkeeper, Costs }
import ./calendar { Day }
import ./designs
import ./money { Amount, Euros }
import ./notes { Note }
import ./stages { Stage }
import ./valuation { Kind }

pub fn add_routes(edit router: http.Router<Text>) {
  router.change("POST /designs/:id/costs", enter_cost)
  router.query("GET /designs/:id/costs", list_costs)
  router.change("DELETE /costs/:id", void_cost)
}

data NewCost is Json { day: Day, stage: Stage, kind: Kind, amount: Amount, note: Note? }

data EnteredCost is Json, Row {
  id: Id<Costs>,
  design_id: Int,
  day: Date,
  stage: Stage,
  kind: Kind,
  amount: Euros,
  note: Text?,
  recorded_by: Int,
  voided_by: Int?,
}

fn enter_cost(keeper: Bookkeeper, edit tx: Tx, id: Int, new: NewCost) -> Created<EnteredCost> {
  design = designs.find(edit tx, id)
  design.check_has(new.stage)
  calendar.check_is_open(edit tx, new.day)
  Created(row.required(tx.execute_one<EnteredCost>("""
    insert into {access.costs(keeper)} (design_id, day, stage, kind, amount, note, recorded_by)
    values ({design.id}, {new.day}, {new.stage}, {new.kind}, {new.amount}, {new.note},
      {access.account_id(keeper.caller)})
    returning *
    """)))
}

fn list_costs(
  keeper: Bookkeeper,
  edit tx: Tx,
  id: Int,
  paging: owned.Wanted<500>,
) -> Page<EnteredCost> {
  design = designs.find(edit tx, id)
  costs = access.costs(keeper).where("design_id = {design.id}")
  tx.page<EnteredCost>(costs, "id desc", paging.page())
}

fn void_cost(keeper: Bookkeeper, edit tx: Tx, id: Int) {
  cost = error.found(tx.find<EnteredCost>(access.costs(keeper), id))
  if cost.voided_by is not none { return }
  calendar.check_is_open(edit tx, cost.day)
  voided_by = access.account_id(keeper.caller)
  tx.must_change("update {access.costs(keeper)} set voided_by = {voided_by} where id = {id}")
}
