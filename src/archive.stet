// The sheets and the bills' shares of closed months. They're stored, and not worked out again, so
// that they outlast a change to an allowance, to a weight or to the code.
import format
import sql { Row }
import time { Date, YearMonth }
import server/db { Tx }
import ./access { Bookkeeper, Owner }
import ./allocation { Bill, Share, SharedBill }
import ./designs { Design }
import ./sheets { Sheet, StageSheet, TileFlow }
import ./stages { Stage, Step }
import ./valuation { Balance, Line }

data Key is Row { month: Date, design_id: Int }
data BalanceRow is Row { key: Key, balance: Balance }
data StageRow is Row { key: Key, step: Step, tiles: TileFlow }
data LineRow is Row { key: Key, stage: Stage, line: Line }
data ShareRow is Row { month: Date, bill_id: Int, share: Share }

// `closing` has a sheet for each design. The blank ones aren't stored.
pub fn save(
  edit tx: Tx,
  keeper: Bookkeeper,
  month: YearMonth,
  all: [Design],
  closing: [Sheet],
  bills: [SharedBill],
) {
  // An estimate is never stored as a closed month's figures.
  proved require closing.all(sheet => sheet.stages.all(stage => not stage.needs_count))

  // Nor is a bill left out of them.
  proved require bills.all(bill => not bill.shares.is_empty())

  var balances = List<BalanceRow>(), stages = List<StageRow>(), lines = List<LineRow>()
  for at, sheet in closing {
    if sheet.is_blank() { continue }
    key = Key { month: month.first_day(), design_id: all[at].id.value }
    balances.push(BalanceRow { key, balance: sheet.balance })
    for StageSheet { step, tiles, costs, .. } in sheet.stages {
      stages.push(StageRow { key, step: step.value, tiles })
      for line in costs { lines.push(LineRow { key, stage: step.value.stage, line }) }
    }
  }

  tx.execute("""
    insert into {access.closed_months_to_add(keeper)} (month, closed_by)
    values ({month.first_day()}, {access.account_id(keeper.caller)})
    """)
  _ = tx.insert_all(access.closed_designs(keeper), balances)
  _ = tx.insert_all(access.closed_stages(keeper), stages)
  _ = tx.insert_all(access.closed_lines(keeper), lines)
  for bill in bills {
    rows = bill.shares.map(share => ShareRow { month: month.first_day(), bill_id: bill.id, share })
    _ = tx.insert_all(access.closed_shares(keeper), rows)
  }
}

// The month's sheets and shares are deleted with it.
pub fn remove(edit tx: Tx, owner: Owner, month: YearMonth) {
  tx.must_change(
    "delete from {access.closed_months_to_reopen(owner)} where month = {month.first_day()}"
  )
}

// Returns a closed month's sheet for each of these designs.
pub fn load(edit tx: Tx, keeper: Bookkeeper, month: YearMonth, wanted: [Design]) -> List<Sheet> {
  ids = wanted.map(design => design.id.value)
  is_wanted: sql.Fragment<Key> = "month = {month.first_day()} and design_id = any({ids})"
  var stored = Map<Int, Sheet>()

  for row in tx.all<BalanceRow>("select * from {access.closed_designs(keeper)} where {is_wanted}") {
    stored[row.key.design_id] = Sheet { balance: row.balance, stages: [] }
  }

  for StageRow { key, step, tiles } in tx.all<StageRow>(
    "select * from {access.closed_stages(keeper)} where {is_wanted} order by stage"
  ) {
    edit sheet = stored.get(key.design_id) else panic("a stage's row refers to its design's")
    sheet.stages.push(StageSheet { step: format.Flat(step), tiles })
  }

  for row in tx.all<LineRow>(
    "select * from {access.closed_lines(keeper)} where {is_wanted} order by spent_in, kind"
  ) {
    edit sheet = stored.get(row.key.design_id) else panic("a line refers to its design's row")
    edit stage = sheet.stages.first_where(each => each.stage() == row.stage)
      else panic("a line refers to its stage's row")
    stage.costs.push(row.line)
  }

  wanted.map(design => stored.swap_remove(design.id.value) else sheets.blank(design.stages))
}

// Returns the shares of a bill whose month is closed.
pub fn load_shares(edit tx: Tx, keeper: Bookkeeper, bill: Bill) -> List<Share> {
  tx.all<Share>("""
    select * from {access.closed_shares(keeper)}
    where month = {bill.month().first_day()} and bill_id = {bill.id.value} order by design_id, stage
    """)
}
