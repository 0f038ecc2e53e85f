// What a design's finished tiles really cost in the closed months, and so what an order will.
import error
import json { Json }
import sql { Row }
import time { YearMonth }
import server/db { Tx }
import server/http
import server/row
import server/verbs { Verbs }
import ./access { Bookkeeper }
import ./calendar { Month }
import ./designs { Design }
import ./money { Euros }
import ./stages { Stage }
import ./tiles { Tiles }
import ./valuation { Source }

pub fn add_routes(edit router: http.Router<Text>) {
  router.query("GET /designs/:id/real-cost", show_real_cost)
}

// Both ends are included.
data Period is http.Query { from: Month?, to: Month? }

type PerTile = Decimal(4)

// Each figure for one tile is null if no tile was finished.
data RealCost {
  name: Text,
  closed_through: YearMonth?,
  finished_tiles: Size,
  finished_goods: Euros,
  unusual_loss: Euros,
  per_tile: PerTile?,
  per_tile_with_unusual_loss: PerTile?,
  parts: List<Part>,
}

data Part { source: Source, amount: Euros, per_tile: PerTile? }
RealCost is Json { writes_null = true }
Part is Json { writes_null = true }

// What a design finished, and lost, in some of the closed months.
data ClosedTotals is Row { finished_tiles: Size, finished_goods: Euros, unusual_loss: Euros }
data Finished is Row { source: Source, amount: Euros }

fn show_real_cost(keeper: Bookkeeper, edit tx: Tx, id: Int, period: Period) -> RealCost {
  design = designs.find(edit tx, id)
  if period.from is some(from) and period.to is some(to) {
    error.check(from <= to, "The period ends before it begins.", code: "empty_period")
  }

  ClosedTotals { finished_tiles, finished_goods, unusual_loss } =
    totals(edit tx, keeper, design, period)
  finished = tx.all<Finished>("""
    select spent_in, kind, sum(passed_on) as amount from {access.closed_lines(keeper)}
    where {is_wanted(design, period)} and stage = {last_stage(design)}
    group by spent_in, kind order by spent_in, kind
    """)

  RealCost {
    name: design.name,
    closed_through: calendar.last_closed(edit tx),
    finished_tiles,
    finished_goods,
    unusual_loss,
    per_tile: per_tile(finished_goods, finished_tiles),
    per_tile_with_unusual_loss: per_tile(finished_goods + unusual_loss, finished_tiles),
    parts: finished.map(part => {
      Part {
        source: part.source,
        amount: part.amount,
        per_tile: per_tile(part.amount, finished_tiles),
      }
    }),
  }
}

fn totals(edit tx: Tx, keeper: Bookkeeper, design: Design, period: Period) -> ClosedTotals {
  row.required(tx.one<ClosedTotals>("""
    select coalesce(sum(finished_goods), 0) as finished_goods, coalesce(sum(unusual_loss), 0) as unusual_loss,
      (select coalesce(sum(passed_on), 0) from {access.closed_stages(keeper)}
        where {is_wanted(design, period)} and stage = {last_stage(design)}) as finished_tiles
    from {access.closed_designs(keeper)} where {is_wanted(design, period)}
    """))
}

fn is_wanted(design: Design, period: Period) -> sql.Fragment<Period> {
  """
    design_id = {design.id.value} and month
      between coalesce({period.from?.first_day()}::date, '-infinity')
      and coalesce({period.to?.first_day()}::date, 'infinity')
    """
}

fn last_stage(design: Design) -> Stage { design.stages[design.stages.size - 1].stage }

fn per_tile(amount: Euros, tiles: Size) -> PerTile? {
  // It's the nearest figure that has four places.
  claim match result {
    some(each) => (each.units * tiles - amount.units * 100).abs() * 2 <= tiles and tiles > 0
    none => tiles == 0
  }

  if tiles == 0 { return none }
  PerTile.from_ratio(amount.units, tiles * 100, :half_up)
    else panic("no design costs hundreds of trillions")
}

// ## An order's cost

// An amount that can't be given is null. They're provisional while they leave out more unfinished
// work than they have finished goods.
pub data OrderCost { cost: Euros?, cost_with_unusual_loss: Euros?, cost_is_provisional: Bool }
pub OrderCost is Json { writes_null = true }

const max_order_cost: Euros = 1_000_000_000_000

pub fn of_order(edit tx: Tx, keeper: Bookkeeper, design: Design, order: Tiles) -> OrderCost {
  closed = totals(edit tx, keeper, design, Period { from: none, to: none })
  order_cost(order, closed, unfinished_at_last_close(edit tx, keeper, design))
}

// A design has no row if no month is closed, or if its sheet was blank.
fn unfinished_at_last_close(edit tx: Tx, keeper: Bookkeeper, design: Design) -> Euros {
  tx.one<Euros>("""
    select unfinished_work from {access.closed_designs(keeper)}
    where design_id = {design.id.value} and month = (select max(month) from {access.closed_months()})
    """)
    else 0
}

fn order_cost(order: Tiles, closed: ClosedTotals, unfinished_work: Euros) -> OrderCost {
  spec goods = closed.finished_goods.units
  spec goods_and_loss = goods + closed.unusual_loss.units
  claim is_rounded_once(result.cost, order * goods, closed.finished_tiles)
  claim is_rounded_once(
    result.cost_with_unusual_loss,
    order * goods_and_loss,
    closed.finished_tiles,
  )

  // It's within half a cent of the order's tiles at the exact real cost.
  claim if result.cost is some(cost) {
    (cost.units * closed.finished_tiles - order * goods).abs() * 2 <= closed.finished_tiles
  }

  // Ordering all that was finished costs just what it did.
  claim if order == closed.finished_tiles and closed.finished_goods <= 1_000_000_000_000 {
    result.cost == some(closed.finished_goods)
  }

  // Unusual loss never makes an order look cheaper.
  claim if result.cost_with_unusual_loss is some(with_loss) {
    result.cost is some(cost) and cost <= with_loss
  }

  ClosedTotals { finished_tiles, finished_goods, unusual_loss } = closed
  OrderCost {
    cost: scale(finished_goods, finished_tiles, order),
    cost_with_unusual_loss: scale(finished_goods + unusual_loss, finished_tiles, order),
    cost_is_provisional: unfinished_work > finished_goods,
  }
}

// Returns what the order costs, if `tiles` cost `amount`. It's none if there are no such tiles, or
// the figure is too large to show.
fn scale(amount: Euros, tiles: Size, order: Tiles) -> Euros? {
  if tiles == 0 { return none }
  cost = try amount.mul_div(order, tiles, :half_up)
  if cost > max_order_cost { none } else { cost }
}

// The exact figure is `cents / tiles`. It's shown to the nearest cent, with a half going up, unless
// there are no tiles or that would be over a trillion euros.
spec fn is_rounded_once(shown: Euros?, cents: Int, tiles: Int) -> Bool {
  if tiles == 0 { return shown is none }
  nearest = (2 * cents + tiles) / (2 * tiles)
  if nearest > 100 * 1_000_000_000_000 { return shown is none }
  shown is some(amount) and amount.units == nearest
}
