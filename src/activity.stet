// Adds up the entries and costs, for each design, month and stage, and finds the bills.
import json
import sql { Row }
import time { Date, YearMonth }
import server/db { Tx }
import ./access { Bookkeeper }
import ./allocation { Bill }
import ./calendar { OpenMonths }
import ./money { Euros }
import ./stages { Stage }
import ./tiles { Batch, Pile }
import ./valuation { Kind }

// What was recorded for one stage in one month.
pub data Activity {
  started: Size = 0,
  passed_on: Size = 0,
  broken: Batch = Batch {},
  repainted: Batch = Batch {},
  last_moved: Date? = none,  // the last day on which tiles came, left or broke
  last_count: LastCount? = none,
  materials: Spending = Spending {},
  wages: Spending = Spending {},
} where last_moved is not none or passed_on + broken.tiles == 0

pub data LastCount { day: Date, piles: Batch }

// The stage's own costs of one kind, with its shares of bills. `is_billed` tells counts.stet that a
// bill of that kind covers the stage, which may have no share of it.
pub data Spending { amount: Euros = 0, is_billed: Bool = false }

pub fn Activity.spending(self, kind: Kind) -> edit Spending {
  match kind {
    :materials => @materials
    :wages => @wages
  }
}

pub data Scope { open: OpenMonths, design_ids: List<Int> }

// One design's activity. Months and stages that had none are left out.
pub type Months = Map<YearMonth, Map<Stage, Activity>>

// Returns a stage's activity in one month, which is added if it had none.
pub fn of_stage(edit months: Months, month: YearMonth, stage: Stage) -> edit Activity {
  months.get_or_insert(month, Map()).get_or_insert(stage, Activity {})
}

// Returns the activity by design id.
pub fn load(edit tx: Tx, keeper: Bookkeeper, scope: Scope) -> Map<Int, Months> {
  var designs = Map<Int, Months>()

  for moved in load_moves(edit tx, scope) {
    of_place(edit designs, moved.place) = Activity {
      started: moved.started,
      passed_on: moved.passed_on,
      broken: Batch { tiles: moved.broken, work: moved.broken_work },
      repainted: Batch { tiles: moved.repainted, work: moved.repainted_work },
      last_moved: moved.last_moved,
    }
  }

  for Counted { place, day, piles } in load_last_counts(edit tx, scope) {
    batch = Batch {
      tiles: piles.value.sum(pile => pile.tiles),
      work: piles.value.sum(pile => pile.tiles * pile.percent_done),
    }

    of_place(edit designs, place).last_count = LastCount { day, piles: batch }
  }

  for spent in load_costs(edit tx, keeper, scope) {
    edit activity = of_place(edit designs, spent.place)
    activity.materials.amount = spent.materials
    activity.wages.amount = spent.wages
  }

  designs
}

data Place is Row { design_id: Int, month: Date, stage: Stage }

fn of_place(edit designs: Map<Int, Months>, place: Place) -> edit Activity {
  edit months = designs.get_or_insert(place.design_id, Map())
  of_stage(edit months, place.month.year_month(), place.stage)
}

fn is_in(open: OpenMonths) -> sql.Fragment<OpenMonths> {
  after = open.after.map(month => month.last_day())
  "day <= {open.through.last_day()} and day > coalesce({after}::date, '-infinity')"
}

fn Scope.condition(self) -> sql.Fragment<Scope> {
  "{is_in(@open)} and design_id = any({@design_ids})"
}

data Moved is Row {
  place: Place,
  started: Size,
  passed_on: Size,
  broken: Size,
  broken_work: Size,
  repainted: Size,
  repainted_work: Size,
  last_moved: Date?,
}

fn load_moves(edit tx: Tx, scope: Scope) -> List<Moved> {
  tx.all<Moved>("""
    select design_id, month, stage,
      coalesce(sum(tiles) filter (where kind = 'start'), 0) as started,
      coalesce(sum(tiles) filter (where kind = 'transfer'), 0) as passed_on,
      coalesce(sum(tiles) filter (where kind = 'breakage'), 0) as broken,
      coalesce(sum(tiles * percent_done) filter (where kind = 'breakage'), 0) as broken_work,
      coalesce(sum(tiles) filter (where kind = 'repainting'), 0) as repainted,
      coalesce(sum(tiles * percent_done) filter (where kind = 'repainting'), 0) as repainted_work,
      max(day) filter (where kind in ('start', 'arrival', 'transfer', 'breakage')) as last_moved
    from (
      select design_id, month, stage, day, kind, tiles, percent_done from {access.standing_entries()}
      union all
      select design_id, month, to_stage, day, 'arrival', tiles, 0 from {access.standing_entries()}
    ) moves
    where stage is not null and {scope.condition()}
    group by design_id, month, stage
    """)
}

data Counted is Row { place: Place, day: Date, piles: json.AsText<List<Pile>> }

fn load_last_counts(edit tx: Tx, scope: Scope) -> List<Counted> {
  tx.all<Counted>("""
    select distinct on (design_id, month, stage) design_id, month, stage, day, coalesce(piles, '[]') as piles
    from {access.standing_entries()} where kind = 'count' and {scope.condition()}
    order by design_id, month, stage, day desc, id desc
    """)
}

data Spent is Row { place: Place, materials: Euros, wages: Euros }

fn load_costs(edit tx: Tx, keeper: Bookkeeper, scope: Scope) -> List<Spent> {
  tx.all<Spent>("""
    select design_id, month, stage,
      coalesce(sum(amount) filter (where kind = 'materials'), 0) as materials,
      coalesce(sum(amount) filter (where kind = 'wages'), 0) as wages
    from {access.costs(keeper)} where voided_by is null and {scope.condition()}
    group by design_id, month, stage
    """)
}

// Leaves out those that are voided.
pub fn load_bills(edit tx: Tx, keeper: Bookkeeper, open: OpenMonths) -> List<Bill> {
  tx.all<Bill>(
    "select * from {access.bills(keeper)} where voided_by is null and {is_in(open)} order by id"
  )
}

// Returns the first month that has an entry, a cost or a bill.
pub fn first_month(edit tx: Tx, keeper: Bookkeeper) -> YearMonth? {
  first_day = try tx.one<Date>("""
    select day from {access.standing_entries()}
    union all select day from {access.costs(keeper)} where voided_by is null
    union all select day from {access.bills(keeper)} where voided_by is null
    order by day limit 1
    """)
  first_day.year_month()
}
