// A design's cost sheet for one month: where its tiles went, and where its costs went.
import format
import json { Json }
import sql { Row }
import time { YearMonth }
import ./activity { Activity }
import ./counts
import ./splits
import ./stages { Allowance, Route, Stage, Step }
import ./stocktaking { Stocktake }
import ./tiles { Batch, EquivalentTiles }
import ./valuation { Balance, Line, StageMonth }

pub data TileFlow is Json, Row {
  opening: Size = 0,
  received: Size = 0,
  passed_on: Size = 0,
  ordinary_breakage: Size = 0,
  unusual_loss: Size = 0,
  unfinished: Size = 0,
  unfinished_equivalent: EquivalentTiles = 0,
  repainted: Size = 0,
}

pub data StageSheet is Json {
  step: format.Flat<Step>,
  needs_count: Bool = false,  // If it does, how far along its piles are is an estimate.
  tiles: TileFlow = TileFlow {},
  costs: List<Line> = [],
}

pub fn StageSheet.stage(self) -> Stage { @step.value.stage }

pub data Sheet { balance: Balance, stages: List<StageSheet> }

pub fn Sheet.is_blank(self) -> Bool {
  @balance == Balance {}
    and @stages.all(stage => stage.tiles == TileFlow {} and not stage.needs_count)
}

// Returns the piles that each stage ended the month with.
pub fn Sheet.piles(self) -> List<Batch> {
  @stages.map(stage => Batch {
    tiles: stage.tiles.unfinished,
    work: stage.tiles.unfinished_equivalent.units,
  })
}

pub fn Sheet.uncounted(self) -> List<Stage> {
  @stages.filter(stage => stage.needs_count).map(stage => stage.stage())
}

// Returns the sheet of a month in which the design had no tiles and no costs.
pub fn blank(route: [Step]) -> Sheet {
  claim costs_move_forward(result, route)

  Sheet { balance: Balance {}, stages: route.map(step => StageSheet { step: format.Flat(step) }) }
}

// Returns the month's sheet, given the one before.
pub fn next(route: Route, month: YearMonth, last: Sheet, activity: [Activity]) -> Sheet {
  require last.stages.size == route.size, activity.size == route.size

  claim result.stages.size == route.size

  // No stage comes to hold a later one's cost.
  claim if costs_move_forward(last, route) { costs_move_forward(result, route) }

  // A month opens with just what the last one left, and it balances.
  spec sums = result.balance
  claim sums.opening.units == last.stages.sum(stage => valuation.cents_unfinished(stage.costs))
  claim sums.new_costs.units
    == activity.sum(done => done.materials.amount.units + done.wages.amount.units)
  claim valuation.is_even(sums)
  claim sums.unfinished_work.units
    == result.stages.sum(stage => valuation.cents_unfinished(stage.costs))
  claim sums.unusual_loss.units == result.stages.sum(stage => valuation.cents_lost(stage.costs))
  claim sums.finished_goods.units == valuation.cents_passed_on(result.stages[route.size - 1].costs)
  claim result.stages.all(stage => stage.costs.all(line => valuation.adds_up(line)))

  // Each stage shows the tiles that were recorded, and splits their breakage at its own allowance.
  // Each of its costs then follows the tiles that it shows.
  claim every at, stage in result.stages {
    stage.step.value == route[at]
      and shows_tiles(stage.tiles, last.stages[at].tiles, activity, at)
      and keeps_allowance(stage.tiles, route[at].allowance_percent)
  }

  claim every at, stage in result.stages {
    stage.costs.all(line => follows_tiles(line, stage, last.stages[at].tiles, activity, at))
  }

  // A stage that opens with work in its piles, and ends empty, leaves no cost for the next batch.
  claim every at, stage in result.stages {
    if last.stages[at].tiles.unfinished_equivalent > 0 and stage.tiles.unfinished == 0 {
      stage.costs.all(line => line.split.unfinished == 0)
    }
  }

  // Piles never give up value unless they were counted on the month's last day, or the sheet says
  // that it's an estimate.
  claim every at, stage in result.stages {
    stage.needs_count
      or stage.tiles.unfinished == 0
      or is_counted(stage.tiles, activity[at], month)
      or keeps_its_costs(stage)
  }

  // A stage that holds tiles needs just such a count if it had moves or repainting, or if its work
  // was paid for. Otherwise that work would be found in a later month, and paid for again.
  claim every at, stage in result.stages {
    if stage.tiles.unfinished > 0
        and (had_moves_or_repainting(stage, activity, at)
          or paid_for_work(stage.stage(), activity[at])) {
      stage.needs_count == not is_counted(stage.tiles, activity[at], month)
    }
  }

  stocks = stocktaking.take_stocks(route, last.piles(), activity)
  months = stage_months(route, last, activity, stocks)
  prove if costs_move_forward(last, route) { valuation.goes_forward(months) }
  valued = valuation.value(months)
  Sheet {
    balance: valued.balance,
    stages: List.filled_by(route.size, at => StageSheet {
      step: format.Flat(route[at]),
      needs_count: counts.is_needed(month, stocks[at], activity[at], last.stages[at].needs_count),
      tiles: tile_flow(stocks[at], route[at].allowance_percent, activity[at].repainted.tiles),
      costs: valued.lines[at],
    }),
  }
}

fn stage_months(
  route: Route,
  last: Sheet,
  activity: [Activity],
  stocks: [Stocktake],
) -> List<StageMonth> {
  List.filled_by(route.size, at => StageMonth {
    step: route[at],
    outcome: stocks[at].outcome,
    opening: valuation.carried_forward(last.stages[at].costs),
    materials: activity[at].materials.amount,
    wages: activity[at].wages.amount,
  })
}

fn tile_flow(stock: Stocktake, allowance: Allowance, repainted: Size) -> TileFlow {
  Stocktake { opening, received, outcome, .. } = stock
  ordinary_breakage = outcome.ordinary_breakage(allowance)
  TileFlow {
    opening: opening.tiles,
    received,
    passed_on: outcome.passed_on,
    ordinary_breakage,
    unusual_loss: outcome.broken.tiles - ordinary_breakage,
    unfinished: outcome.unfinished.tiles,
    unfinished_equivalent: EquivalentTiles.units(outcome.unfinished.work),
    repainted,
  }
}

// ## What the claims mean

// Whether the sheet has the route's stages, and none of them holds a cost of a later one.
pub spec fn costs_move_forward(sheet: Sheet, route: [Step]) -> Bool {
  sheet.stages.size == route.size and every at, stage in sheet.stages {
    stage.stage() == route[at].stage and valuation.has_nothing_after(stage.costs, stage.stage())
  }
}

// `at` is the stage's place in the route. No tile appears or vanishes there.
spec fn shows_tiles(tiles: TileFlow, last: TileFlow, activity: [Activity], at: Int) -> Bool {
  done = activity.get(at) else return false
  tiles.opening == last.unfinished
    and tiles.received == done.started + (activity.get(at - 1)?.passed_on else 0)
    and tiles.passed_on == done.passed_on
    and tiles.ordinary_breakage + tiles.unusual_loss == done.broken.tiles
    and tiles.opening + tiles.received == tiles.passed_on + done.broken.tiles + tiles.unfinished
}

// Whether the stage's piles are just as a count on the month's last day found them.
spec fn is_counted(tiles: TileFlow, done: Activity, month: YearMonth) -> Bool {
  done.last_count is some(count)
    and count.day == month.last_day()
    and count.piles.tiles == tiles.unfinished
    and count.piles.work == tiles.unfinished_equivalent.units
}

// Whether tiles came, left or broke, or this is painting and any were repainted, here or later.
spec fn had_moves_or_repainting(stage: StageSheet, activity: [Activity], at: Int) -> Bool {
  TileFlow { received, passed_on, ordinary_breakage, unusual_loss, repainted, .. } = stage.tiles
  sent_back = activity.get(at + 1)?.repainted.tiles else 0
  received + passed_on + ordinary_breakage + unusual_loss > 0
    or (stage.stage() is :painting and repainted + sent_back > 0)
}

// Whether the stage had any cost or bill, other than for pressing's materials.
spec fn paid_for_work(stage: Stage, done: Activity) -> Bool {
  has_wages = done.wages.amount > 0 or done.wages.is_billed
  has_materials = done.materials.amount > 0 or done.materials.is_billed
  has_wages or (has_materials and stage is not :pressing)
}

spec fn keeps_its_costs(stage: StageSheet) -> Bool {
  stage.costs.all(line => line.split.passed_on == 0 and line.split.unusual_loss == 0)
}

// Whether as many broken tiles are ordinary as the allowance covers, and no more.
spec fn keeps_allowance(tiles: TileFlow, allowance: Allowance) -> Bool {
  if tiles.passed_on + tiles.unfinished == 0 { return tiles.ordinary_breakage == 0 }
  broken = tiles.ordinary_breakage + tiles.unusual_loss
  allowed_millionths =
    ((tiles.passed_on + broken) * 100 + tiles.unfinished_equivalent.units) * allowance.units
  tiles.ordinary_breakage * 1_000_000 <= allowed_millionths
    and (tiles.unusual_loss == 0 or (tiles.ordinary_breakage + 1) * 1_000_000 > allowed_millionths)
}

// Whether the sound and the broken tiles bear their shares of the line's cost, and the broken ones'
// is divided between ordinary breakage and unusual loss as the stage's tiles are.
spec fn follows_tiles(
  line: Line,
  stage: StageSheet,
  last: TileFlow,
  activity: [Activity],
  at: Int,
) -> Bool {
  done = activity.get(at) else return false
  tiles = stage.tiles
  is_whole = valuation.counts_whole(line.source, stage.stage())
  broken = if is_whole { done.broken.tiles * 100 } else { breakage_work(done.broken, tiles, last) }
  unfinished = if is_whole { tiles.unfinished * 100 } else { tiles.unfinished_equivalent.units }
  repainted = if is_whole { 0 } else { repainting_work(stage, activity, at) }
  line.equivalent_tiles.units == tiles.passed_on * 100 + unfinished + broken + repainted
    and splits.charges_sound_tiles(
      line.split,
      line.opening.units + line.added.units,
      tiles.passed_on * 100,
      unfinished,
      line.equivalent_tiles.units,
    )
    and splits.charges_breakage(
      line.split,
      line.opening.units + line.added.units,
      broken + if is_whole { 0 } else { repainting_broken(stage, done) },
      line.equivalent_tiles.units,
      tiles.ordinary_breakage,
      tiles.ordinary_breakage + tiles.unusual_loss,
    )
}

// Breakage holds at least the work that has gone from the opening piles, if its tiles could.
pub spec fn breakage_work(entered: Batch, tiles: TileFlow, last: TileFlow) -> Int {
  gone =
    last.unfinished_equivalent.units - tiles.passed_on * 100 - tiles.unfinished_equivalent.units
  if gone <= entered.tiles * 100 { max(entered.work, gone) } else { entered.work }
}

// All repainting is painting's work, whatever becomes of the tiles.
pub spec fn repainting_work(stage: StageSheet, activity: [Activity], at: Int) -> Int {
  if stage.stage() != :painting { return 0 }
  (activity.get(at)?.repainted.work else 0) + (activity.get(at + 1)?.repainted.work else 0)
}

// Painting's own goes with its breakage, if it passed on no tile and none of its piles has begun.
spec fn repainting_broken(stage: StageSheet, done: Activity) -> Int {
  has_begun = stage.tiles.passed_on > 0 or stage.tiles.unfinished_equivalent > 0
  if stage.stage() is :painting and done.broken.tiles > 0 and not has_begun {
    done.repainted.work
  } else {
    0
  }
}

// Nothing that's spent in later stages, in this month or before it, changes the sheets of the first
// `reached`. Nor does anything that's done there, except for sending tiles to be repainted.
pub proof fn later_costs_are_ignored(
  route: Route,
  month: YearMonth,
  last_a: Sheet,
  last_b: Sheet,
  a: [Activity],
  b: [Activity],
  reached: Size,
) {
  require last_a.stages.size == route.size, last_b.stages.size == route.size
  require a.size == route.size, b.size == route.size, reached < route.size
  require last_a.stages[..reached] == last_b.stages[..reached], a[..reached] == b[..reached]
  require route[reached].stage != :second_firing or a[reached].repainted == b[reached].repainted
  claim if next(route, month, last_a, a) returns of_a
      and next(route, month, last_b, b) returns of_b {
    of_a.stages[..reached] == of_b.stages[..reached]
  }

  if next(route, month, last_a, a) returns _ and next(route, month, last_b, b) returns _ {
    stocks_a = stocktaking.take_stocks(route, last_a.piles(), a)
    stocks_b = stocktaking.take_stocks(route, last_b.piles(), b)
    months_a = stage_months(route, last_a, a, stocks_a)
    months_b = stage_months(route, last_b, b, stocks_b)
    prove every at in 0..reached { a[at] == b[at] and last_a.stages[at] == last_b.stages[at] }
    prove every at in 0..reached { stocks_a[at] == stocks_b[at] }
    prove every at in 0..reached { months_a[at] == months_b[at] }
    valuation.later_stages_are_ignored(months_a, months_b, reached)
  }
}
