// Carries a design's costs from stage to stage for one month. Each cost keeps the name of the stage
// that spent it, so a report can show what a broken or a finished tile is made of.
import json { Json }
import sql { Row }
import ./money { Euros }
import ./splits { Basis, Split }
import ./stages { Stage, Step }
import ./tiles { EquivalentTiles, Outcome }

pub type Kind = materials | wages
pub Kind is Json
pub Kind is Row

pub data Source is Json, Row { spent_in: Stage, kind: Kind }
pub data Cost { source: Source, amount: Euros }

// All that's known of one stage's month. `opening` is the value of its unfinished work at the
// start.
pub data StageMonth {
  step: Step,
  outcome: Outcome,
  opening: List<Cost> = [],
  materials: Euros = 0,
  wages: Euros = 0,
}

// What one stage did with the costs from one source. `added` was spent there, or came with tiles.
pub data Line is Row {
  source: Source,
  equivalent_tiles: EquivalentTiles,
  opening: Euros,
  added: Euros,
  split: Split,
}

pub Line is Json { split as "shares" }

pub data Balance is Json, Row {
  opening: Euros = 0,
  new_costs: Euros = 0,
  finished_goods: Euros = 0,
  unfinished_work: Euros = 0,
  unusual_loss: Euros = 0,
}

pub fn add_up(balances: [Balance]) -> Balance {
  claim if balances.all(balance => is_even(balance)) { is_even(result) }
  claim result.opening == balances.sum(balance => balance.opening)
  claim result.new_costs == balances.sum(balance => balance.new_costs)
  claim result.finished_goods == balances.sum(balance => balance.finished_goods)
  claim result.unfinished_work == balances.sum(balance => balance.unfinished_work)
  claim result.unusual_loss == balances.sum(balance => balance.unusual_loss)

  var sums = Balance {}
  for balance in balances {
    sums.opening += balance.opening
    sums.new_costs += balance.new_costs
    sums.finished_goods += balance.finished_goods
    sums.unfinished_work += balance.unfinished_work
    sums.unusual_loss += balance.unusual_loss
  }

  sums
}

// `lines` has a list for each stage.
pub data Valuation { balance: Balance, lines: List<List<Line>> }

// `months` has an item for each of the design's stages, in order.
pub fn value(months: [StageMonth]) -> Valuation {
  spec sums = result.balance
  claim is_even(sums)

  // No figure is a plug: each is the total of what went in, or of the lines that came out.
  claim sums.opening.units == months.sum(month => cents(month.opening))
  claim sums.new_costs.units == months.sum(month => month.materials.units + month.wages.units)
  claim sums.unfinished_work.units == result.lines.sum(lines => cents_unfinished(lines))
  claim sums.unusual_loss.units == result.lines.sum(lines => cents_lost(lines))
  claim if result.lines.last() is some(last) { sums.finished_goods.units == cents_passed_on(last) }

  claim result.lines == carry(months)
  claim every at, lines in result.lines { lines.all(line => is_fair(line, months[at])) }
  claim if goes_forward(months) {
    every at, lines in result.lines { has_nothing_after(lines, months[at].step.stage) }
  }

  lines = carry(months)
  Valuation {
    balance: Balance {
      opening: months.sum(month => total(month.opening)),
      new_costs: months.sum(month => month.materials + month.wages),
      finished_goods: total(leaving(lines)),
      unfinished_work: lines.sum(stage => stage.sum(line => line.split.unfinished)),
      unusual_loss: lines.sum(stage => stage.sum(line => line.split.unusual_loss)),
    },
    lines,
  }
}

fn total(costs: [Cost]) -> Euros {
  claim result.units == cents(costs)

  costs.sum(cost => cost.amount)
}

// A stage's lines depend on nothing but its own month and the stages before it.
fn carry(months: [StageMonth]) -> List<List<Line>> {
  claim result.size == months.size
  claim every at in 0..months.size { result[at] == value_stage(months[at], leaving(result[..at])) }
  claim cents_in(months) == cents_out(result)
  claim if goes_forward(months) {
    every at, lines in result { has_nothing_after(lines, months[at].step.stage) }
  }

  var lines = List<List<Line>>()
  for done, month in months {
    invariant lines.size == done and cents_in(months[..done]) == cents_out(lines)
    invariant every at in 0..done { lines[at] == value_stage(months[at], leaving(lines[..at])) }
    invariant if goes_forward(months) {
      every at in 0..done { has_nothing_after(lines[at], months[at].step.stage) }
    }

    lines.push(value_stage(month, leaving(lines)))
  }

  lines
}

// Returns what the last of these stages passes on.
fn leaving(stages: [List<Line>]) -> List<Cost> {
  claim cents(result) == cents_leaving(stages)

  last = stages.last() else return []
  last.map(line => Cost { source: line.source, amount: line.split.passed_on })
}

// Returns the `opening` of the stage's next month.
pub fn carried_forward(lines: [Line]) -> List<Cost> {
  claim cents(result) == cents_unfinished(lines)

  lines.map(line => Cost { source: line.source, amount: line.split.unfinished })
}

fn value_stage(month: StageMonth, received: [Cost]) -> List<Line> {
  claim cents_passed_on(result) + cents_unfinished(result) + cents_lost(result)
    == cents(month.opening) + cents(received) + month.materials.units + month.wages.units
  claim result.all(line => is_fair(line, month))
  spec stage = month.step.stage
  claim if were_spent_by(month.opening, stage) and were_spent_by(received, stage) {
    has_nothing_after(result, stage)
  }

  pools = pool(month, received)
  var lines = List<Line>()
  for done, Pool { source, opening, added } in pools {
    invariant cents_passed_on(lines) + cents_unfinished(lines) + cents_lost(lines)
      == cents_pooled(pools[..done])
    invariant lines.size == done and every at in 0..done { lines[at].source == pools[at].source }

    basis = basis_of(source, month.step.stage)
    lines.push(Line {
      source,
      equivalent_tiles: splits.equivalent_tiles(month.outcome, basis),
      opening,
      added,
      split: splits.split(opening + added, month.outcome, basis, month.step.allowance_percent),
    })
  }

  lines
}

data Pool { source: Source, opening: Euros = 0, added: Euros = 0 }

// Puts together the costs that have the same source.
fn pool(month: StageMonth, received: [Cost]) -> List<Pool> {
  claim cents_pooled(result)
    == cents(month.opening) + cents(received) + month.materials.units + month.wages.units
  spec stage = month.step.stage
  claim if were_spent_by(month.opening, stage) and were_spent_by(received, stage) {
    result.all(pool => Int(pool.source.spent_in) <= Int(stage))
  }

  var pools = received.map(cost => Pool { source: cost.source, added: cost.amount })
  spent_in = month.step.stage
  pools.push(Pool { source: Source { spent_in, kind: :materials }, added: month.materials })
  pools.push(Pool { source: Source { spent_in, kind: :wages }, added: month.wages })

  spec added = cents_pooled(pools)
  for done, cost in month.opening {
    invariant cents_pooled(pools) == added + cents(month.opening[..done])

    match pools.find_where(pool => pool.source == cost.source) {
      some(at) => pools[at].opening += cost.amount
      none => pools.push(Pool { source: cost.source, opening: cost.amount })
    }
  }

  pools
}

// Every tile in a stage has had all of the earlier stages' work.
fn basis_of(source: Source, stage: Stage) -> Basis {
  if source.spent_in == stage { own_basis(stage, source.kind) } else { :whole_tiles }
}

// How a stage's tiles bear what it spends itself.
pub fn own_basis(stage: Stage, kind: Kind) -> Basis {
  if kind is :materials and stage.has_materials_from_start { :whole_tiles } else { :work_done }
}

// ## What the claims mean

pub spec fn is_even(sums: Balance) -> Bool {
  sums.opening + sums.new_costs == sums.finished_goods + sums.unfinished_work + sums.unusual_loss
}

pub spec fn adds_up(line: Line) -> Bool {
  Split { passed_on, unfinished, unusual_loss, .. } = line.split
  line.opening + line.added == passed_on + unfinished + unusual_loss
}

// Whether the line's cost is shared among the stage's equivalent tiles, with breakage written off
// just as far as it's beyond the stage's allowance. It's only passed on with tiles, and only stays
// without them if none that left could bear it.
pub spec fn is_fair(line: Line, month: StageMonth) -> Bool {
  outcome = month.outcome
  basis: Basis = if counts_whole(line.source, month.step.stage) { :whole_tiles } else { :work_done }
  adds_up(line)
    and line.equivalent_tiles.units == splits.all_borne(outcome, basis)
    and (line.split.passed_on == 0 or outcome.passed_on > 0 or outcome.repainted_for_next.work > 0)
    and (line.split.unfinished == 0
      or outcome.unfinished.tiles > 0
      or outcome.passed_on + splits.borne(outcome.broken, basis) == 0)
    and splits.charges_sound_tiles(
      line.split,
      line.opening.units + line.added.units,
      outcome.passed_on * 100,
      splits.borne(outcome.unfinished, basis),
      line.equivalent_tiles.units,
    )
    and splits.charges_breakage(
      line.split,
      line.opening.units + line.added.units,
      splits.borne_by_breakage(outcome, basis),
      line.equivalent_tiles.units,
      outcome.ordinary_breakage(month.step.allowance_percent),
      outcome.broken.tiles,
    )
}

// However far along a tile is, it has had all of its clay, and all of the earlier stages' work.
pub spec fn counts_whole(source: Source, stage: Stage) -> Bool {
  source.spent_in != stage or (stage is :pressing and source.kind is :materials)
}

// Whether the stages are in order, and none opens with a later one's cost.
pub spec fn goes_forward(months: [StageMonth]) -> Bool {
  months.all(month => were_spent_by(month.opening, month.step.stage))
    and every at in 1..months.size { Int(months[at - 1].step.stage) < Int(months[at].step.stage) }
}

spec fn were_spent_by(costs: [Cost], stage: Stage) -> Bool {
  costs.all(cost => Int(cost.source.spent_in) <= Int(stage))
}

pub spec fn has_nothing_after(lines: [Line], stage: Stage) -> Bool {
  lines.all(line => Int(line.source.spent_in) <= Int(stage))
}

spec fn cents(costs: [Cost]) -> Int { costs.sum(cost => cost.amount.units) }

spec fn cents_pooled(pools: [Pool]) -> Int {
  pools.sum(pool => pool.opening.units + pool.added.units)
}

pub spec fn cents_passed_on(lines: [Line]) -> Int { lines.sum(line => line.split.passed_on.units) }

pub spec fn cents_unfinished(lines: [Line]) -> Int {
  lines.sum(line => line.split.unfinished.units)
}

pub spec fn cents_lost(lines: [Line]) -> Int { lines.sum(line => line.split.unusual_loss.units) }

spec fn cents_leaving(stages: [List<Line>]) -> Int {
  if stages.last() is some(last) { cents_passed_on(last) } else { 0 }
}

spec fn cents_in(months: [StageMonth]) -> Int {
  months.sum(month => cents(month.opening))
    + months.sum(month => month.materials.units + month.wages.units)
}

spec fn cents_out(stages: [List<Line>]) -> Int {
  cents_leaving(stages)
    + stages.sum(lines => cents_unfinished(lines))
    + stages.sum(lines => cents_lost(lines))
}

// Nothing that's done or spent in later stages changes the lines of the first `reached`. So it's no
// part of the value of a tile that broke there.
pub proof fn later_stages_are_ignored(a: [StageMonth], b: [StageMonth], reached: Size) {
  require reached <= a.size, reached <= b.size, a[..reached] == b[..reached]
  claim if value(a) returns of_a and value(b) returns of_b {
    of_a.lines[..reached] == of_b.lines[..reached]
  }

  if value(a) returns of_a and value(b) returns of_b {
    agree_up_to(a, of_a.lines, of_b.lines, reached)
  }
}

proof fn agree_up_to(months: [StageMonth], a: [List<Line>], b: [List<Line>], reached: Size) {
  require reached <= months.size, reached <= a.size, reached <= b.size
  require every at in 0..reached { a[at] == value_stage(months[at], leaving(a[..at])) }
  require every at in 0..reached { b[at] == value_stage(months[at], leaving(b[..at])) }
  claim a[..reached] == b[..reached]

  if reached > 0 { agree_up_to(months, a, b, reached - 1) }
}
