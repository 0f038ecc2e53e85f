// Shares one bill among the stages that it covers, by work times weight.
import json { Json }
import sql { Row }
import time { Date, YearMonth }
import server/row_ids { Id }
import ./access { Bills }
import ./money { Euros }
import ./stages { Stage, Step, Weight }
import ./tiles { EquivalentTiles }
import ./valuation { Kind }

// With no `designs` it covers every design, even one that's added later.
pub data Bill is Json, Row {
  id: Id<Bills>,
  day: Date,
  stages: List<Stage>,
  designs: List<Int>?,
  kind: Kind,
  amount: Euros,
}

pub fn Bill.month(self) -> YearMonth { @day.year_month() }

pub fn Bill.covers(self, design_id: Int, route: [Step]) -> Bool {
  (@designs?.has(design_id) else true) and route.any(step => @stages.has(step.stage))
}

// What one of a design's stages did in the bill's month.
pub data Effort { design_id: Int, stage: Stage, work: EquivalentTiles, weight: Weight }

pub data Share is Json, Row {
  design_id: Int,
  stage: Stage,
  work: EquivalentTiles,
  weight: Weight,
  amount: Euros,
}

// It has no shares if nothing that it covers had any work.
pub data SharedBill { id: Int, shares: List<Share> }

// Returns a share for each stage that did any work, in the same order.
pub fn share(amount: Euros, covered: [Effort]) -> List<Share> {
  // A stage that did no work bears nothing, and none that did is left out.
  spec working = covered.filter(effort => effort.work > 0)
  claim result.size == working.size
  claim every at, each in result { is_for(each, working[at]) }

  // The shares add up to the bill, and each is less than a cent from its exact part.
  claim if covered.any(effort => effort.work > 0) {
    result.sum(each => each.amount.units) == amount.units
  }

  spec everything = working.sum(effort => effort.work.units * effort.weight.units)
  claim every each in result {
    money.is_fraction(
      each.amount.units,
      amount.units,
      each.work.units * each.weight.units,
      everything,
    )
  }

  worked = covered.filter(effort => effort.work > 0)
  if worked.is_empty() { return [] }
  amounts = amount.split_by_weights(worked.map(effort => effort.work.units * effort.weight.units))
    else panic("every work and weight is positive")

  List.filled_by(worked.size, at => {
    Effort { design_id, stage, work, weight } = worked[at]
    Share { design_id, stage, work, weight, amount: amounts[at] }
  })
}

spec fn is_for(each: Share, effort: Effort) -> Bool {
  each.design_id == effort.design_id
    and each.stage == effort.stage
    and each.work == effort.work
    and each.weight == effort.weight
}
