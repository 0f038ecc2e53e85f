// Shares one bill among the stages that it covers, by work times weight.
import json { Json }
import sql { Row }
import ./shares { Euros }
import ./stages { Stage, Weight }
import ./tiles { EquivalentTiles }

// What one of a design's stages did in the bill's month.
pub data Effort { design_id: Int, stage: Stage, work: EquivalentTiles, weight: Weight }

pub data Share is Json, Row {
  design_id: Int,
  stage: Stage,
  work: EquivalentTiles,
  weight: Weight,
  amount: Euros,
}

// Returns a share for each stage that did any work, in the same order.
pub fn share(amount: Euros, covered: [Effort]) -> List<Share> {
  worked = covered.filter(effort => effort.work > 0)
  if worked.is_empty() { return [] }
  amounts = amount.split_by_weights(worked.map(effort => effort.work.units * effort.weight.units))
    else panic("every work and weight is positive")

  List.filled_by(worked.size, at => {
    Effort { design_id, stage, work, weight } = worked[at]
    Share { design_id, stage, work, weight, amount: amounts[at] }
  })
}
