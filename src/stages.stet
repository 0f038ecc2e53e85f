// The stages that a tile can go through, and the route that a design takes through them.
import json { Json }
import sql { Row }

// In the order that tiles reach them. A blank has all of its clay from the start, but paint and
// kiln fuel are used up as the work goes on. Drying is part of pressing.
pub table Stage | has_materials_from_start: Bool {
  pressing      | true
  first_firing  | false
  painting      | false
  second_firing | false
}

pub Stage is Json
pub Stage is Row

// The share of a stage's tiles that may break and still count as ordinary breakage.
pub type Allowance = Decimal(2) where 0 <= it <= 100

// How much a tile's work in the stage counts for, when a bill is shared.
pub type Weight = Decimal(2) where 0.01 <= it <= 1000

pub data Step is Json, Row { stage: Stage, allowance_percent: Allowance, weight: Weight = 1 }

// A design may leave stages out, as a plain tile does painting.
pub type Route = List<Step>
  where is_route(it), "must have at least one stage, each once and in order"

fn is_route(steps: [Step]) -> Bool {
  not steps.is_empty()
    and every i in 1..steps.size { Int(steps[i - 1].stage) < Int(steps[i].stage) }
}
