// How many tiles each stage holds, according to the entries.
import error
import json { Json }
import sql { Row }
import time { Date }
import server/db { Tx }
import server/http
import server/verbs { Verbs }
import ./access { Worker }
import ./calendar
import ./designs { Design }
import ./stages { Stage }

pub fn add_routes(edit router: http.Router<Text>) {
  router.query("GET /designs/:id/stock", show_stock)
}

// A stage's tiles, from the design's first entry until now.
pub data StageTotals is Json, Row {
  stage: Stage,
  received: Size,
  passed_on: Size,
  broken: Size,
  on_hand: Size,
}

data Stock is Json { stages: List<StageTotals> }

fn show_stock(_: Worker, edit tx: Tx, id: Int) -> Stock {
  design = designs.find(edit tx, id)
  Stock { stages: totals(edit tx, design) }
}

data Moved is Row { stage: Stage, started: Size = 0, passed_on: Size = 0, broken: Size = 0 }

// Returns an item for each of the design's stages, in order.
pub fn totals(edit tx: Tx, design: Design) -> List<StageTotals> {
  moves = tx.all<Moved>("""
    select stage,
      coalesce(sum(tiles) filter (where kind = 'start'), 0) as started,
      coalesce(sum(tiles) filter (where kind = 'transfer'), 0) as passed_on,
      coalesce(sum(tiles) filter (where kind = 'breakage'), 0) as broken
    from {access.standing_entries()} where design_id = {design.id} group by stage
    """)

  var stages = List<StageTotals>()
  for step in design.stages {
    moved = moves.first_where(each => each.stage == step.stage) else Moved { stage: step.stage }
    Moved { stage, started, passed_on, broken } = moved
    received = started + (stages.last()?.passed_on else 0)
    stages.push(StageTotals {
      stage,
      received,
      passed_on,
      broken,
      on_hand: received - passed_on - broken,
    })
  }

  stages
}

data Shortfall is Row { stage: Stage, day: Date, missing: Int }

// Fails if, on any day, one of the design's stages loses more tiles than it had, or repaints more
// at once. Call it after changing the entries, in the same transaction. It looks at every day,
// since an entry that's backdated or voided can take away tiles that a later one has used.
pub fn check_never_short(edit tx: Tx, design_id: Int) {
  entries = access.standing_entries().where("design_id = {design_id}")
  Shortfall { stage, day, missing } = tx.one<Shortfall>("""
    select stage, day, missing from (
      select stage, day, coalesce(
        sum(sum(gone - arrived)) over (partition by stage order by day)
          + greatest(max(repainted) - sum(gone), 0),
        0) as missing
      from (
        select stage, day,
          case when kind = 'start' then tiles else 0 end as arrived,
          case when kind in ('transfer', 'breakage') then tiles else 0 end as gone,
          case when kind = 'repainting' then tiles else 0 end as repainted
        from {entries}
        union all
        select to_stage, day, tiles, 0, 0 from {entries} where to_stage is not null
      ) moves
      where stage is not null
      group by stage, day
    ) days
    where missing > 0 order by day, stage limit 1
    """)
    else return

  fail error.conflict(
    "That would leave {stage} short by {missing} on {calendar.spell_day(day)}.",
    code: "too_few_tiles",
  )
}
