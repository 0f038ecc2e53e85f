// How many tiles each stage holds, according to the entries.
import error
import sql { Row }
import time { Date }
import server/db { Tx }
import ./access
import ./calendar
import ./stages { Stage }

data Shortfall is Row { stage: Stage, day: Date, missing: Int }

// Fails if any of the design's stages ends a day with fewer than no tiles. Call it after changing
// the entries, in the same transaction. It looks at every day, since an entry that's backdated or
// voided can take away tiles that a later one has used.
pub fn check_never_short(edit tx: Tx, design_id: Int) {
  entries = access.standing_entries().where("design_id = {design_id}")
  Shortfall { stage, day, missing } = tx.one<Shortfall>("""
    select stage, day, missing from (
      select stage, day, coalesce(sum(sum(taken)) over (partition by stage order by day), 0) as missing
      from (
        select stage, day, case kind when 'start' then -tiles else tiles end as taken from {entries}
        union all
        select to_stage, day, -tiles from {entries} where to_stage is not null
      ) moves
      where stage is not null
      group by stage, day
    ) days
    where missing > 0 order by day, stage limit 1
    """)
    else return

  fail error.conflict(
    "That would leave {stage} short by {missing} on {calendar.spell_day(day)}.",
    code: "too_few_tiles",
  )
}
