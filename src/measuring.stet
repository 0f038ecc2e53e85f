// Measures a stage's work in a month, which is what bills are shared by.
import time { YearMonth }
import ./activity { Activity }
import ./sheets { Sheet }
import ./splits
import ./stages { Route }
import ./stocktaking { Stocktake }
import ./tiles { EquivalentTiles }
import ./valuation { Kind }

// Returns the equivalent tiles that would share the stage's own cost of this kind, less those that
// it opened the month with.
pub fn work(stock: Stocktake, kind: Kind) -> EquivalentTiles {
  basis = valuation.own_basis(stock.stage, kind)
  opening = match basis {
    :whole_tiles => stock.opening.tiles * 100
    :work_done => stock.opening.work
  }

  // A count can find piles less far along than the last one did.
  EquivalentTiles.units(max(splits.equivalent_tiles(stock.outcome, basis).units - opening, 0))
}

// Work is measured with no sheet, but it's just what the month's sheet will show, whatever is
// spent. So a stage isn't charged again for what an earlier month did to its piles.
pub proof fn work_is_what_was_done(
  route: Route,
  month: YearMonth,
  last: Sheet,
  activity: [Activity],
  at: Size,
  kind: Kind,
) {
  require last.stages.size == route.size, activity.size == route.size, at < route.size
  claim if sheets.next(route, month, last, activity) returns sheet
      and stocktaking.take_stocks(route, last.piles(), activity) returns stocks
      and work(stocks[at], kind) returns measured {
    stage = sheet.stages[at]
    done = activity[at].passed_on * 100
      + sheets.breakage_work(activity[at].broken, stage.tiles, last.stages[at].tiles)
      + sheets.repainting_work(stage, activity, at)
      + stage.tiles.unfinished_equivalent.units
      - last.stages[at].tiles.unfinished_equivalent.units
    is_clay = stage.stage() is :pressing and kind is :materials
    measured.units == if is_clay { stage.tiles.received * 100 } else { max(done, 0) }
  }

  // The next month's is then measured from the same piles that its sheet opens with.
  claim if sheets.next(route, month, last, activity) returns sheet
      and stocktaking.take_stocks(route, last.piles(), activity) returns stocks {
    stocktaking.piles_left(stocks)[at] == sheet.piles()[at]
  }
}
