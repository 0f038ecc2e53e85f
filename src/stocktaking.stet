// Works out what became of each stage's tiles in a month. No cost comes into it.
import ./activity { Activity }
import ./stages { Stage, Step }
import ./tiles { Batch, Outcome }

pub data Stocktake { stage: Stage, opening: Batch, received: Size, outcome: Outcome }

// `openings` has the piles that each stage began the month with. The activity can't take more tiles
// from a stage than it has, which stock.stet sees to.
pub fn take_stocks(route: [Step], openings: [Batch], activity: [Activity]) -> List<Stocktake> {
  List.filled_by(route.size, at => {
    received = activity[at].started + if at > 0 { activity[at - 1].passed_on } else { 0 }
    take_stock(route[at].stage, openings[at], received, activity[at..])
  })
}

// Returns the next month's `openings`.
pub fn piles_left(stocks: [Stocktake]) -> List<Batch> {
  stocks.map(stock => stock.outcome.unfinished)
}

// `activity` is this stage's, and then the later ones'.
fn take_stock(stage: Stage, opening: Batch, received: Size, activity: [Activity]) -> Stocktake {
  own = activity[0]
  unfinished = closing_piles(opening, received, own)
  missing = opening.work - own.passed_on * 100 - unfinished.work
  var outcome = Outcome {
    passed_on: own.passed_on,
    unfinished,
    broken: with_missing_work(own.broken, missing),
  }

  // All repainting is the painting stage's work, wherever the tiles are.
  if stage is :painting {
    outcome.repainted = own.repainted
    outcome.repainted_for_next = activity.get(1)?.repainted else Batch {}
  }

  Stocktake { stage, opening, received, outcome }
}

// The entries say how many tiles are unfinished, and the latest count says how far along they are.
fn closing_piles(opening: Batch, received: Size, activity: Activity) -> Batch {
  tiles: Size = opening.tiles + received - activity.passed_on - activity.broken.tiles
  seen = activity.last_count?.piles else opening
  if seen.tiles == 0 { return Batch { tiles } }
  work = seen.work.mul_div(tiles, seen.tiles, :floor) else panic("a tile has at most 100 of work")
  Batch { tiles, work }
}

// Nobody can tell which pile a broken tile came from. So work that's missing from the opening piles
// is taken to have broken, unless too few tiles did to hold it.
fn with_missing_work(broken: Batch, missing: Int) -> Batch {
  if broken.work < missing <= broken.tiles * 100 {
    Batch { ..broken, work: missing }
  } else {
    broken
  }
}
