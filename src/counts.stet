// Decides when a stage needs a count. Until it has one, how far along its piles are is an estimate,
// and the month can't close.
import time { YearMonth }
import ./activity { Activity, Spending }
import ./stages { Stage }
import ./stocktaking { Stocktake }
import ./valuation { Kind }

// `needed_before` is the answer for the month before.
pub fn is_needed(
  month: YearMonth,
  stock: Stocktake,
  activity: Activity,
  needed_before: Bool,
) -> Bool {
  on_hand = stock.outcome.unfinished.tiles

  // Work goes on after the last tiles move, so only a count on the month's last day can say what
  // part of the stage's costs is its piles'.
  if on_hand > 0
      and (has_moves(stock) or has_repainting(stock) or pays_for_work(stock.stage, activity)) {
    count = activity.last_count else return true
    return count.day != month.last_day() or count.piles.tiles != on_hand
  }

  // Any other stage's count only has to agree, and is set aside if tiles moved after it.
  match (activity.last_count, activity.last_moved) {
    (some(count), some(moved)) if count.day < moved => false
    (some(count), _) => count.piles.tiles != on_hand
    (none, some(_)) => false
    (none, none) => needed_before
  }
}

fn has_moves(stock: Stocktake) -> Bool {
  stock.received > 0 or stock.outcome.passed_on > 0 or stock.outcome.broken.tiles > 0
}

// Repainting shares painting's costs with its piles, even if none of their tiles moved.
fn has_repainting(stock: Stocktake) -> Bool {
  stock.outcome.repainted.tiles > 0 or stock.outcome.repainted_for_next.tiles > 0
}

// A bill calls for a count even if the stage has no share of it yet, since the count may find work.
fn pays_for_work(stage: Stage, activity: Activity) -> Bool {
  Kind.all.any(kind => {
    Spending { amount, is_billed } = activity.spending(kind)
    (amount > 0 or is_billed) and is_called_for_by(stage, kind)
  })
}

// Whether a cost or a bill of this kind calls for a count. Piles can be worked on all month without
// a tile moving, and only a count shows that. But pressing's materials go by the tiles started.
pub fn is_called_for_by(stage: Stage, kind: Kind) -> Bool {
  valuation.own_basis(stage, kind) is :work_done
}
