// Splits one cost among a stage's tiles, by the weighted-average method.
import json { Json }
import sql { Row }
import ./money { Euros, is_fraction }
import ./stages { Allowance }
import ./tiles { Batch, EquivalentTiles, Outcome }

// A tile bears a cost either whole, however far along it is, or in step with the work done on it.
pub type Basis = whole_tiles | work_done

// Where a cost ended up.
pub data Split is Json, Row {
  passed_on: Euros = 0,
  unfinished: Euros = 0,
  unusual_loss: Euros = 0,

  // These two are already part of `passed_on` and `unfinished`.
  ordinary_breakage: Euros = 0,
  repainting: Euros = 0,
}

// The equivalent finished tiles that bear a cost, in hundredths.
data Bearers {
  passed_on: Size,
  unfinished: Size,
  broken: Size,
  repainted: Size,
  repainted_for_next: Size,
}

fn bearers(outcome: Outcome, basis: Basis) -> Bearers {
  match basis {
    // Repainting is more work, but not more tiles.
    :whole_tiles => Bearers {
      passed_on: outcome.passed_on * 100,
      unfinished: outcome.unfinished.tiles * 100,
      broken: outcome.broken.tiles * 100,
      repainted: 0,
      repainted_for_next: 0,
    }
    :work_done => {
      // If no sound tile has begun, it was the broken ones that were repainted.
      has_begun = outcome.passed_on > 0 or outcome.unfinished.work > 0
      lost = if outcome.broken.tiles > 0 and not has_begun { outcome.repainted.work } else { 0 }
      Bearers {
        passed_on: outcome.passed_on * 100,
        unfinished: outcome.unfinished.work,
        broken: outcome.broken.work + lost,
        repainted: outcome.repainted.work - lost,
        repainted_for_next: outcome.repainted_for_next.work,
      }
    }
  }
}

fn Bearers.total(self) -> Size {
  @passed_on + @unfinished + @broken + @repainted + @repainted_for_next
}

pub fn equivalent_tiles(outcome: Outcome, basis: Basis) -> EquivalentTiles {
  claim result.units == all_borne(outcome, basis)

  EquivalentTiles.units(bearers(outcome, basis).total())
}

pub fn split(cost: Euros, outcome: Outcome, basis: Basis, allowance: Allowance) -> Split {
  claim result.passed_on + result.unfinished + result.unusual_loss == cost

  // Breakage within the allowance is never written off, and nor is work that wasn't done.
  claim if outcome.ordinary_breakage(allowance) == outcome.broken.tiles { result.unusual_loss == 0 }
  claim if borne_by_breakage(outcome, basis) == 0 {
    result.unusual_loss == 0 and result.ordinary_breakage == 0
  }

  // Cost only moves on with tiles, and an empty stage keeps only what no tile could bear.
  claim if outcome.passed_on == 0 and outcome.repainted_for_next.work == 0 { result.passed_on == 0 }
  claim if outcome.unfinished.tiles == 0 and outcome.passed_on + borne(outcome.broken, basis) > 0 {
    result.unfinished == 0
  }

  // The broken tiles bear their equivalent tiles' share, and those beyond the allowance bear theirs
  // of that. With no breakage or repainting, what's passed on bears just its own.
  spec everything = all_borne(outcome, basis)
  claim charges_breakage(
    result,
    cost.units,
    borne_by_breakage(outcome, basis),
    everything,
    outcome.ordinary_breakage(allowance),
    outcome.broken.tiles,
  )

  claim if everything > 0 and outcome.broken.tiles == 0 and repainting_borne(outcome, basis) == 0 {
    is_fraction(result.passed_on.units, cost.units, outcome.passed_on * 100, everything)
  }

  // Whatever breaks or is repainted, the sound tiles keep their own shares.
  claim charges_sound_tiles(
    result,
    cost.units,
    outcome.passed_on * 100,
    borne(outcome.unfinished, basis),
    everything,
  )

  // Neither the next stage's tiles nor a pile that's only waiting pays for repainting what broke,
  // except as ordinary breakage.
  claim if basis is :work_done and everything > 0 and outcome.passed_on == 0 {
    is_fraction(result.passed_on.units, cost.units, outcome.repainted_for_next.work, everything)
  }

  claim if everything > 0 and borne(outcome.unfinished, basis) == 0 and outcome.broken.tiles > 0 {
    result.unfinished <= result.ordinary_breakage
  }

  by = bearers(outcome, basis)
  if by.total() == 0 { return Split { unfinished: cost } }
  [passed_on, unfinished, broken, repainted, repainted_for_next] = cost.split_by_weights([
    by.passed_on,
    by.unfinished,
    by.broken,
    by.repainted,
    by.repainted_for_next,
  ]) else never

  ordinary_tiles = outcome.ordinary_breakage(allowance)
  (ordinary, unusual_loss) =
    split_in_two(broken, ordinary_tiles, outcome.broken.tiles - ordinary_tiles)

  // The sound tiles pay for ordinary breakage and their repainting, by how far each has come.
  (to_passed_on, to_unfinished) =
    split_in_two(ordinary + repainted, outcome.passed_on * 100, outcome.unfinished.work)

  Split {
    passed_on: passed_on + to_passed_on + repainted_for_next,
    unfinished: unfinished + to_unfinished,
    unusual_loss,
    ordinary_breakage: ordinary,
    repainting: repainted + repainted_for_next,
  }
}

// Splits an amount as `first` is to `second`, to the nearest cent. If both are zero, it's all the
// second's.
fn split_in_two(amount: Euros, first: Size, second: Size) -> (Euros, Euros) {
  claim result.0 + result.1 == amount
  claim if first == 0 { result.0 == 0 } else if second == 0 { result.1 == 0 }
  claim if first + second > 0 {
    is_fraction(result.0.units, amount.units, first, first + second)
  }

  if first == 0 { return (0, amount) }
  part = amount.mul_div(first, first + second, :half_up) else never
  (part, amount - part)
}

// ## What the claims mean
// Amounts are in cents, and equivalent tiles in hundredths.

// Whether tiles that make up `part` of `everything` bear that share of the cost, and whether it's
// ordinary for `ordinary` of those `broken` tiles, and unusual loss for the rest.
pub spec fn charges_breakage(
  split: Split,
  cost: Int,
  part: Int,
  everything: Int,
  ordinary: Int,
  broken: Int,
) -> Bool {
  breakage = split.ordinary_breakage.units + split.unusual_loss.units
  if part == 0 { return breakage == 0 }
  is_fraction(breakage, cost, part, everything)
    and is_fraction(split.ordinary_breakage.units, breakage, ordinary, broken)
}

// Whether the tiles passed on and the unfinished ones each bear at least their share of the cost,
// to within a cent. That leaves only ordinary breakage and repainting to go to either.
pub spec fn charges_sound_tiles(
  split: Split,
  cost: Int,
  passed_on: Int,
  unfinished: Int,
  everything: Int,
) -> Bool {
  if everything == 0 { return split.unfinished.units == cost }
  cost * passed_on < (split.passed_on.units + 1) * everything
    and cost * unfinished < (split.unfinished.units + 1) * everything
}

pub spec fn borne(batch: Batch, basis: Basis) -> Int {
  if basis is :whole_tiles { batch.tiles * 100 } else { batch.work }
}

// Repainting is work, and not tiles. It counts whatever becomes of them.
spec fn repainting_borne(outcome: Outcome, basis: Basis) -> Int {
  if basis is :whole_tiles { 0 } else { outcome.repainted.work + outcome.repainted_for_next.work }
}

// Broken tiles bear the stage's own repainting too, if no sound tile has begun.
pub spec fn borne_by_breakage(outcome: Outcome, basis: Basis) -> Int {
  if basis is :whole_tiles { return outcome.broken.tiles * 100 }
  is_only_work = outcome.broken.tiles > 0 and outcome.passed_on + outcome.unfinished.work == 0
  outcome.broken.work + if is_only_work { outcome.repainted.work } else { 0 }
}

pub spec fn all_borne(outcome: Outcome, basis: Basis) -> Int {
  outcome.passed_on * 100
    + borne(outcome.unfinished, basis)
    + borne(outcome.broken, basis)
    + repainting_borne(outcome, basis)
}
