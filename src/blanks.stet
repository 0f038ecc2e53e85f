// How many blanks to start for a new order.
import error
import json { Json }
import server/db { Tx }
import server/http
import server/verbs { Verbs }
import ./access { Worker }
import ./designs
import ./entries { Tiles }
import ./stages { Allowance, Stage }
import ./stock { Totals }

pub fn add_routes(edit router: http.Router<Text>) {
  router.query("GET /designs/:id/blanks", suggest)
}

data Order is http.Query { tiles: Tiles }

type Basis = observed | allowance

// A stage passes on `survive` of every `out_of` tiles.
data Yield { basis: Basis, survive: Size, out_of: Size } where survive <= out_of, out_of > 0

data Suggestion is Json { tiles: Int, blanks: Int, stages: List<StagePlan> }
data StagePlan { stage: Stage, needs: Int, yield: Yield }

fn suggest(_: Worker, edit tx: Tx, id: Int, order: Order) -> Suggestion {
  design = designs.find(edit tx, id)
  totals = stock.totals(edit tx, design)
  yields =
    List.filled_by(totals.size, at => yield_of(totals[at], design.stages[at].allowance_percent))
  if yields.find_where(yield => yield.survive == 0) is some(at) {
    fail error.conflict("No tile has survived {totals[at].stage} yet.", code: "no_survivors")
  }

  needs = needs_for(order.tiles, yields) else fail error.conflict(
    "So many break that the blanks can't be counted.",
    code: "too_many_blanks",
  )

  Suggestion {
    tiles: order.tiles,
    blanks: needs[0],
    stages: List.filled_by(yields.size, at => StagePlan {
      stage: totals[at].stage,
      needs: needs[at],
      yield: yields[at],
    }),
  }
}

// Unfinished tiles aren't counted, since they may yet break. Unusual loss is.
fn yield_of(seen: Totals, allowance: Allowance) -> Yield {
  out_of = seen.passed_on + seen.broken
  if out_of > 0 {
    return Yield { basis: :observed, survive: seen.passed_on, out_of }
  }

  Yield { basis: :allowance, survive: 10_000 - allowance.units, out_of: 10_000 }
}

// Returns how many tiles have to enter each stage, and then the order itself. It's none if one of
// those is too large for an Int.
fn needs_for(order: Tiles, yields: [Yield]) -> List<Int>? {
  require yields.all(yield => yield.survive > 0)

  // That many blanks fill the order, and one fewer wouldn't.
  claim if result is some(needs) {
    needs.size == yields.size + 1
      and survivors(needs[0], yields) >= order > survivors(needs[0] - 1, yields)
  }

  var needs: List<Int> = [order]
  for at, yield in reverse yields {
    invariant every tiles: Int {
      if tiles >= 0 {
        (survivors(tiles, yields[at..]) >= order) == (tiles >= needs[0])
      }
    }

    needs.insert(0, try needs[0].mul_div(yield.out_of, yield.survive, :ceiling))
  }

  needs
}

// How many of `tiles` come out of the last stage, if part of a tile is always lost.
spec fn survivors(tiles: Int, yields: [Yield]) -> Int {
  first = yields.first() else return tiles
  survivors(tiles * first.survive / first.out_of, yields[1..])
}
