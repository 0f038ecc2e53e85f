// How many blanks to start for a new order, and what it will cost.
import error
import format
import json { Json }
import server/db { Tx }
import server/http
import server/verbs { Verbs }
import ./access { MaybeBookkeeper }
import ./designs
import ./real_cost { OrderCost }
import ./stages { Allowance, Route, Stage, Step }
import ./stock { StageTotals }
import ./tiles { Tiles }

pub fn add_routes(edit router: http.Router<Text>) {
  router.query("GET /designs/:id/blanks", suggest)
}

data Order is http.Query { tiles: Tiles }

type YieldBasis = observed | allowance

// A stage passes on `survive` of every `out_of` tiles.
data Yield { basis: YieldBasis, survive: Size, out_of: Size } where survive <= out_of, out_of > 0

data Suggestion is Json { tiles: Int, blanks: Int, stages: List<StagePlan>, provisional: Bool }

// It's `provisional` while too few of the stage's tiles have come through to trust its yield.
data StagePlan { stage: Stage, needs: Int, yield: Yield, provisional: Bool }

data CostedSuggestion is Json { suggestion: format.Flat<Suggestion>, cost: format.Flat<OrderCost> }

// A foreman gets the suggestion alone, since even a null cost would tell him something about money.
fn suggest(caller: MaybeBookkeeper, edit tx: Tx, id: Int, order: Order) -> http.Response {
  design = designs.find(edit tx, id)
  suggestion = format.Flat(plan(order.tiles, design.stages, stock.totals(edit tx, design)))
  keeper = caller.keeper else return http.json(200, json.encode(suggestion.value))
  cost = format.Flat(real_cost.of_order(edit tx, keeper, design, order.tiles))
  http.json(200, json.encode(CostedSuggestion { suggestion, cost }))
}

// `totals` has an item for each stage of the route.
fn plan(order: Tiles, route: Route, totals: [StageTotals]) -> Suggestion {
  require totals.size == route.size

  // The blanks fill the order, and one fewer wouldn't. So do the tiles that each stage needs.
  claim if succeeds {
    result.tiles == order
      and result.stages.size == route.size
      and is_just_enough(result.blanks, order, result.stages.map(stage => stage.yield))
  }

  claim if succeeds {
    every at, stage in result.stages {
      is_just_enough(stage.needs, order, result.stages.map(each => each.yield)[at..])
    }
  }

  // Every stage of the route is taken to lose just what it has been losing.
  claim if succeeds {
    every at, stage in result.stages {
      stage.stage == route[at].stage and is_yield_of(stage.yield, totals[at], route[at])
    }
  }

  // A stage is firm once it has passed on a tile, and at least as many as it holds. A suggestion is
  // firm just when all of its stages are.
  claim if succeeds {
    every at, stage in result.stages {
      stage.provisional == (totals[at].passed_on < max(totals[at].on_hand, 1))
    }
  }

  claim if succeeds {
    result.provisional == result.stages.any(stage => stage.provisional)
  }

  // There's a warning whenever a yield is a guess, or the tiles in hand could more than halve it.
  claim if succeeds and not result.provisional {
    every at, stage in result.stages {
      stage.yield.basis is :observed and totals[at].on_hand <= stage.yield.out_of
    }
  }

  yields = List.filled_by(route.size, at => yield_of(totals[at], route[at].allowance_percent))
  if yields.find_where(yield => yield.survive == 0) is some(at) {
    fail error.conflict("No tile has survived {route[at].stage} yet.", code: "no_survivors")
  }

  needs = needs_for(order, yields) else fail error.conflict(
    "So many break that the blanks can't be counted.",
    code: "too_many_blanks",
  )

  stages = List.filled_by(route.size, at => StagePlan {
    stage: route[at].stage,
    needs: needs[at],
    yield: yields[at],
    provisional: totals[at].passed_on == 0 or totals[at].on_hand > totals[at].passed_on,
  })

  provisional = stages.any(stage => stage.provisional)
  Suggestion { tiles: order, blanks: needs[0], stages, provisional }
}

// Unfinished tiles aren't counted, since they may yet break. Unusual loss is.
fn yield_of(seen: StageTotals, allowance: Allowance) -> Yield {
  out_of = seen.passed_on + seen.broken
  if out_of > 0 {
    return Yield { basis: :observed, survive: seen.passed_on, out_of }
  }

  Yield { basis: :allowance, survive: 10_000 - allowance.units, out_of: 10_000 }
}

// Returns how many tiles have to enter each stage, and then the order itself. It's none if one of
// those is too large for an Int.
fn needs_for(order: Tiles, yields: [Yield]) -> List<Int>? {
  require yields.all(yield => yield.survive > 0)

  claim if result is some(needs) {
    needs.size == yields.size + 1
      and every at in 0..=yields.size { is_just_enough(needs[at], order, yields[at..]) }
  }

  var needs: List<Int> = [order]
  for at, yield in reverse yields {
    invariant needs.size == yields.size - at + 1
    invariant every later in at..=yields.size {
      is_just_enough(needs[later - at], order, yields[later..])
    }

    invariant every tiles: Int {
      if tiles >= 0 {
        (survivors(tiles, yields[at..]) >= order) == (tiles >= needs[0])
      }
    }

    needs.insert(0, try needs[0].mul_div(yield.out_of, yield.survive, :ceiling))
  }

  needs
}

// ## What the claims mean

spec fn is_just_enough(tiles: Int, order: Int, yields: [Yield]) -> Bool {
  survivors(tiles, yields) >= order > survivors(tiles - 1, yields)
}

// With nothing to go by, the share that breaks is the allowance.
spec fn is_yield_of(yield: Yield, seen: StageTotals, step: Step) -> Bool {
  lost = yield.out_of - yield.survive
  if seen.passed_on == 0 and seen.broken == 0 {
    yield.basis is :allowance and lost * 10_000 == yield.out_of * step.allowance_percent.units
  } else {
    yield.basis is :observed and yield.survive == seen.passed_on and lost == seen.broken
  }
}

// How many of `tiles` come out of the last stage, if part of a tile is always lost.
spec fn survivors(tiles: Int, yields: [Yield]) -> Int {
  first = yields.first() else return tiles
  survivors(tiles * first.survive / first.out_of, yields[1..])
}
