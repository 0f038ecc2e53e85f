// Works out the open months, from the last closed one's sheets.
//
// A bill ties designs together, since each one's share depends on the others' work. Costs never
// change work, so the steps are to `measure` it, to `allocate` each bill by it and `charge` the
// shares as costs, and only then to make each `sheet`.
import time { YearMonth }
import server/db { Tx }
import ./access { Bookkeeper }
import ./activity { Activity, Months, Scope, Spending }
import ./allocation { Bill, Effort, Share, SharedBill }
import ./archive
import ./calendar { OpenMonths }
import ./counts
import ./designs { Design }
import ./measuring
import ./sheets { Sheet }
import ./stages { Route, Stage }
import ./stocktaking
import ./tiles { EquivalentTiles }
import ./valuation { Kind }

// Returns the sheets of the last of these months, and that month's bills. `all` has every design.
pub fn whole_month(
  edit tx: Tx,
  keeper: Bookkeeper,
  all: [Design],
  open: OpenMonths,
) -> (List<Sheet>, List<SharedBill>) {
  var books = load(edit tx, keeper, all, open)
  bills = activity.load_bills(edit tx, keeper, open)
  work = if bills.is_empty() { Map<Int, Work>() } else { measure(books) }

  // Earlier months' shares aren't kept, since there may be millions of them.
  var shared = List<SharedBill>()
  for bill in bills {
    allocated = allocate(bill, books, work)
    charge(edit books, bill, allocated)
    if bill.month() == open.through {
      shared.push(SharedBill { id: bill.id.value, shares: allocated.shares })
    }
  }

  (books.map((_, ledger) => ledger.sheet(open.through)), shared)
}

// Returns one design's sheet. It only reads those other designs that it shares a bill with.
pub fn one_sheet(edit tx: Tx, keeper: Bookkeeper, design: Design, open: OpenMonths) -> Sheet {
  id = design.id.value
  bills = activity.load_bills(edit tx, keeper, open).filter(bill => bill.covers(id, design.stages))
  sharing = if bills.is_empty() { [copy design] } else { designs_in(edit tx, bills) }
  var books = load(edit tx, keeper, sharing, open)
  work = measure(books)
  for bill in bills { charge(edit books, bill, allocate(bill, books, work)) }

  ledger = books.get(id) else panic("each of the bills covers the design")
  ledger.sheet(open.through)
}

// Returns the shares of a standing bill in the last of these months.
pub fn shares_of(edit tx: Tx, keeper: Bookkeeper, bill: Bill, open: OpenMonths) -> List<Share> {
  books = load(edit tx, keeper, designs_in(edit tx, [copy bill]), open)
  allocate(bill, books, measure(books)).shares
}

fn designs_in(edit tx: Tx, bills: [Bill]) -> List<Design> {
  var ids = Set<Int>()
  for bill in bills { ids.extend(bill.designs else return designs.all(edit tx)) }
  designs.with_ids(edit tx, ids.keys())
}

// ## Ledgers

// One design's open months.
data Ledger { route: Route, opening: Sheet, recorded: Months }

// By design id, in order.
type Books = Map<Int, Ledger>

fn load(edit tx: Tx, keeper: Bookkeeper, wanted: [Design], open: OpenMonths) -> Books {
  openings = match open.after {
    some(last) => archive.load(edit tx, keeper, last, wanted)
    none => wanted.map(design => sheets.blank(design.stages))
  }

  design_ids = wanted.map(design => design.id.value)
  var recorded = activity.load(edit tx, keeper, Scope { open, design_ids })
  var books = Books()
  for at, opening in take openings {
    id = design_ids[at]
    books[id] = Ledger {
      route: wanted[at].stages,
      opening,
      recorded: recorded.swap_remove(id) else Months(),
    }
  }

  books
}

// A month with no activity closes as it opened, so it's skipped unless it's the one that's wanted.
fn Ledger.sheet(self, to: YearMonth) -> Sheet {
  claim valuation.is_even(result.balance)
  claim if sheets.costs_move_forward(@opening, @route) { sheets.costs_move_forward(result, @route) }

  var months = @recorded.keys().sorted()
  months.push_unique(to)

  var sheet = @opening
  for month in months {
    sheet = sheets.next(@route, month, sheet, @activity_in(month))
  }

  sheet
}

fn Ledger.activity_in(self, month: YearMonth) -> List<Activity> {
  @route.map(step => @recorded.get(month)?.get(step.stage) else Activity {})
}

// ## From work to costs

// One design's work. Months that had no activity had none, and are left out.
type Work = Map<(YearMonth, Stage, Kind), EquivalentTiles>

// Work goes by tiles alone, so only the piles are carried from month to month.
fn Ledger.work(self) -> Work {
  var work = Work(), piles = @opening.piles()
  for month in @recorded.keys().sorted() {
    stocks = stocktaking.take_stocks(@route, piles, @activity_in(month))
    for stock in stocks {
      for kind in Kind.all {
        work[(month, stock.stage, kind)] = measuring.work(stock, kind)
      }
    }

    piles = stocktaking.piles_left(stocks)
  }

  work
}

fn measure(books: Books) -> Map<Int, Work> {
  Map.of_pairs(books.map((id, ledger) => (id, ledger.work())))
}

// The stages that a bill covers, in order of design id and then stage, and their shares of it.
data Allocated { covered: List<Effort>, shares: List<Share> }

// `books` has to have every design that the bill covers.
fn allocate(bill: Bill, books: Books, work: Map<Int, Work>) -> Allocated {
  var covered = List<Effort>()
  for design_id in bill.designs?.sorted() else books.keys() {
    ledger = books.get(design_id) else panic("a bill's designs are loaded with it")
    done = work.get(design_id) else panic("each ledger's work is measured")
    for step in ledger.route {
      if not bill.stages.has(step.stage) { continue }
      covered.push(Effort {
        design_id,
        stage: step.stage,
        work: done.get((bill.month(), step.stage, bill.kind)) else 0,
        weight: step.weight,
      })
    }
  }

  shares = allocation.share(bill.amount, covered)
  Allocated { covered, shares }
}

// Records the bill in the spending of each stage that it covers.
fn charge(edit books: Books, bill: Bill, allocated: Allocated) {
  for Effort { design_id, stage, .. } in allocated.covered {
    // This is only for speed: an idle design's month can then still be skipped.
    if not counts.is_called_for_by(stage, bill.kind) { continue }
    spending_for(edit books, bill, design_id, stage).is_billed = true
  }

  for Share { design_id, stage, amount, .. } in allocated.shares {
    spending_for(edit books, bill, design_id, stage).amount += amount
  }
}

fn spending_for(edit books: Books, bill: Bill, design_id: Int, stage: Stage) -> edit Spending {
  edit ledger = books.get(design_id) else panic("a bill's designs are loaded with it")
  activity.of_stage(edit ledger.recorded, bill.month(), stage).spending(bill.kind)
}
