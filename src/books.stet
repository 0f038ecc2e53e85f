// Works out the open months, from the last closed one's sheets. A bill ties designs together, since
// each one's share depends on the others' work. Costs never change work, so it's measured first.
import time { YearMonth }
import server/db { Tx }
import ./access { Bookkeeper }
import ./activity { Activity, Months, Scope }
import ./allocation { Bill, Effort, Share, SharedBill }
import ./archive
import ./calendar { OpenMonths }
import ./designs { Design }
import ./measuring
import ./sheets { Sheet }
import ./stages { Route, Stage }
import ./stocktaking
import ./tiles { EquivalentTiles }
import ./valuation { Kind }

// Returns the sheets of the last of these months, and that month's bills. `all` has every design.
pub fn whole_month(
  edit tx: Tx,
  keeper: Bookkeeper,
  all: [Design],
  open: OpenMonths,
) -> (List<Sheet>, List<SharedBill>) {
  var books = load(edit tx, keeper, all, open)
  shared = charge(edit books, activity.load_bills(edit tx, keeper, open), open.through)
  (books.map((_, ledger) => ledger.sheet(open.through)), shared)
}

// Returns one design's sheet. It only reads those other designs that it shares a bill with.
pub fn one_sheet(edit tx: Tx, keeper: Bookkeeper, design: Design, open: OpenMonths) -> Sheet {
  id = design.id.value
  bills = activity.load_bills(edit tx, keeper, open).filter(bill => bill.covers(id, design.stages))
  sharing = if bills.is_empty() { [copy design] } else { designs_in(edit tx, bills) }
  var books = load(edit tx, keeper, sharing, open)
  _ = charge(edit books, bills, open.through)
  ledger = books.get(id) else panic("each of the bills covers the design")
  ledger.sheet(open.through)
}

// Returns the shares of a standing bill in the last of these months.
pub fn shares_of(edit tx: Tx, keeper: Bookkeeper, bill: Bill, open: OpenMonths) -> List<Share> {
  books = load(edit tx, keeper, designs_in(edit tx, [copy bill]), open)
  allocation.share(bill.amount, efforts(bill, books, measure(books)))
}

fn designs_in(edit tx: Tx, bills: [Bill]) -> List<Design> {
  var ids = Set<Int>()
  for bill in bills { ids.extend(bill.designs else return designs.all(edit tx)) }
  designs.with_ids(edit tx, ids.keys())
}

// One design's open months.
data Ledger { route: Route, opening: Sheet, recorded: Months }

// By design id, in order.
type Books = Map<Int, Ledger>

fn load(edit tx: Tx, keeper: Bookkeeper, wanted: [Design], open: OpenMonths) -> Books {
  openings = match open.after {
    some(last) => archive.load(edit tx, keeper, last, wanted)
    none => wanted.map(design => sheets.blank(design.stages))
  }

  design_ids = wanted.map(design => design.id.value)
  var recorded = activity.load(edit tx, keeper, Scope { open, design_ids })
  var books = Books()
  for at, opening in take openings {
    id = design_ids[at]
    books[id] = Ledger {
      route: wanted[at].stages,
      opening,
      recorded: recorded.swap_remove(id) else Months(),
    }
  }

  books
}

// A month with no activity closes as it opened, so it's skipped unless it's the one that's wanted.
fn Ledger.sheet(self, to: YearMonth) -> Sheet {
  claim valuation.is_even(result.balance)
  claim if sheets.costs_move_forward(@opening, @route) { sheets.costs_move_forward(result, @route) }

  var months = @recorded.keys().sorted()
  months.push_unique(to)

  var sheet = @opening
  for month in months {
    sheet = sheets.next(@route, month, sheet, @activity_in(month))
  }

  sheet
}

fn Ledger.activity_in(self, month: YearMonth) -> List<Activity> {
  @route.map(step => @recorded.get(month)?.get(step.stage) else Activity {})
}

// One design's work. Months that had no activity had none, and are left out.
type Work = Map<(YearMonth, Stage, Kind), EquivalentTiles>

// Work goes by tiles alone, so only the piles are carried from month to month.
fn Ledger.work(self) -> Work {
  var work = Work(), piles = @opening.piles()
  for month in @recorded.keys().sorted() {
    stocks = stocktaking.take_stocks(@route, piles, @activity_in(month))
    for stock in stocks {
      for kind in Kind.all {
        work[(month, stock.stage, kind)] = measuring.work(stock, kind)
      }
    }

    piles = stocktaking.piles_left(stocks)
  }

  work
}

fn measure(books: Books) -> Map<Int, Work> {
  Map.of_pairs(books.map((id, ledger) => (id, ledger.work())))
}

// Adds each bill's shares to the costs that were recorded, and returns the bills of one month.
// `books` has to have every design that they cover.
fn charge(edit books: Books, bills: [Bill], wanted: YearMonth) -> List<SharedBill> {
  if bills.is_empty() { return [] }
  work = measure(books)

  var shared = List<SharedBill>()
  for bill in bills {
    covered = efforts(bill, books, work)
    for Effort { design_id, stage, .. } in covered {
      at(edit books, design_id, bill.month(), stage).spending(bill.kind).is_billed = true
    }

    shares = allocation.share(bill.amount, covered)
    for Share { design_id, stage, amount, .. } in shares {
      at(edit books, design_id, bill.month(), stage).spending(bill.kind).amount += amount
    }

    if bill.month() == wanted { shared.push(SharedBill { id: bill.id, shares }) }
  }

  shared
}

// Returns the stages that the bill covers, in order of design id and then stage.
fn efforts(bill: Bill, books: Books, work: Map<Int, Work>) -> List<Effort> {
  var covered = List<Effort>()
  for design_id in bill.designs?.sorted() else books.keys() {
    ledger = books.get(design_id) else panic("a bill's designs are loaded with it")
    done = work.get(design_id) else panic("each ledger's work is measured")
    for step in ledger.route {
      if not bill.stages.has(step.stage) { continue }
      covered.push(Effort {
        design_id,
        stage: step.stage,
        work: done.get((bill.month(), step.stage, bill.kind)) else 0,
        weight: step.weight,
      })
    }
  }

  covered
}

fn at(edit books: Books, design_id: Int, month: YearMonth, stage: Stage) -> edit Activity {
  edit ledger = books.get(design_id) else panic("a bill's designs are loaded with it")
  ledger.recorded.get_or_insert(month, Map()).get_or_insert(stage, Activity {})
}
