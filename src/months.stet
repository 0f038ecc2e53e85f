// Reports on a month, closes it, and reopens it.
import error
import json { Json }
import time { YearMonth }
import server/db { Tx }
import server/http
import server/row_ids { Id }
import server/verbs { Verbs }
import ./access { Bookkeeper, Designs, Owner }
import ./activity
import ./allocation { SharedBill }
import ./archive
import ./books
import ./calendar { Month, OpenMonths }
import ./designs { Design }
import ./sheets { Sheet, StageSheet }
import ./stages { Stage }
import ./valuation { Balance }

pub fn add_routes(edit router: http.Router<Text>) {
  router.change("DELETE /months/:month/close", reopen_month)

  // These work through every design at once, as one design's sheet does if a bill covers them all.
  router.with(http.Options { cpu: 2s }, group => {
    group.query("GET /designs/:id/months/:month", show_sheet)
    group.query("GET /months/:month", show_month)
    group.change("POST /months/:month/close", close_month)
  })
}

data MonthReport is Json {
  month: YearMonth,
  is_closed: Bool,
  balance: Balance,
  designs: List<DesignBalance>,
  unshared_bills: List<Int>,
}

data DesignBalance is Json {
  id: Id<Designs>,
  name: Text,
  balance: Balance,
  needs_count: List<Stage>,
}

fn show_month(keeper: Bookkeeper, edit tx: Tx, month: Month) -> MonthReport {
  all = designs.all(edit tx)
  open = calendar.open_through(edit tx, month) else return summarize(
    month,
    is_closed: true,
    all,
    archive.load(edit tx, keeper, month, all),
    [],
  )

  (found, bills) = books.whole_month(edit tx, keeper, all, open)
  summarize(month, is_closed: false, all, found, bills)
}

fn summarize(
  month: YearMonth,
  is_closed: Bool,
  all: [Design],
  found: [Sheet],
  bills: [SharedBill],
) -> MonthReport {
  var listed = List<DesignBalance>()
  for at, sheet in found {
    if sheet.is_blank() { continue }
    Design { id, name, .. } = all[at]
    listed.push(DesignBalance { id, name, balance: sheet.balance, needs_count: sheet.uncounted() })
  }

  balance = valuation.add_up(listed.map(design => design.balance))
  unshared_bills = bills.filter(bill => bill.shares.is_empty()).map(bill => bill.id)
  MonthReport { month, is_closed, balance, designs: listed, unshared_bills }
}

data SheetReport is Json {
  month: YearMonth,
  is_closed: Bool,
  name: Text,
  balance: Balance,
  stages: List<StageSheet>,
}

fn show_sheet(keeper: Bookkeeper, edit tx: Tx, id: Int, month: Month) -> SheetReport {
  design = designs.find(edit tx, id)
  open = calendar.open_through(edit tx, month)
  Sheet { balance, stages } = match open {
    some(months) => books.one_sheet(edit tx, keeper, design, months)
    none => archive.load(edit tx, keeper, month, [copy design])[0]
  }

  SheetReport { month, is_closed: open is none, name: design.name, balance, stages }
}

fn close_month(keeper: Bookkeeper, edit tx: Tx, month: Month) -> MonthReport {
  open = check_is_next_to_close(edit tx, keeper, month)
  all = designs.all(edit tx)
  (closing, bills) = books.whole_month(edit tx, keeper, all, open)
  for at, sheet in closing {
    stage = sheet.uncounted().first() else continue
    last_day = calendar.spell_day(month.last_day())
    fail error.conflict(
      "Design {all[at].id.value} needs a count of its piles in {stage}, dated {last_day}, that agrees with its entries.",
      code: "needs_count",
    )
  }

  if bills.first_where(bill => bill.shares.is_empty()) is some(bill) {
    fail error.conflict(
      "Nothing that bill {bill.id} covers had any work in {calendar.spell_month(month)}.",
      code: "unshared_bill",
    )
  }

  archive.save(edit tx, keeper, month, all, closing, bills)
  summarize(month, is_closed: true, all, closing, bills)
}

fn check_is_next_to_close(edit tx: Tx, keeper: Bookkeeper, month: YearMonth) -> OpenMonths {
  if month >= calendar.today().year_month() {
    fail error.conflict("{calendar.spell_month(month)} hasn't ended.", code: "month_not_over")
  }

  last_closed = calendar.last_closed(edit tx)
  if calendar.is_closed(month, last_closed) { fail calendar.already_closed(month) }
  first_open = match last_closed {
    some(last) => last.plus_months(1)
    none => activity.first_month(edit tx, keeper)
  }

  if first_open is some(first) and first < month {
    fail error.conflict("Close {calendar.spell_month(first)} first.", code: "earlier_month_open")
  }

  OpenMonths { after: last_closed, through: month }
}

// Only the latest can be reopened, since each later one opened with its figures.
fn reopen_month(owner: Owner, edit tx: Tx, month: Month) {
  if calendar.last_closed(edit tx) != some(month) {
    fail error.conflict("Only the last closed month can be reopened.", code: "not_last_closed")
  }

  archive.remove(edit tx, owner, month)
}
