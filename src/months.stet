// Reports on a month, closes it, and reopens it.
import error
import json { Json }
import time { YearMonth }
import server/db { Tx }
import server/http
import server/row_ids { Id }
import server/verbs { Verbs }
import ./access { Bookkeeper, Designs, Owner }
import ./activity { Months, Scope }
import ./archive
import ./calendar { Month }
import ./designs { Design }
import ./sheets { Activity, Sheet, StageSheet }
import ./stages { Stage }
import ./valuation { Balance }

pub fn add_routes(edit router: http.Router<Text>) {
  router.query("GET /designs/:id/months/:month", show_sheet)
  router.change("DELETE /months/:month/close", reopen_month)

  // These work through every design at once.
  router.with(http.Options { cpu: 2s }, group => {
    group.query("GET /months/:month", show_month)
    group.change("POST /months/:month/close", close_month)
  })
}

data MonthReport is Json {
  month: YearMonth,
  is_closed: Bool,
  balance: Balance,
  designs: List<DesignBalance>,
}

data DesignBalance is Json {
  id: Id<Designs>,
  name: Text,
  balance: Balance,
  needs_count: List<Stage>,
}

fn show_month(keeper: Bookkeeper, edit tx: Tx, month: Month) -> MonthReport {
  all = designs.all(edit tx)
  (found, is_closed) = find_sheets(edit tx, keeper, all, month)
  summarize(month, is_closed, all, found)
}

fn summarize(month: YearMonth, is_closed: Bool, all: [Design], found: [Sheet]) -> MonthReport {
  var listed = List<DesignBalance>()
  for at, sheet in found {
    if sheet.is_blank() { continue }
    Design { id, name, .. } = all[at]
    listed.push(DesignBalance { id, name, balance: sheet.balance, needs_count: sheet.uncounted() })
  }

  balance = valuation.add_up(listed.map(design => design.balance))
  MonthReport { month, is_closed, balance, designs: listed }
}

data SheetReport is Json {
  month: YearMonth,
  is_closed: Bool,
  name: Text,
  balance: Balance,
  stages: List<StageSheet>,
}

fn show_sheet(keeper: Bookkeeper, edit tx: Tx, id: Int, month: Month) -> SheetReport {
  design = designs.find(edit tx, id)
  (found, is_closed) = find_sheets(edit tx, keeper, [copy design], month)
  Sheet { balance, stages } = found[0]
  SheetReport { month, is_closed, name: design.name, balance, stages }
}

fn close_month(keeper: Bookkeeper, edit tx: Tx, month: Month) -> MonthReport {
  check_is_next_to_close(edit tx, keeper, month)
  all = designs.all(edit tx)
  (closing, _) = find_sheets(edit tx, keeper, all, month)
  for at, sheet in closing {
    stage = sheet.uncounted().first() else continue
    fail error.conflict(
      "Design {all[at].id.value} needs a count of its piles in {stage} that agrees with its entries.",
      code: "needs_count",
    )
  }

  archive.save(edit tx, keeper, month, all, closing)
  summarize(month, is_closed: true, all, closing)
}

fn check_is_next_to_close(edit tx: Tx, keeper: Bookkeeper, month: YearMonth) {
  if month >= calendar.today().year_month() {
    fail error.conflict("{calendar.spell_month(month)} hasn't ended.", code: "month_not_over")
  }

  last_closed = calendar.last_closed(edit tx)
  if calendar.is_closed(month, last_closed) { fail calendar.already_closed(month) }
  first_open = match last_closed {
    some(last) => last.plus_months(1)
    none => activity.first_month(edit tx, keeper)
  }

  if first_open is some(first) and first < month {
    fail error.conflict("Close {calendar.spell_month(first)} first.", code: "earlier_month_open")
  }
}

// Only the latest can be reopened, since each later one opened with its figures.
fn reopen_month(owner: Owner, edit tx: Tx, month: Month) {
  if calendar.last_closed(edit tx) != some(month) {
    fail error.conflict("Only the last closed month can be reopened.", code: "not_last_closed")
  }

  archive.remove(edit tx, owner, month)
}

// Returns the month's sheet for each of these designs, and whether it's closed. An open month's are
// worked out from the last closed one's.
fn find_sheets(
  edit tx: Tx,
  keeper: Bookkeeper,
  wanted: [Design],
  month: YearMonth,
) -> (List<Sheet>, Bool) {
  last_closed = calendar.last_closed(edit tx)
  if calendar.is_closed(month, last_closed) {
    return (archive.load(edit tx, keeper, month, wanted), true)
  }

  openings = match last_closed {
    some(last) => archive.load(edit tx, keeper, last, wanted)
    none => wanted.map(design => sheets.blank(design.stages))
  }

  design_ids = wanted.map(design => design.id.value)
  recorded =
    activity.load(edit tx, keeper, Scope { after: last_closed, through: month, design_ids })
  worked_out = List.filled_by(wanted.size, at => {
    roll_forward(wanted[at], openings[at], recorded.get(design_ids[at]) else Months(), month)
  })

  (worked_out, false)
}

// A month with no activity closes as it opened, so it's skipped unless it's the one that's wanted.
fn roll_forward(design: Design, take opening: Sheet, recorded: Months, to: YearMonth) -> Sheet {
  claim valuation.is_even(result.balance)
  claim if sheets.costs_move_forward(old opening, design.stages) {
    sheets.costs_move_forward(result, design.stages)
  }

  var months = recorded.keys().sorted()
  months.push_unique(to)

  var sheet = opening
  for month in months {
    done = design.stages.map(step => recorded.get(month)?.get(step.stage) else Activity {})
    sheet = sheets.next(design.stages, month, sheet, done)
  }

  sheet
}
