// The reports on a month: each design's cost sheet, and the workshop's balance.
import json { Json }
import time { YearMonth }
import server/db { Tx }
import server/http
import server/verbs { Verbs }
import ./access { Bookkeeper }
import ./activity { Months, Scope }
import ./calendar { Month }
import ./designs { Design }
import ./sheets { Activity, Sheet, StageSheet }
import ./stages { Stage }
import ./valuation { Balance }

pub fn add_routes(edit router: http.Router<Text>) {
  router.query("GET /months/:month", show_month)
  router.query("GET /designs/:id/months/:month", show_sheet)
}

data MonthReport is Json { month: YearMonth, balance: Balance, designs: List<DesignBalance> }

data DesignBalance is Json {
  design_id: Int,
  name: Text,
  balance: Balance,
  needs_count: List<Stage>,
}

fn show_month(keeper: Bookkeeper, edit tx: Tx, month: Month) -> MonthReport {
  all = designs.all(edit tx)
  var listed = List<DesignBalance>()
  for at, sheet in work_out(edit tx, keeper, all, month) {
    if sheet.is_blank() { continue }
    listed.push(DesignBalance {
      design_id: all[at].id.value,
      name: all[at].name,
      balance: sheet.balance,
      needs_count: sheet.uncounted(),
    })
  }

  MonthReport {
    month,
    balance: valuation.add_up(listed.map(design => design.balance)),
    designs: listed,
  }
}

data SheetReport is Json {
  month: YearMonth,
  name: Text,
  balance: Balance,
  stages: List<StageSheet>,
}

fn show_sheet(keeper: Bookkeeper, edit tx: Tx, id: Int, month: Month) -> SheetReport {
  design = designs.find(edit tx, id)
  Sheet { balance, stages } = work_out(edit tx, keeper, [copy design], month)[0]
  SheetReport { month, name: design.name, balance, stages }
}

// Returns the month's sheet for each of these designs.
fn work_out(edit tx: Tx, keeper: Bookkeeper, wanted: [Design], month: YearMonth) -> List<Sheet> {
  scope = Scope { after: none, through: month, design_ids: wanted.map(design => design.id.value) }
  recorded = activity.load(edit tx, keeper, scope)
  wanted.map(design => {
    roll_forward(
      design,
      sheets.blank(design.stages),
      recorded.get(design.id.value) else Months(),
      month,
    )
  })
}

// A month with no activity closes as it opened, so it's skipped unless it's the one that's wanted.
fn roll_forward(design: Design, take opening: Sheet, recorded: Months, to: YearMonth) -> Sheet {
  var months = recorded.keys().sorted()
  months.push_unique(to)

  var sheet = opening
  for month in months {
    done = design.stages.map(step => recorded.get(month)?.get(step.stage) else Activity {})
    sheet = sheets.next(design.stages, sheet, done)
  }

  sheet
}
