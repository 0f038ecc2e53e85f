// Figures for the tests that call a calculation directly, with no server.
import time { Date, YearMonth }
import ./activity { Activity, LastCount, Spending }
import ./sheets { Sheet }
import ./stages { Step }
import ./tiles { Batch }

pub const route: List<Step> = [
  Step { stage: :painting, allowance_percent: 5 },
  Step { stage: :second_firing, allowance_percent: 5 },
]

pub const january = YearMonth { year: 2027, month: 1 }
pub const february = YearMonth { year: 2027, month: 2 }
pub const march = YearMonth { year: 2027, month: 3 }

pub fn on(day: Int) -> Date { Date.of(2027, 1, day) else panic("it's a day in January") }
pub fn batch(tiles: Size, percent: Size) -> Batch { Batch { tiles, work: tiles * percent } }
pub fn count(day: Int, piles: Batch) -> LastCount { LastCount { day: on(day), piles } }

// 600 tiles are painted and wait for the kiln, and 400 are half painted. Each takes 2.00 to paint.
pub fn first_month() -> Sheet {
  sheets.next(route, january, sheets.blank(route), [
    Activity {
      started: 1000,
      passed_on: 600,
      last_moved: on(20),
      last_count: count(31, batch(400, 50)),
      wages: Spending { amount: 1600 },
    },
    Activity { last_moved: on(20), last_count: count(31, batch(600, 0)) },
  ])
}
