// The days that the books take entries for. They go by the workshop's clock, in Lisbon.
import error
import time { Date, YearMonth }
import tzdata
import zone
import server/db { Tx }
import ./access

const lisbon: zone.Zone = tzdata.load("Europe/Lisbon") else panic("tzdata has Lisbon")

// Postgres has no year 0.
pub type Day = Date where it.year >= 1
pub type Month = YearMonth where it.year >= 1

pub fn today() -> Date { lisbon.to_local(Clock.now()).date }

// This month and all those before it are closed.
pub fn last_closed(edit tx: Tx) -> YearMonth? {
  first_day =
    try tx.one<Date>("select month from {access.closed_months()} order by month desc limit 1")
  first_day.year_month()
}

pub fn is_closed(month: YearMonth, closed_through: YearMonth?) -> Bool {
  closed_through is some(last) and month <= last
}

// The months from the one after `after` up to and including `through`.
pub data OpenMonths { after: YearMonth?, through: YearMonth }

// Returns the open months up to this one, or none if it's closed.
pub fn open_through(edit tx: Tx, month: YearMonth) -> OpenMonths? {
  after = last_closed(edit tx)
  if is_closed(month, after) { none } else { OpenMonths { after, through: month } }
}

// Fails unless an entry for this day may be added or voided.
pub fn check_is_open(edit tx: Tx, day: Day) {
  if day > today() {
    fail error.bad_request("That day hasn't come yet.", code: "future_day")
  }

  if is_closed(day.year_month(), last_closed(edit tx)) { fail already_closed(day.year_month()) }
}

pub fn already_closed(month: YearMonth) -> error.Error {
  error.conflict("{spell_month(month)} is closed.", code: "month_closed")
}

// An error's message can hold numbers, but not dates or padded text.
pub fn spell_day(day: Date) -> error.Sentence {
  "{spell_month(day.year_month())}-{two_digits(day.day)}"
}

pub fn spell_month(month: YearMonth) -> error.Sentence { "{month.year}-{two_digits(month.month)}" }
fn two_digits(number: Int) -> error.Sentence { "{number / 10}{number % 10}" }
