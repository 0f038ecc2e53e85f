// The days that the books take entries for. They go by the workshop's clock, in Lisbon.
import error
import time { Date, YearMonth }
import tzdata
import zone

const lisbon: zone.Zone = tzdata.load("Europe/Lisbon") else panic("tzdata has Lisbon")

// Postgres has no year 0.
pub type Day = Date where it.year >= 1
pub type Month = YearMonth where it.year >= 1

pub fn today() -> Date { lisbon.to_local(Clock.now()).date }

// Fails unless an entry for this day may be added or voided.
pub fn check_is_open(day: Day) {
  if day > today() {
    fail error.bad_request("That day hasn't come yet.", code: "future_day")
  }
}

// An error's message can hold numbers, but not dates or padded text.
pub fn spell_day(day: Date) -> error.Sentence {
  "{day.year}-{two_digits(day.month)}-{two_digits(day.day)}"
}

fn two_digits(number: Int) -> error.Sentence { "{number / 10}{number % 10}" }
