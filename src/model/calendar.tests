// The model has a calendar of its own, so that it shares no arithmetic on dates with the library.
import time { Date }

pub fn date(year: Int, month: Int, day: Int) -> Date {
  Date.of(year, month, day) else panic("the calendar has that day")
}

fn month_length(year: Int, month: Int) -> Int {
  is_leap_year = year % 4 == 0 and (year % 100 != 0 or year % 400 == 0)
  [31, if is_leap_year { 29 } else { 28 }, 31, 30, 31, 30, 31, 31, 30, 31, 30, 31][month - 1]
}

// Counts forward from a date, or back if `days` is negative, a month at a time.
pub fn days_after(start: Date, days: Int) -> Date {
  var year = Int(start.year), month = Int(start.month), day = Int(start.day) + days
  while day < 1 {
    if month == 1 { year -= 1 }
    month = if month == 1 { 12 } else { month - 1 }
    day += month_length(year, month)
  }

  while day > month_length(year, month) {
    day -= month_length(year, month)
    if month == 12 { year += 1 }
    month = month % 12 + 1
  }

  date(year, month, day)
}
