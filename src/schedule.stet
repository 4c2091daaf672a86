// Payments that recur under a mandate, each of which gets a collection of its own.
import json { Json }
import sql { Row }
import time { Date }

pub type Interval = week | month | quarter | year | month_end
pub Interval is Json, Row

pub data Schedule is Row { first_date: Date, every: Interval, last_date: Date? }

pub fn is_month_end(date: Date) -> Bool { date == date.with_day(31) }

// Returns the date of the payment that follows the one on `date`, or none if that's the last.
pub fn Schedule.date_after(self, date: Date) -> Date? {
  // The day comes from `first_date`, since a short month may have cut `date`'s.
  next = match @every {
    :week => try date.plus_days(7)
    :month => (try date.plus_months(1)).with_day(@first_date.day)
    :quarter => (try date.plus_months(3)).with_day(@first_date.day)
    :year => (try date.plus_months(12)).with_day(@first_date.day)
    :month_end => (try date.plus_months(1)).with_day(31)
  }

  if @ends_before(next) { none } else { next }
}

pub fn Schedule.ends_before(self, date: Date) -> Bool { @last_date is some(last) and last < date }
