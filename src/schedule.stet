// Payments that recur under a mandate, each of which gets a collection of its own.
import json { Json }
import sql { Row }
import time { Date }
import ./calendar { Calendar }
import ./collection
import ./mandate { Cents, Mandate }

pub type Interval = week | month | quarter | year | month_end
pub Interval is Json, Row

pub data Price { from_date: Date, amount_cents: Cents }
pub Price is Json { is_saved = true }

pub data Schedule is Row {
  first_date: Date,
  every: Interval,
  last_date: Date?,
  amounts: json.AsText<List<Price>>,  // In date order, beginning at `first_date`.
  next_date: Date?,  // The first payment that has no collection yet, if any is left.
  due_at: Moment? = none,  // When that payment gets its collection, unless the mandate is full.
}

pub fn Schedule.new(
  amount_cents: Cents,
  first_date: Date,
  every: Interval,
  last_date: Date?,
) -> Schedule {
  require last_date is not some(last) or last >= first_date
  require every != :month_end or is_month_end(first_date)

  amounts: List<Price> = [Price { from_date: first_date, amount_cents }]
  Schedule { first_date, every, last_date, amounts: json.AsText(amounts), next_date: first_date }
}

pub fn is_month_end(date: Date) -> Bool { date == date.with_day(31) }

// Returns the date of the payment that follows the one on `date`, or none if that's the last.
pub fn Schedule.date_after(self, date: Date) -> Date? {
  // The day comes from `first_date`, since a short month may have cut `date`'s.
  next = match @every {
    :week => try date.plus_days(7)
    :month => (try date.plus_months(1)).with_day(@first_date.day)
    :quarter => (try date.plus_months(3)).with_day(@first_date.day)
    :year => (try date.plus_months(12)).with_day(@first_date.day)
    :month_end => (try date.plus_months(1)).with_day(31)
  }

  if @ends_before(next) { none } else { next }
}

pub fn Schedule.ends_before(self, date: Date) -> Bool { @last_date is some(last) and last < date }

pub fn Schedule.amount_on(self, date: Date) -> Cents {
  price = @amounts.value.last_where(price => price.from_date <= date)
    else panic("no payment comes before the first price")
  price.amount_cents
}

// Sets the amount of every payment from that date on, in place of any earlier change.
pub fn Schedule.set_amount(edit self, amount_cents: Cents, from_date: Date) {
  from = max(from_date, @first_date)
  @amounts.value.retain(price => price.from_date < from)
  @amounts.value.push(Price { from_date: from, amount_cents })
}

// A payment gets its collection this long before its first notice is due.
const lead_time = 24h * 30

pub fn appears_at(date: Date, mandate: Mandate, calendar: Calendar) -> Moment {
  collection.first_notice_at(calendar.on_or_after(date), mandate, calendar) - lead_time
}

pub fn Schedule.set_due_at(edit self, mandate: Mandate, calendar: Calendar) {
  @due_at = @next_date.map(date => appears_at(date, mandate, calendar))
}

// No further payment gets a collection.
pub fn Schedule.stop(edit self) {
  @next_date = none
  @due_at = none
}
