// Payments that recur under a mandate, each of which gets a collection of its own.
import json { Json }
import sql { Row }
import time { Date }
import ./calendar { Calendar }
import ./collection
import ./mandate { Cents, Mandate }

pub type Interval = week | month | quarter | year | month_end
pub Interval is Json, Row

pub type Day = Int where 1 <= it <= 31

pub data Price { from_date: Date, amount_cents: Cents }
pub Price is Json { is_saved = true }

pub data Schedule is Row {
  first_date: Date,
  every: Interval,
  day: Day?,  // The day of the month for every payment but the first.

  // The end has two parts, since a change of day mustn't add or remove a payment. No payment is
  // dated after `last_date`, and none is left in a month after `last_month`. So if payments are on
  // the 15th, an end on June 10 makes May the last month, and June gets none if the day becomes the
  // 5th. An end on June 20 keeps June's, which falls on June 20 if the day becomes the 28th.
  last_date: Date?,
  last_month: Int? = none,  // As `year * 12 + month`. It's none unless there's a `day` and an end.

  amounts: json.AsText<List<Price>>,  // In date order, beginning at `first_date`.
  next_date: Date?,  // The first payment that has no collection yet, if any is left.
  due_at: Moment? = none,  // When that payment gets its collection, unless the mandate is full.
} where (@day is none) == (@every is :week | :month_end)

// What the business gives to add a schedule.
pub data Terms { amount_cents: Cents, first_date: Date, every: Interval, last_date: Date? = none }
  where @last_date is not some(last) or last >= @first_date, "last_date can't be before first_date",
    @every != :month_end or is_month_end(@first_date),
    "first_date has to be the last day of its month"

pub Terms is Json

pub fn Schedule.new(terms: Terms) -> Schedule {
  claim result.next_date == terms.first_date and result.has_payment(terms.first_date)
  claim every date: Date {
    if date >= terms.first_date { result.price_on(date) == terms.amount_cents }
  }

  claim result.day is not some(day) or day == terms.first_date.day
  claim if terms.last_date is some(last) {
    result.is_cut_from(Schedule { ..result, last_date: none, last_month: none }, last)
  }

  Terms { amount_cents, first_date, every, last_date } = terms
  amounts: List<Price> = [Price { from_date: first_date, amount_cents }]
  day: Day? = if every is :week | :month_end { none } else { first_date.day }
  var added = Schedule {
    first_date,
    every,
    day,
    last_date: none,
    amounts: json.AsText(amounts),
    next_date: first_date,
  }

  if last_date is some(last) { added.set_end(last) }
  added
}

fn month_of(date: Date) -> Int { date.year * 12 + date.month }

// `with_day` stops at the last day of a month that's too short.
fn end_of_month(date: Date) -> Date { date.with_day(31) }

fn is_month_end(date: Date) -> Bool { date == end_of_month(date) }

// ## Spec functions
// They say which payments a schedule has, and share nothing with the code below, which they check.

// Whether a payment is scheduled for that date.
pub spec fn Schedule.has_payment(self, date: Date) -> Bool {
  months = (date.year - @first_date.year) * 12 + date.month - @first_date.month
  month_size = time.days_in_month(date.year, date.month)
  is_the_day = if months == 0 {
    date == @first_date
  } else {
    @day is some(day)
      and (date.day == min(day, month_size) or (date == @last_date and date.day < day))
  }

  is_ended = (@last_date is some(last) and date > last) or @has_closed(date)
  date >= @first_date and not is_ended and match @every {
    :week => (date.day_number() - @first_date.day_number()) % 7 == 0
    :month => is_the_day
    :quarter => is_the_day and months % 3 == 0
    :year => is_the_day and months % 12 == 0
    :month_end => date.day == month_size
  }
}

// Whether that date's month has no payment, whatever the day becomes.
pub spec fn Schedule.has_closed(self, date: Date) -> Bool {
  @last_month is some(month) and date.year * 12 + date.month > month
}

// Whether it has kept the payments of `was` up to that end, and has lost the later ones for good.
pub spec fn Schedule.is_cut_from(self, was: Schedule, last_date: Date) -> Bool {
  every date: Date {
    if was.has_payment(date) {
      if date <= last_date { @has_payment(date) } else { @day is none or @has_closed(date) }
    }
  }
}

// Whether two dates are for the same payment, which a change of day moves within its month.
pub spec fn Schedule.is_same_payment(self, one: Date, other: Date) -> Bool {
  one == other or (@day is not none and one.year == other.year and one.month == other.month)
}

// Whether it has each of the other's payments, on whatever day of the month.
pub spec fn Schedule.has_payments_of(self, other: Schedule) -> Bool {
  every date: Date {
    if other.has_payment(date) {
      any own: Date { @has_payment(own) and @is_same_payment(date, own) }
    }
  }
}

// Whether `next_date` is one of its payments' dates, or is none.
pub spec fn Schedule.next_date_is_a_payment(self) -> Bool {
  @next_date is not some(next) or @has_payment(next)
}

// Whether `next_date` has gone beyond the payment on that date, which will then never get another
// collection. That's usually weeks before the date itself.
pub spec fn Schedule.is_done_with(self, date: Date) -> Bool {
  @next_date is not some(next) or (date < next and not @is_same_payment(date, next))
}

// ## The payments' dates

// Returns the date of the payment that follows the one on `date`, or none if that's the last.
pub fn Schedule.date_after(self, date: Date) -> Date? {
  claim if result is some(next) {
    next > date and (@last_date is not some(last) or next <= last)
  }

  // It's a payment, and none is skipped.
  claim if @has_payment(date) and result is some(next) { @has_payment(next) }
  claim every later: Date {
    if @has_payment(date) and later > date and @has_payment(later) {
      result is some(next) and next <= later
    }
  }

  next = match @every {
    :week => try date.plus_days(7)
    :month => try date.plus_months(1)
    :quarter => try date.plus_months(3)
    :year => try date.plus_months(12)
    :month_end => end_of_month(try date.plus_months(1))
  }

  if @end_removes(next) { return none }
  if @day is none { next } else { @date_in_month(next) }
}

// The date that a schedule with a day now gives the payment of that date's month. That's its day,
// or `first_date` for the very first payment, but never later than `last_date`.
pub fn Schedule.date_in_month(self, date: Date) -> Date {
  day = @day else panic("a `week` or `month_end` schedule has no day")
  on_day = if month_of(date) == month_of(@first_date) { @first_date } else { date.with_day(day) }
  min(on_day, @last_date else on_day)
}

// ## The end

// Whether the end removes the payment that would fall on that date. If the schedule has a day, that
// goes by the month alone.
fn Schedule.end_removes(self, date: Date) -> Bool {
  if @last_month is some(month) and month_of(date) > month { return true }
  last = @last_date else return false
  if @day is none { date > last } else { month_of(date) > month_of(last) }
}

// Sets both parts of the end. A month that an earlier end has removed stays removed.
pub fn Schedule.set_end(edit self, last_date: Date) {
  // This comes first, since the old end may be that month's payment's date.
  if @day is not none {
    keeps_its_month = @date_in_month(last_date) <= last_date
    month = if keeps_its_month { month_of(last_date) } else { month_of(last_date) - 1 }
    @last_month = min(month, @last_month else month)
  }

  @last_date = last_date
  if @next_date is some(date) and date > last_date { @stop() }
}

// ## A change of day

proof fn any_day_keeps_payments(was: Schedule, kept: Schedule) {
  require was.day is not none and kept.day is not none
  require kept.first_date == was.first_date and kept.every == was.every
  require kept.last_date == was.last_date and kept.last_month == was.last_month
  claim kept.has_payments_of(was)

  prove every date: Date {
    if was.has_payment(date) {
      kept.has_payment(kept.date_in_month(date))
        and kept.is_same_payment(date, kept.date_in_month(date))
    }
  }
}

// Schedules the payments that have no collection yet for another day of their months.
pub fn Schedule.set_day(edit self, day: Day) {
  require @day is not none
  claim if (old self).next_date_is_a_payment() { @next_date_is_a_payment() }

  // No payment is added or removed, and the same ones are still to come.
  claim @has_payments_of(old self) and (old self).has_payments_of(self)
  claim every date: Date {
    if (old self).next_date_is_a_payment() { @is_done_with(date) == (old self).is_done_with(date) }
  }

  @day = day
  @next_date = @next_date.map(next => @date_in_month(next))

  // The first shows that none is removed, and the second that none is added.
  proof any_day_keeps_payments(old self, self)
  proof any_day_keeps_payments(self, old self)
}

// ## Prices

// The amount of the last entry in `amounts` that has begun by that date.
pub spec fn Schedule.price_on(self, date: Date) -> Cents? {
  @amounts.value.filter(price => price.from_date <= date).last()?.amount_cents
}

pub fn Schedule.amount_on(self, date: Date) -> Cents {
  claim @price_on(date) == result

  price = @amounts.value.last_where(price => price.from_date <= date)
    else panic("no payment comes before the first price")
  price.amount_cents
}

proof fn earlier_prices_stand(prices: [Price], from: Date, date: Date) {
  require date < from
  claim prices.filter(price => price.from_date < from).filter(price => price.from_date <= date)
    == prices.filter(price => price.from_date <= date)

  if prices.size > 0 { earlier_prices_stand(prices[..prices.size - 1], from, date) }
}

// Sets the amount of every payment from that date on, in place of any earlier change.
pub fn Schedule.set_amount(edit self, amount_cents: Cents, from_date: Date) {
  claim every date: Date {
    if date >= @first_date and date >= from_date { @price_on(date) == amount_cents }
  }

  claim every date: Date {
    if date < from_date { @price_on(date) == (old self).price_on(date) }
  }

  from = max(from_date, @first_date)
  prove every date: Date {
    if date < from {
      @amounts.value
          .filter(price => price.from_date < from)
          .filter(price => price.from_date <= date)
        == @amounts.value.filter(price => price.from_date <= date)
    }
  } by {
    earlier_prices_stand(@amounts.value, from, date)
  }

  @amounts.value.retain(price => price.from_date < from)
  @amounts.value.push(Price { from_date: from, amount_cents })
}

// ## When a payment gets its collection

// A payment gets its collection this long before its first notice is due.
const lead_time = 24h * 30

pub fn appears_at(date: Date, mandate: Mandate, calendar: Calendar) -> Moment {
  collection.first_notice_at(calendar.on_or_after(date), mandate, calendar) - lead_time
}

pub fn Schedule.set_due_at(edit self, mandate: Mandate, calendar: Calendar) {
  @due_at = @next_date.map(date => appears_at(date, mandate, calendar))
}

// No further payment gets a collection.
pub fn Schedule.stop(edit self) {
  @next_date = none
  @due_at = none
}
