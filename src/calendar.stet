// Business days, which are Monday to Friday in UTC, apart from the holidays.
import time { Date }

// Inside this module a day is its number, where 0 is Thursday, January 1, 1970.
pub type Calendar { holidays: Set<Int> }

pub fn Calendar.new(holidays: [Date]) -> Calendar {
  Calendar { holidays: Set.of(holidays.map(holiday => Int(holiday.day_number()))) }
}

pub spec fn Calendar.is_business_day(self, day: Int) -> Bool {
  (day + 3).floor_mod(7) < 5 and not @holidays.has(day)
}

// Counts `from` but not `until`. So a notice that's sent on a Saturday gains nothing on one that's
// sent on the Monday after.
pub spec fn Calendar.business_days(self, from: Int, until: Int) -> Int {
  decreases until - from
  claim result >= 0

  if until <= from { return 0 }
  @business_days(from, until - 1) + Int(@is_business_day(until - 1))
}

// Whether a notice that's sent on `sent_on` is in time for a collection on `day`.
pub spec fn Calendar.allows(self, day: Int, sent_on: Date, notice_days: Int) -> Bool {
  @is_business_day(day) and @business_days(sent_on.day_number(), day) >= notice_days
}

// Whether `date` is the first day, from `wanted` on, that such a notice allows.
pub spec fn Calendar.is_first_allowed(
  self,
  date: Date,
  wanted: Date,
  sent_on: Date,
  notice_days: Int,
) -> Bool {
  date.day_number() >= wanted.day_number()
    and @allows(date.day_number(), sent_on, notice_days)
    and every day in Int(wanted.day_number())..date.day_number() {
      not @allows(day, sent_on, notice_days)
    }
}

fn Calendar.is_open(self, day: Int) -> Bool {
  claim result == @is_business_day(day)

  weekday = (day + 4).floor_mod(7)  // 0 is Sunday.
  weekday != 0 and weekday != 6 and not @holidays.has(day)
}

// Returns the date of a collection that's wanted on `wanted`, if its notice is sent on `sent_on`.
pub fn Calendar.first_allowed(self, wanted: Date, sent_on: Date, notice_days: Int) -> Date {
  require notice_days >= 1
  claim @is_first_allowed(result, wanted, sent_on, notice_days)

  // However the holidays fall, the payer has at least that many days, and is never charged early.
  claim time.days_between(sent_on, result) >= notice_days and result >= wanted

  sent = Int(sent_on.day_number())
  var period_end = sent, passed = 0
  while passed < notice_days {
    invariant period_end >= sent + passed and passed == @business_days(sent, period_end)
    invariant every earlier: Int {
      if earlier < period_end { @business_days(sent, earlier) < notice_days }
    }

    if @is_open(period_end) { passed += 1 }
    period_end += 1
  }

  start = max(period_end, wanted.day_number())
  var day = start
  while not @is_open(day) {
    invariant day >= start and every earlier in start..day { not @is_business_day(earlier) }

    day += 1
  }

  Date.from_day_number(day)
}

pub fn Calendar.is_in_time(self, sent_on: Date, date: Date, notice_days: Int) -> Bool {
  require notice_days >= 1
  claim result == @allows(date.day_number(), sent_on, notice_days)

  @first_allowed(date, sent_on, notice_days) == date
}

// Returns `date` if it's a business day, and otherwise the next one.
pub fn Calendar.on_or_after(self, date: Date) -> Date {
  claim result >= date and @is_business_day(result.day_number())
  claim every day in Int(date.day_number())..result.day_number() { not @is_business_day(day) }

  var day = Int(date.day_number())
  while not @is_open(day) { day += 1 }

  Date.from_day_number(day)
}

// Returns the business day that's `count` business days before `date`.
pub fn Calendar.days_before(self, date: Date, count: Int) -> Date {
  claim if count >= 0 {
    @business_days(result.day_number(), date.day_number()) == count
  }

  var day = Int(date.day_number()), passed = 0
  while passed < count {
    invariant day <= date.day_number() and passed == @business_days(day, date.day_number())

    day -= 1
    if @is_open(day) { passed += 1 }
  }

  Date.from_day_number(day)
}
