import ./samples

// Returns the dates of up to `count` payments, with spaces between them.
fn payment_dates(
  every: Interval,
  first: Str,
  count: Int,
  last: Str? = none,
  day: Day? = none,
) -> Text {
  var schedule = Schedule(Terms {
    amount_cents: 100,
    first_date: samples.date(first),
    every,
    last_date: last.map(text => samples.date(text)),
  })

  if day is some(new_day) { schedule.set_day(new_day) }

  var dates: List<Date> = [schedule.first_date]
  while dates.size < count {
    dates.push(schedule.date_after(dates[dates.size - 1]) else break)
  }

  dates.map(date => "{date}").join(" ")
}

test "payments keep the first one's day of the month, or take the last day of a short month" {
  expect payment_dates(:month_end, "2027-04-30", 3) == "2027-04-30 2027-05-31 2027-06-30"
  expect payment_dates(:month, "2027-04-30", 3) == "2027-04-30 2027-05-30 2027-06-30"
  expect payment_dates(:quarter, "2027-11-30", 3) == "2027-11-30 2028-02-29 2028-05-30"
  expect payment_dates(:year, "2028-02-29", 5)
    == "2028-02-29 2029-02-28 2030-02-28 2031-02-28 2032-02-29"
}

test "on a new day, the later payments take the last day of a short month, and go back to the day" {
  expect payment_dates(:month, "2028-01-05", 4, day: 31)
    == "2028-01-05 2028-02-29 2028-03-31 2028-04-30"
  expect payment_dates(:month, "2028-01-31", 3, day: 1) == "2028-01-31 2028-02-01 2028-03-01"
  expect payment_dates(:year, "2027-02-10", 3, day: 30) == "2027-02-10 2028-02-29 2029-02-28"
  expect payment_dates(:month, "9999-11-01", 3, day: 31) == "9999-11-01 9999-12-31"
}

test "payments go up to and including the last date" {
  expect payment_dates(:week, "2027-03-05", 9, "2027-03-19") == "2027-03-05 2027-03-12 2027-03-19"
  expect payment_dates(:week, "2027-03-05", 9, "2027-03-18") == "2027-03-05 2027-03-12"
  expect payment_dates(:week, "2027-03-05", 9, "2027-03-05") == "2027-03-05"
}

test "payments stop where the calendar does" {
  expect payment_dates(each(Interval.all), "9999-12-31", 2) == "9999-12-31"
}

// Finds the same dates by walking through the days and counting the months as they begin.
fn dates_by_walking(every: Interval, first: Date, last: Date) -> List<Date> {
  var dates = List<Date>(), months = 0
  for days, day in first.through(last) {
    if days > 0 and day.day == 1 { months += 1 }
    ends_month = day.plus_days(1)?.day == 1
    is_the_day = day.day == first.day or (ends_month and day.day < first.day)
    is_payment = match every {
      :week => days % 7 == 0
      :month => is_the_day
      :quarter => is_the_day and months % 3 == 0
      :year => is_the_day and months % 12 == 0
      :month_end => ends_month
    }

    if is_payment { dates.push(day) }
  }

  dates
}

test "from any day of a leap year, the payments are those that a walk through the days finds" {
  every = each(Interval.all)
  last = samples.date("2032-03-31")
  for first in samples.date("2028-01-01").through(samples.date("2028-12-31")) {
    if every == :month_end and not is_month_end(first) { continue }
    expect payment_dates(every, "{first}", 999, "{last}")
      == dates_by_walking(every, first, last).map(date => "{date}").join(" ")
  }
}
