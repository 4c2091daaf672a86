import ./samples { march }

fn plain() -> Calendar { Calendar([]) }
fn easter() -> Calendar { Calendar([march(29), march(26), march(26)]) }

test "a date that leaves enough notice is kept" {
  expect plain().first_allowed(march(4), march(1), 3) == march(4)
  expect plain().first_allowed(march(19), march(1), 3) == march(19)
}

test "a date that leaves too little is deferred" {
  expect plain().first_allowed(march(3), march(1), 3) == march(4)
  expect plain().first_allowed(march(1), march(3), 3) == march(8)
}

test "weekends and holidays are neither counted nor collected on" {
  expect plain().first_allowed(march(13), march(1), 3) == march(15)
  expect easter().first_allowed(march(26), march(1), 3) == march(30)
  expect easter().first_allowed(march(25), march(24), 3) == march(31)
  expect easter().on_or_after(march(26)) == march(30)
  expect easter().days_before(march(31), 3) == march(24)
}

test "a notice that's sent at the weekend counts from Monday" {
  expect plain().first_allowed(march(1), march(5), 3) == march(10)
  expect plain().first_allowed(march(1), march(each(6, 7, 8)), 3) == march(11)
}

test "the days of the week agree with the library's" (date: Date) {
  expect plain().is_open(date.day_number()) == (date.weekday() <= 5)
}

type MarchDay = Int where 1 <= it <= 31
type Period = Int where 1 <= it <= 365

test "counting back finds the last day for a notice" (
  holidays: List<MarchDay>,
  day: MarchDay,
  period: Period,
) {
  calendar = Calendar(holidays.map(march))
  date = calendar.on_or_after(march(day))
  last_day = calendar.days_before(date, period)
  expect calendar.first_allowed(march(day), last_day, period) == date

  too_late = last_day.plus_days(1) else panic("it's far from the year 9999")
  expect calendar.first_allowed(march(day), too_late, period) > date
}
