// Values that several files' tests use.
import time { Date }
import ./mandate { Mandate, NoticeDays }

// March 1, 2027 is a Monday.
pub fn march(day: Int) -> Date { Date.of(2027, 3, day) else panic("March has no day {day}") }

pub fn date(text: Str) -> Date { Date.parse(text) else panic("{text} isn't a date") }

pub fn anns_mandate(notice_days: NoticeDays = 3) -> Mandate {
  Mandate {
    payer_name: "Ann Lee",
    email: "ann@example.com",
    currency: "EUR",
    notice_days,
    tolerance_percent: 2.5,
  }
}
