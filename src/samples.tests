// Values that several files' tests use.
import time { Date }

// March 1, 2027 is a Monday.
pub fn march(day: Int) -> Date { Date.of(2027, 3, day) else panic("March has no day {day}") }

pub fn date(text: Str) -> Date { Date.parse(text) else panic("{text} isn't a date") }
