// One payment that's to be collected under a mandate, and what happens to it next.
import json { Json }
import sql { Row }
import time { Date }
import ./calendar { Calendar }
import ./mandate { Cents, Mandate }

pub type Status = awaiting_notice | cancelled
pub Status is Json, Row

pub data Collection is Row {
  amount_cents: Cents,
  requested_date: Date,
  date: Date,  // When it's expected to be collected, which is later if it has been deferred.
  status: Status = :awaiting_notice,
}

// Works out the date of a collection that hasn't ended.
pub fn Collection.reschedule(edit self, mandate: Mandate, calendar: Calendar, now: Moment) {
  @date = calendar.first_allowed(@requested_date, time.date(now), mandate.notice_days)
}

pub fn Collection.cancel(edit self) { @status = :cancelled }
