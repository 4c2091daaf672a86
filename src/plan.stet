// A mandate with its schedules, its collections and their notices, as one value. Nothing here reads
// the clock or the database. Each part has the changes on one subject, and this file has what they
// share.
part plan/charging, plan/notices, plan/collections, plan/schedules, plan/schedule_changes
part plan/specs

import error
import maps
import time { Date }
import ./calendar { Calendar }
import ./collection { Collection, MailError, MailFailure }
import ./mandate { Cents, Currency, Email, Mandate }
import ./notice { Notice }
import ./schedule { Day, Schedule, Terms, appears_at }

pub data Plan {
  mandate: Mandate,
  schedules: Map<Int, Schedule> = Map(),
  collections: Map<Int, Collection> = Map(),
  notices: Map<Int, Notice> = Map(),
}

// Each change loads the whole plan. This allows one collection a week for 38 years.
pub const max_collections = 2_000

fn Plan.collection(self, id: Int) -> Collection { @collections.get(id) else fail error.not_found() }

// ## Rescheduling

fn latest_notice(found: Collection, id: Int, notices: Map<Int, Notice>) -> Notice? {
  latest = notices.get(try found.notice_id) else panic("a collection's notice is in its plan")
  if latest.collection_id != id { panic("a collection's notice is its own") }
  latest
}

fn reschedule_open(
  edit found: Collection,
  id: Int,
  notices: Map<Int, Notice>,
  mandate: Mandate,
  calendar: Calendar,
  now: Moment,
  failure: MailFailure? = none,
) {
  has_had_notice = notices.any((_, sent) => sent.collection_id == id)
  latest = latest_notice(found, id, notices)
  found.reschedule(latest, has_had_notice, mandate, calendar, now, failure)
}

fn Plan.reschedule(
  edit self,
  id: Int,
  calendar: Calendar,
  now: Moment,
  failure: MailFailure? = none,
) {
  var found = @collection(id)
  if not found.status.is_open { return }
  reschedule_open(edit found, id, @notices, @mandate, calendar, now, failure)
  @collections[id] = found
}

// Whether a collection that's shown as noticed can be charged as it's shown.
spec fn Plan.keeps_its_word(self, id: Int, calendar: Calendar) -> Bool {
  waiting = @collections.get(id) else return true
  waiting.status != :noticed or @has_announced(id, waiting.amount_cents, waiting.date, calendar)
}

// Fits every schedule and open collection to these holidays. A notice that they leave too short, or
// whose day they close, is corrected at once.
pub fn Plan.reschedule_all(edit self, calendar: Calendar, now: Moment) {
  // No payer is left believing in a day on which they can't be charged.
  claim succeeds and every id: Int { @keeps_its_word(id, calendar) }

  for _, edit recurring in @schedules {
    if recurring.due_at is not none { recurring.set_due_at(@mandate, calendar) }
  }

  for id, edit waiting in @collections {
    invariant every done: Int {
      if not _rest.has(done) { @keeps_its_word(done, calendar) }
    }

    if waiting.status.is_open {
      reschedule_open(edit waiting, id, @notices, @mandate, calendar, now)
    }
  }
}

// ## Refusing a request

// A past date is likelier to be a slip than a wish to collect as soon as possible.
fn refuse_past(date: Date, now: Moment) {
  if date < time.date(now) {
    fail error.new(422, "That date has passed.", code: "date_passed")
  }
}

fn Plan.refuse_if_cancelled(self) {
  if @mandate.is_cancelled {
    fail error.conflict("That mandate has been cancelled.", code: "cancelled")
  }
}

fn Plan.refuse_if_full(self) {
  if @collections.size >= max_collections {
    fail error.conflict("A mandate can have {max_collections} collections.", code: "mandate_full")
  }
}
