// A mandate and its collections, as one value. Nothing here reads the clock or the database.
import error
import maps
import time { Date }
import ./calendar { Calendar }
import ./collection { Collection }
import ./mandate { Cents, Mandate }

pub data Plan { mandate: Mandate, collections: Map<Int, Collection> = Map() }

// Each change loads the whole plan. This allows one collection a week for 38 years.
const max_collections = 2_000

// A past date is likelier to be a slip than a wish to collect as soon as possible.
fn refuse_past(date: Date, now: Moment) {
  if date < time.date(now) {
    fail error.new(422, "That date has passed.", code: "date_passed")
  }
}

pub fn Plan.add_collection(
  edit self,
  amount_cents: Cents,
  date: Date,
  calendar: Calendar,
  now: Moment,
) {
  refuse_past(date, now)
  if @collections.size >= max_collections {
    fail error.conflict("A mandate can have {max_collections} collections.", code: "mandate_full")
  }

  var added = Collection { amount_cents, requested_date: date, date }
  added.reschedule(@mandate, calendar, now)
  maps.add(edit @collections, added)
}

pub fn Plan.cancel_collection(edit self, id: Int) {
  claim if succeeds { @collections.get(id)?.status == :cancelled }

  edit found = @collections.get(id) else fail error.not_found()
  if found.status != :cancelled { found.cancel() }
}
