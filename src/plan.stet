// A mandate with its collections and their notices, as one value. Nothing here reads the clock or
// the database.
import error
import maps
import time { Date }
import ./calendar { Calendar }
import ./collection { Collection }
import ./mandate { Cents, Mandate }
import ./notice { Notice }

pub data Plan {
  mandate: Mandate,
  collections: Map<Int, Collection> = Map(),
  notices: Map<Int, Notice> = Map(),
}

// Each change loads the whole plan. This allows one collection a week for 38 years.
const max_collections = 2_000

fn Plan.collection(self, id: Int) -> Collection { @collections.get(id) else fail error.not_found() }

fn Plan.latest_notice(self, of: Collection) -> Notice? {
  @notices.get(try of.notice_id) else panic("a collection's notice is in the same plan")
}

fn Plan.reschedule(edit self, id: Int, calendar: Calendar, now: Moment) {
  var found = @collection(id)
  if not found.status.is_open { return }
  found.reschedule(@latest_notice(found), @mandate, calendar, now)
  @collections[id] = found
}

// ## What the business does

// A past date is likelier to be a slip than a wish to collect as soon as possible.
fn refuse_past(date: Date, now: Moment) {
  if date < time.date(now) {
    fail error.new(422, "That date has passed.", code: "date_passed")
  }
}

pub fn Plan.add_collection(
  edit self,
  amount_cents: Cents,
  date: Date,
  calendar: Calendar,
  now: Moment,
) {
  refuse_past(date, now)
  if @collections.size >= max_collections {
    fail error.conflict("A mandate can have {max_collections} collections.", code: "mandate_full")
  }

  var added = Collection { amount_cents, requested_date: date, date }
  added.reschedule(none, @mandate, calendar, now)
  maps.add(edit @collections, added)
}

pub fn Plan.cancel_collection(edit self, id: Int) {
  claim if succeeds { @collections.get(id)?.status == :cancelled }

  edit found = @collections.get(id) else fail error.not_found()
  if found.status != :cancelled { found.cancel() }
}

// ## Notices

// All that's needed to mail a notice.
pub data Letter { notice_id: Int, notice: Notice, mandate: Mandate }

// Returns the notice to mail now, if the collection needs one, and makes that its latest. If the
// last try's notice says the same, it's mailed again. Otherwise a new one is saved under `new_id`.
pub fn Plan.draft_notice(
  edit self,
  id: Int,
  new_id: Int,
  calendar: Calendar,
  now: Moment,
) -> Letter? {
  // It has the exact amount, and the earliest business day that a notice sent today allows.
  claim if succeeds and result is some(letter) {
    (old self).collections.get(id) is some(was)
      and letter.notice.amount_cents == was.amount_cents
      and calendar.is_first_allowed(
        letter.notice.date,
        was.requested_date,
        time.date(now),
        @mandate.notice_days,
      )
  }

  // What's mailed is what's on record.
  claim if succeeds and result is some(letter) {
    @notices.get(letter.notice_id) == some(letter.notice)
      and @collections.get(id) is some(drafted)
      and drafted.notice_id == letter.notice_id
  }

  @reschedule(id, calendar, now)
  var found = @collection(id)
  if found.status != :awaiting_notice { return none }

  draft = Notice {
    collection_id: id,
    email: @mandate.email,
    amount_cents: found.amount_cents,
    date: found.date,
    requested_date: found.requested_date,
  }

  if found.notice_id is some(notice_id) and @notices.get(notice_id) == some(draft) {
    return Letter { notice_id, notice: draft, mandate: @mandate }
  }

  maps.insert(edit @notices, new_id, draft)
  found.notice_id = new_id
  @collections[id] = found
  Letter { notice_id: new_id, notice: draft, mandate: @mandate }
}

// Records that the relay accepted a notice. If the collection changed meanwhile, or the mail took
// so long that its date is now too soon, another notice falls due.
pub fn Plan.record_delivery(
  edit self,
  notice_id: Int,
  sent_at: Moment,
  calendar: Calendar,
  now: Moment,
) {
  edit sent = @notices.get(notice_id) else fail error.not_found()
  if sent.delivery == :unconfirmed {
    sent.delivery = :delivered
    sent.sent_at = sent_at
  }

  id = sent.collection_id
  @reschedule(id, calendar, now)
}
