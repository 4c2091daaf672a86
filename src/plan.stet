// A mandate with its schedules, its collections and their notices, as one value. Nothing here reads
// the clock or the database.
import error
import maps
import time { Date }
import ./calendar { Calendar }
import ./collection { Collection, MailError }
import ./mandate { Cents, Currency, Email, Mandate }
import ./notice { Notice }
import ./schedule { Day, Schedule, Terms, appears_at }

pub data Plan {
  mandate: Mandate,
  schedules: Map<Int, Schedule> = Map(),
  collections: Map<Int, Collection> = Map(),
  notices: Map<Int, Notice> = Map(),
}

// Each change loads the whole plan. This allows one collection a week for 38 years.
pub const max_collections = 2_000
const max_schedules = 20

fn Plan.collection(self, id: Int) -> Collection { @collections.get(id) else fail error.not_found() }

fn latest_notice(found: Collection, id: Int, notices: Map<Int, Notice>) -> Notice? {
  latest = notices.get(try found.notice_id) else panic("a collection's notice is in its plan")
  if latest.collection_id != id { panic("a collection's notice is its own") }
  latest
}

fn reschedule_open(
  edit found: Collection,
  id: Int,
  notices: Map<Int, Notice>,
  mandate: Mandate,
  calendar: Calendar,
  now: Moment,
) {
  has_had_notice = notices.any((_, sent) => sent.collection_id == id)
  found.reschedule(latest_notice(found, id, notices), has_had_notice, mandate, calendar, now)
}

fn Plan.reschedule(edit self, id: Int, calendar: Calendar, now: Moment) {
  var found = @collection(id)
  if not found.status.is_open { return }
  reschedule_open(edit found, id, @notices, @mandate, calendar, now)
  @collections[id] = found
}

// Whether a collection that's shown as noticed can be charged as it's shown.
spec fn Plan.keeps_its_word(self, id: Int, calendar: Calendar) -> Bool {
  waiting = @collections.get(id) else return true
  waiting.status != :noticed or @has_announced(id, waiting.amount_cents, waiting.date, calendar)
}

// Whether a collection is waiting for a notice that has been drafted, but neither delivered nor
// bounced.
pub spec fn Plan.is_unconfirmed(self, id: Int) -> Bool {
  @collections.get(id) is some(waiting)
    and waiting.status == :awaiting_notice
    and waiting.notice_id is some(notice_id)
    and @notices.get(notice_id)?.delivery == :unconfirmed
}

pub spec fn Plan.failing_since(self, id: Int) -> Moment? {
  (try @collections.get(id)).mail_failing_since
}

pub spec fn Plan.has_no_stale_failure(self, id: Int) -> Bool {
  shown = @collections.get(id) else return true
  shown.status is :awaiting_notice | :held or shown.shows_no_failure()
}

// Fits every schedule and open collection to these holidays. A notice that they leave too short, or
// whose day they close, is corrected at once.
pub fn Plan.reschedule_all(edit self, calendar: Calendar, now: Moment) {
  // No payer is left believing in a day on which they can't be charged.
  claim succeeds and every id: Int { @keeps_its_word(id, calendar) }

  for _, edit recurring in @schedules {
    if recurring.due_at is not none { recurring.set_due_at(@mandate, calendar) }
  }

  for id, edit waiting in @collections {
    invariant every done: Int {
      if not _rest.has(done) { @keeps_its_word(done, calendar) }
    }

    if waiting.status.is_open {
      reschedule_open(edit waiting, id, @notices, @mandate, calendar, now)
    }
  }
}

// ## What the business does

// A past date is likelier to be a slip than a wish to collect as soon as possible.
fn refuse_past(date: Date, now: Moment) {
  if date < time.date(now) {
    fail error.new(422, "That date has passed.", code: "date_passed")
  }
}

fn with_the_bank() -> error.Error {
  error.conflict("That collection has gone to the bank.", code: "with_the_bank")
}

fn Plan.refuse_if_cancelled(self) {
  if @mandate.is_cancelled {
    fail error.conflict("That mandate has been cancelled.", code: "cancelled")
  }
}

fn Plan.refuse_if_full(self) {
  if @collections.size >= max_collections {
    fail error.conflict("A mandate can have {max_collections} collections.", code: "mandate_full")
  }
}

pub fn Plan.add_collection(
  edit self,
  amount_cents: Cents,
  date: Date,
  calendar: Calendar,
  now: Moment,
) {
  claim succeeds
    == (not @mandate.is_cancelled
      and date >= time.date(now)
      and (old self).collections.size < 2_000)

  // It adds one collection, on the terms that were asked for, and changes no other.
  claim if succeeds { @collections.size == (old self).collections.size + 1 }
  claim every id, kept in @collections {
    if (old self).collections.has(id) {
      (old self).collections.get(id) == some(kept)
    } else {
      kept.amount_cents == amount_cents
        and kept.requested_date == date
        and kept.status == :awaiting_notice
        and kept.schedule_id is none
        and kept.scheduled_date is none
    }
  }

  @refuse_if_cancelled()
  refuse_past(date, now)
  @refuse_if_full()

  var added = Collection { amount_cents, requested_date: date, date }
  added.reschedule(none, has_had_notice: false, @mandate, calendar, now)
  maps.add(edit @collections, added)
}

// Changes a collection's amount, its date or both. If its notice no longer covers it, another is
// due at once, and it's deferred as far as that one needs.
pub fn Plan.revise_collection(
  edit self,
  id: Int,
  amount_cents: Cents?,
  date: Date?,
  calendar: Calendar,
  now: Moment,
) {
  claim succeeds
    == ((old self).collections.get(id) is some(was)
      and was.status.is_open
      and (date is none
        or date == was.requested_date
        or (date is some(moved) and moved >= time.date(now))))

  claim if succeeds and (old self).collections.get(id) is some(was) {
    @collections.get(id) is some(revised)
      and revised.amount_cents == (amount_cents else was.amount_cents)
      and revised.requested_date == (date else was.requested_date)
      and revised.has_own_amount == (was.has_own_amount or revised.amount_cents != was.amount_cents)
      and revised.shifted_date == was.shifted_date
  }

  claim every other: Int {
    if other != id { @collections.get(other) == (old self).collections.get(other) }
  }

  edit found = @collections.get(id) else fail error.not_found()
  if found.status == :cancelled {
    fail error.conflict("That collection has been cancelled.", code: "cancelled")
  }

  if not found.status.is_open { fail with_the_bank() }

  if date is some(moved) and moved != found.requested_date {
    refuse_past(moved, now)
    found.requested_date = moved
  }

  if amount_cents is some(revised) and revised != found.amount_cents {
    found.amount_cents = revised
    found.has_own_amount = true
  }

  @reschedule(id, calendar, now)
}

// One that the bank may have isn't tried again, and stays `submitting` until the bank has answered.
pub fn Plan.cancel_collection(edit self, id: Int) {
  // It's only too late once the bank is known to have the debit.
  claim succeeds == ((old self).collections.get(id) is some(was) and was.status != :submitted)
  claim if succeeds and (old self).collections.get(id) is some(was) {
    @collections.get(id) is some(stopped)
      and if was.status == :submitting {
        stopped.status == :submitting and stopped.cancel_requested
      } else {
        stopped.status == :cancelled and stopped.cancel_requested == was.cancel_requested
      }
  }

  claim every other: Int {
    if other != id { @collections.get(other) == (old self).collections.get(other) }
  }

  edit found = @collections.get(id) else fail error.not_found()
  if found.status == :submitted { fail with_the_bank() }
  found.withdraw()
}

// Cancels the mandate along with every collection that hasn't gone to the bank, and stops its
// schedules.
pub fn Plan.cancel_mandate(edit self) {
  claim @mandate.is_cancelled and every _, left in @collections { not left.status.is_open }

  @mandate.is_cancelled = true
  for _, edit recurring in @schedules { recurring.stop() }
  for _, edit upcoming in @collections {
    if upcoming.status.is_open { upcoming.cancel() }
  }
}

// Sets the address for later notices, and releases the collections that a bounce had held. The same
// address releases them too, as when a full mailbox has been emptied.
pub fn Plan.set_email(edit self, take email: Email, calendar: Calendar, now: Moment) {
  claim @mandate.email == old email and every _, left in @collections { left.status != :held }
  claim every id, left in @collections {
    if (old self).collections.get(id)?.status == :held { left.shows_no_failure() }
  }

  @mandate.email = email
  for _, edit waiting in @collections {
    invariant every id: Int {
      if not _rest.has(id) and (old self).collections.get(id)?.status == :held {
        @collections.get(id) is some(left) and left.notice_id is none and left.shows_no_failure()
      } else {
        @collections.get(id) == (old self).collections.get(id)
      }
    }

    if waiting.status != :held { continue }
    waiting.notice_id = none
    waiting.reschedule(none, has_had_notice: true, @mandate, calendar, now)
  }
}

// ## Schedules

pub spec fn Plan.is_for_payment(self, id: Int, schedule_id: Int, date: Date) -> Bool {
  @collections.get(id) is some(made)
    and made.schedule_id == schedule_id
    and made.scheduled_date == date
}

// Whether a collection's payment won't get another.
pub spec fn Plan.follows_its_schedule(self, id: Int) -> Bool {
  made = @collections.get(id) else return true
  schedule_id = made.schedule_id else return true
  @schedules.get(schedule_id) is some(recurring)
    and made.scheduled_date is some(date)
    and recurring.has_passed(date)
}

// Whether a collection may still be charged, though its payment is dated after its schedule's end.
pub spec fn Plan.outlives_its_end(self, id: Int) -> Bool {
  @collections.get(id) is some(made)
    and not made.is_stopped()
    and made.payment_date() is some(date)
    and made.schedule_id is some(schedule_id)
    and @schedules.get(schedule_id) is some(recurring)
    and recurring.last_date is some(last)
    and date > last
}

// Whether a schedule's next payment, if it has one, is a real one, under a mandate that's in force.
pub spec fn Plan.may_go_on(self, schedule_id: Int) -> Bool {
  recurring = @schedules.get(schedule_id) else return true
  recurring.is_on_track() and (recurring.next_date is none or not @mandate.is_cancelled)
}

pub spec fn Plan.has_sound_schedules(self) -> Bool {
  (every id: Int { @follows_its_schedule(id) })
    and every schedule_id: Int { @may_go_on(schedule_id) }
}

// Adds a schedule under `new_id`, along with the collections whose time has already come.
pub fn Plan.add_schedule(edit self, new_id: Int, terms: Terms, calendar: Calendar, now: Moment) {
  claim succeeds
    == (not @mandate.is_cancelled
      and terms.first_date >= time.date(now)
      and (old self).collections.size < 2_000
      and (old self).schedules.size < 20
      and not (old self).schedules.has(new_id))

  @refuse_if_cancelled()
  refuse_past(terms.first_date, now)
  @refuse_if_full()
  if @schedules.size >= max_schedules {
    fail error.conflict("A mandate can have {max_schedules} schedules.", code: "too_many_schedules")
  }

  maps.insert(edit @schedules, new_id, Schedule(terms))
  @make_collections(new_id, calendar, now)
}

// Whether the collections have gained exactly one for each payment that a schedule has moved past,
// at its date and its price, and are otherwise as they were.
spec fn has_made(
  id: Int,
  was: Schedule,
  left: Schedule,
  before: Map<Int, Collection>,
  after: Map<Int, Collection>,
) -> Bool {
  after.size <= max(before.size, 2_000)
    and (left.next_date is not some(next)
      or (not was.has_passed(next) and (not was.is_on_track() or was.has_payment(next))))
    and (every key: Int {
      if before.has(key) { after.get(key) == before.get(key) }
    })
    and (every key: Int {
      if not before.has(key) and after.get(key) is some(made) {
        made.schedule_id == id
          and made.scheduled_date == made.requested_date
          and made.payment_date() == made.requested_date
          and was.price_on(made.requested_date) == made.amount_cents
          and (not was.is_on_track() or was.has_payment(made.requested_date))
          and not was.has_passed(made.requested_date)
          and left.has_passed(made.requested_date)
          and made.status == :awaiting_notice
          and made.due_at is not none
          and made.notice_id is none
          and not made.cancel_requested
          and not made.has_own_amount
          and made.shifted_date is none
      }
    })
    and (every key: Int, other: Int {
      if not before.has(key)
          and not before.has(other)
          and after.get(key) is some(made)
          and after.get(other) is some(twin)
          and made.scheduled_date == twin.scheduled_date {
        key == other
      }
    })
    and every date: Date {
      if was.is_on_track()
          and was.has_payment(date)
          and not was.has_passed(date)
          and left.has_passed(date) {
        any key: Int {
          not before.has(key) and after.get(key) is some(made) and made.scheduled_date == date
        }
      }
    }
}

// Gives a collection to each of a schedule's payments whose time has come, while there's room. One
// whose date has passed is deferred like any other.
pub fn Plan.make_collections(edit self, id: Int, calendar: Calendar, now: Moment) {
  claim succeeds == (old self).schedules.has(id)

  claim if (old self).schedules.get(id) is some(was) {
    @schedules.get(id) is some(left)
      and left == Schedule { ..was, next_date: left.next_date, due_at: left.due_at }
      and has_made(id, was, left, (old self).collections, @collections)
  }

  // No collection appears before its time.
  claim every other: Int {
    if not (old self).collections.has(other) and @collections.get(other) is some(made) {
      appears_at(made.requested_date, @mandate, calendar) <= now
    }
  }

  claim every other: Int {
    if other != id { @schedules.get(other) == (old self).schedules.get(other) }
  }

  // It only stops at a payment whose time is still to come, which is when its job is next due, or
  // at the mandate's limit.
  claim if @schedules.get(id) is some(left)
      and left.next_date is some(next)
      and @collections.size < 2_000 {
    left.due_at is some(due_at) and due_at > now and due_at == appears_at(next, @mandate, calendar)
  }

  edit found = @schedules.get(id) else fail error.not_found()
  spec was = found
  while found.next_date is some(date)
      and @collections.size < max_collections
      and appears_at(date, @mandate, calendar) <= now {
    invariant found == Schedule { ..was, next_date: found.next_date }
    invariant has_made(id, was, found, (old self).collections, @collections)

    var made = Collection {
      amount_cents: found.amount_on(date),
      requested_date: date,
      date,
      schedule_id: id,
      scheduled_date: date,
    }

    made.reschedule(none, has_had_notice: false, @mandate, calendar, now)
    maps.add(edit @collections, made)
    found.next_date = found.date_after(date)
  }

  found.set_due_at(@mandate, calendar)
  if @collections.size >= max_collections { found.due_at = none }  // It never has room again.
}

// Sets the amount of a schedule's payments from that date on, and revises their collections.
pub fn Plan.set_price(
  edit self,
  id: Int,
  amount_cents: Cents,
  from_date: Date,
  calendar: Calendar,
  now: Moment,
) {
  claim succeeds
    == (not @mandate.is_cancelled and from_date >= time.date(now) and (old self).schedules.has(id))

  claim every date: Date {
    if succeeds and (old self).schedules.get(id) is some(was) and date >= was.first_date {
      @schedules.get(id) is some(changed)
        and changed.price_on(date)
          == if date >= from_date { some(amount_cents) } else { was.price_on(date) }
    }
  }

  claim every other: Int {
    if succeeds and (old self).collections.get(other) is some(was) {
      @collections.get(other) is some(kept)
        and if was.schedule_id == id
            and was.payment_date() is some(date)
            and date >= from_date
            and was.status is not :submitting | :submitted | :cancelled
            and not was.has_own_amount {
              kept.amount_cents == amount_cents and kept.requested_date == was.requested_date
            } else {
              kept == was
            }
    }
  }

  @refuse_if_cancelled()
  refuse_past(from_date, now)
  edit found = @schedules.get(id) else fail error.not_found()
  found.set_amount(amount_cents, from_date)

  for made_id, edit made in @collections {
    if made.schedule_id == id
        and made.payment_date() is some(date)
        and date >= from_date
        and made.status.is_open
        and not made.has_own_amount {
      made.amount_cents = amount_cents
      reschedule_open(edit made, made_id, @notices, @mandate, calendar, now)
    }
  }
}

// The date that a collection is moved to when a schedule gets a new day, unless it stays put.
spec fn shift_of(was: Collection, id: Int, recurring: Schedule, now: Moment) -> Date? {
  (scheduled, first) = (try was.scheduled_date, recurring.first_date)
  is_first = scheduled.year == first.year and scheduled.month == first.month
  on_day = if is_first { first } else { scheduled.with_day(try recurring.day) }
  date = if recurring.last_date is some(last) and on_day > last { last } else { on_day }
  stays = was.schedule_id != id
    or was.status is :submitting | :submitted | :cancelled
    or date < time.date(now)
    or was.requested_date != (was.shifted_date else scheduled)
  if stays or date == was.requested_date { none } else { date }
}

// Whether a collection has been moved to that date, and is still open with a job to come, unless
// it's held. Moving it doesn't end a run of failures to mail it.
spec fn is_shifted(
  was: Collection,
  kept: Collection,
  date: Date,
  notices: Map<Int, Notice>,
) -> Bool {
  moved = Collection {
    ..was,
    requested_date: date,
    shifted_date: date,
    date: kept.date,
    status: kept.status,
    due_at: kept.due_at,
    mail_failing_since: kept.mail_failing_since,
    mail_error: kept.mail_error,
  }

  is_unconfirmed =
    was.notice_id is some(notice_id) and notices.get(notice_id)?.delivery == :unconfirmed
  kept == moved
    and kept.payment_date() == date
    and kept.status.is_open
    and (kept.status == :held or kept.due_at is not none)
    and if was.status == :held and kept.status == :held {
      kept.mail_failing_since == was.mail_failing_since and kept.mail_error == was.mail_error
    } else {
      kept.status == :awaiting_notice or kept.shows_no_failure()
    }
    and (not is_unconfirmed or kept.mail_failing_since == was.mail_failing_since)
}

// Whether `kept` is what should become of a collection when a schedule gets a new day.
spec fn Plan.follows_day(
  self,
  found: Collection?,
  kept: Collection?,
  id: Int,
  now: Moment,
) -> Bool {
  if found is some(was)
      and @schedules.get(id) is some(recurring)
      and shift_of(was, id, recurring, now) is some(date) {
    kept is some(moved) and is_shifted(was, moved, date, @notices)
  } else {
    kept == found
  }
}

fn shift(
  edit made: Collection,
  id: Int,
  date: Date,
  notices: Map<Int, Notice>,
  mandate: Mandate,
  calendar: Calendar,
  now: Moment,
) {
  claim is_shifted(old made, made, date, notices)

  made.requested_date = date
  made.shifted_date = date
  reschedule_open(edit made, id, notices, mandate, calendar, now)
}

// Moves a schedule's collections to the day that it now has.
fn Plan.shift_collections(edit self, id: Int, calendar: Calendar, now: Moment) {
  require @schedules.get(id)?.day is not none
  claim @collections.size == (old self).collections.size
  claim every other: Int {
    @follows_day((old self).collections.get(other), @collections.get(other), id, now)
  }

  recurring = @schedules[id]
  for made_id, edit made in @collections {
    invariant every other: Int {
      if _rest.has(other) {
        @collections.get(other) == (old self).collections.get(other)
      } else {
        @follows_day((old self).collections.get(other), @collections.get(other), id, now)
      }
    }

    if made.schedule_id == id
        and made.scheduled_date is some(scheduled)
        and made.status.is_open
        and made.requested_date == (made.shifted_date else scheduled) {
      date = recurring.date_for(scheduled)
      if date == made.requested_date or date < time.date(now) { continue }
      shift(edit made, made_id, date, @notices, @mandate, calendar, now)
    }
  }
}

// Puts a schedule's payments on another day of the month, and moves their collections there.
pub fn Plan.set_day(edit self, id: Int, day: Day, calendar: Calendar, now: Moment) {
  claim succeeds
    == (not @mandate.is_cancelled
      and (old self).schedules.get(id) is some(was)
      and was.every is not :week | :month_end)

  claim if (old self).schedules.get(id)?.day == day { self == old self }
  claim if succeeds and (old self).schedules.get(id) is some(was) {
    @schedules.get(id) is some(left)
      and left == Schedule { ..was, day, next_date: left.next_date, due_at: left.due_at }
  }

  // It moves just the collections that follow the schedule.
  claim every other: Int {
    if succeeds and (old self).schedules.get(id)?.day != day and (old self).collections.has(other) {
      @follows_day((old self).collections.get(other), @collections.get(other), id, now)
    }
  }

  // No amount changes, and nothing changes that the business has entered or put elsewhere, or that
  // belongs to another schedule.
  claim every other: Int {
    if (old self).collections.get(other) is some(was) {
      @collections.get(other) is some(kept)
        and kept.amount_cents == was.amount_cents
        and (kept == was
          or (was.schedule_id == id
            and was.requested_date == (was.shifted_date else was.scheduled_date)))
    }
  }

  claim every other: Int {
    if other != id { @schedules.get(other) == (old self).schedules.get(other) }
  }

  // No payment is passed over.
  claim every date: Date {
    if succeeds
        and (old self).schedules.get(id) is some(was)
        and was.is_on_track()
        and not was.has_passed(date)
        and @schedules.get(id) is some(left)
        and left.has_payment(date)
        and left.has_passed(date) {
      any other: Int { @is_for_payment(other, id, date) }
    }
  }

  // A new collection has the price for its date, and the next one's time is still to come.
  claim every other: Int {
    if not (old self).collections.has(other) and @collections.get(other) is some(made) {
      made.schedule_id == id
        and made.scheduled_date == made.requested_date
        and @schedules.get(id) is some(left)
        and left.price_on(made.requested_date) == made.amount_cents
    }
  }

  claim if succeeds
      and (old self).schedules.get(id)?.day != day
      and @schedules.get(id) is some(left)
      and left.next_date is some(next)
      and @collections.size < 2_000 {
    left.due_at is some(due_at) and due_at > now and due_at == appears_at(next, @mandate, calendar)
  }

  @refuse_if_cancelled()
  edit found = @schedules.get(id) else fail error.not_found()
  if found.day is none {
    fail error.conflict("That schedule has no day of the month.", code: "has_no_day")
  }

  if found.day == day { return }
  found.set_day(day)
  prove if (old self).has_sound_schedules() { @has_sound_schedules() }
  @shift_collections(id, calendar, now)
  prove if (old self).has_sound_schedules() { @has_sound_schedules() }
  @make_collections(id, calendar, now)
}

// What becomes of a collection when a schedule is ended.
spec fn after_end(found: Collection?, schedule_id: Int, last_date: Date) -> Collection? {
  was = try found
  date = was.payment_date() else return was
  if was.schedule_id != schedule_id or date <= last_date { return was }
  match was.status {
    :submitted | :cancelled => was
    :submitting => Collection { ..was, cancel_requested: true, due_at: was.settled_at() }
    else => Collection {
      ..was,
      status: :cancelled,
      due_at: none,
      mail_failing_since: none,
      mail_error: none,
    }
  }
}

// Ends a schedule, and cancels the collections of its later payments as the business would.
pub fn Plan.end_schedule(edit self, id: Int, last_date: Date) {
  claim succeeds
    == ((old self).schedules.get(id) is some(was)
      and (was.last_date is not some(last) or last_date <= last))

  claim if succeeds { @schedules.get(id)?.last_date == last_date }
  claim if succeeds and (old self).schedules.get(id) is some(was) {
    @schedules.get(id) is some(ended) and ended.is_cut_from(was, last_date)
  }

  claim every other: Int {
    if succeeds {
      @collections.get(other) == after_end((old self).collections.get(other), id, last_date)
    }
  }

  claim every other: Int {
    if succeeds and @collections.get(other)?.schedule_id == id { not @outlives_its_end(other) }
  }

  edit found = @schedules.get(id) else fail error.not_found()
  if found.ends_before(last_date) {
    fail error.conflict("That schedule already ends earlier.", code: "ends_earlier")
  }

  found.set_end(last_date)

  for _, edit made in @collections {
    invariant every other: Int {
      @collections.get(other)
        == if _rest.has(other) {
          (old self).collections.get(other)
        } else {
          after_end((old self).collections.get(other), id, last_date)
        }
    }

    if made.schedule_id == id and made.payment_date() is some(date) and date > last_date {
      made.withdraw()
    }
  }
}

// ## Notices

// All that's needed to mail a notice.
pub data Letter { notice_id: Int, notice: Notice, mandate: Mandate }

// Returns the notice to mail now, if the collection needs one, and makes that its latest. If the
// last try's notice says the same, it's mailed again. Otherwise a new one is saved under `new_id`.
pub fn Plan.draft_notice(
  edit self,
  id: Int,
  new_id: Int,
  calendar: Calendar,
  now: Moment,
) -> Letter? {
  // It has the exact amount, and the earliest business day that a notice sent today allows.
  claim if succeeds and result is some(letter) {
    (old self).collections.get(id) is some(was)
      and letter.notice.amount_cents == was.amount_cents
      and calendar.is_first_allowed(
        letter.notice.date,
        was.requested_date,
        time.date(now),
        @mandate.notice_days,
      )
  }

  // What's mailed is what's on record.
  claim if succeeds and result is some(letter) {
    @notices.get(letter.notice_id) == some(letter.notice)
      and @collections.get(id) is some(drafted)
      and drafted.notice_id == letter.notice_id
  }

  // It's this collection's notice, and goes to the mandate's payer with the mandate's terms.
  claim if succeeds and result is some(letter) {
    letter.notice.collection_id == id
      and letter.notice.email == @mandate.email
      and letter.mandate == @mandate
  }

  // A collection that's left waiting for a notice gets one, and stays due in case this try fails.
  claim if (old self).collections.has(id) and not (old self).notices.has(new_id) { succeeds }
  claim if succeeds and result is not none { @collections.get(id)?.due_at == now }
  claim if succeeds {
    (result is not none) == (@collections.get(id)?.status == :awaiting_notice)
  }

  @reschedule(id, calendar, now)
  var found = @collection(id)
  if found.status != :awaiting_notice { return none }

  draft = Notice {
    collection_id: id,
    email: @mandate.email,
    amount_cents: found.amount_cents,
    date: found.date,
    requested_date: found.requested_date,
  }

  if found.notice_id is some(notice_id) and @notices.get(notice_id) == some(draft) {
    return Letter { notice_id, notice: draft, mandate: @mandate }
  }

  maps.insert(edit @notices, new_id, draft)
  found.notice_id = new_id
  found.due_at = now  // A change to the holidays may have just put its time off.
  @collections[id] = found
  Letter { notice_id: new_id, notice: draft, mandate: @mandate }
}

spec fn Plan.has_notice(self, notice_id: Int) -> Bool {
  @notices.get(notice_id) is some(sent) and @collections.has(sent.collection_id)
}

// Records that the relay accepted a notice. If the collection changed meanwhile, or the mail took
// so long that its date is now too soon, another notice falls due.
pub fn Plan.record_delivery(
  edit self,
  notice_id: Int,
  sent_at: Moment,
  calendar: Calendar,
  now: Moment,
) {
  claim succeeds == (old self).has_notice(notice_id)
  claim if succeeds and (old self).notices.get(notice_id)?.delivery == :unconfirmed {
    @notices.get(notice_id) is some(sent)
      and sent.delivery == :delivered
      and sent.sent_at == sent_at
  }

  claim every other: Int {
    if other != notice_id { @notices.get(other) == (old self).notices.get(other) }
  }

  claim every id: Int {
    if (old self).collections.get(id) is some(was) and not was.status.is_open {
      @collections.get(id) == some(was)
    }
  }

  edit sent = @notices.get(notice_id) else fail error.not_found()
  if sent.delivery == :unconfirmed {
    sent.delivery = :delivered
    sent.sent_at = sent_at
  }

  id = sent.collection_id
  @reschedule(id, calendar, now)
}

// Records that a try to mail a collection's notice has just failed, and that another will follow.
pub fn Plan.record_mail_failure(
  edit self,
  id: Int,
  reason: MailError,
  calendar: Calendar,
  now: Moment,
) {
  // It's neither a delivery nor a bounce.
  claim @notices == (old self).notices

  // A collection that still waits for that notice shows it, and the time of the first in its run.
  claim if (old self).is_unconfirmed(id) and (old self).collections.get(id) is some(was) {
    @collections.get(id) is some(failing)
      and failing.status == :awaiting_notice
      and failing.mail_error == reason
      and failing.mail_failing_since == (was.mail_failing_since else now)
  }

  claim if succeeds and (old self).has_no_stale_failure(id) { @has_no_stale_failure(id) }
  claim every other: Int {
    if other != id { @collections.get(other) == (old self).collections.get(other) }
  }

  edit found = @collections.get(id) else fail error.not_found()
  if found.status != :awaiting_notice { return }
  found.mail_failing_since = found.mail_failing_since else now
  found.mail_error = reason
  @reschedule(id, calendar, now)
}

// A bounce is final, even if it's reported before the relay's acceptance has been recorded.
pub fn Plan.record_bounce(edit self, notice_id: Int, calendar: Calendar, now: Moment) {
  claim succeeds == (old self).has_notice(notice_id)
  claim if succeeds { @notices.get(notice_id)?.delivery == :bounced }
  claim every id, left in @collections {
    if left.status == :held and (old self).collections.get(id)?.status != :held {
      left.shows_no_failure()
    }
  }

  edit sent = @notices.get(notice_id) else fail error.not_found()
  sent.delivery = :bounced
  id = sent.collection_id
  @reschedule(id, calendar, now)
}

// The relay's final refusal is a bounce, except that a collection that it holds shows why.
pub fn Plan.record_refusal(
  edit self,
  notice_id: Int,
  reason: MailError,
  refused_at: Moment,
  calendar: Calendar,
  now: Moment,
) {
  claim succeeds == (old self).has_notice(notice_id)
  claim if succeeds { @notices.get(notice_id)?.delivery == :bounced }
  claim every id, left in @collections {
    if left.status == :held
        and (old self).collections.get(id) is some(was)
        and was.status != :held {
      left.mail_error == reason
        and left.mail_failing_since == (was.mail_failing_since else refused_at)
    }
  }

  claim every id, left in @collections {
    (old self).collections.get(id) is some(was) and left.notice_id == was.notice_id
  }

  id = (@notices.get(notice_id) else fail error.not_found()).collection_id
  was = @collection(id)
  @record_bounce(notice_id, calendar, now)
  edit found = @collections[id]
  if found.status == :held and was.status != :held {
    found.mail_failing_since = was.mail_failing_since else refused_at
    found.mail_error = reason
  }
}

// ## Submission

// Only `begin_submission` makes one, so the bank can't be sent anything else.
pub type Debit {
  pub readonly collection_id: Int,
  pub readonly amount_cents: Cents,
  pub readonly currency: Currency,
  pub readonly date: Date,
}

pub type BankCall = submit(Debit) | look_up(collection_id: Int)

// Whether the payer has been told, in time, that about this much will be collected on this date.
pub spec fn Plan.has_announced(
  self,
  id: Int,
  amount_cents: Int,
  date: Date,
  calendar: Calendar,
) -> Bool {
  @collections.get(id) is some(charged)
    and charged.notice_id is some(notice_id)
    and @notices.get(notice_id) is some(told)
    and told.collection_id == id
    and told.delivery == :delivered
    and told.sent_at is some(sent_at)
    and calendar.allows(date.day_number(), time.date(sent_at), @mandate.notice_days)
    and told.date == date
    and (amount_cents - told.amount_cents).abs()
      <= told.amount_cents * @mandate.tolerance_percent.units / 10_000
}

// Returns what to ask of the bank now, if anything. Every try comes through here, so a repeat has
// to meet the same rules as the first.
pub fn Plan.begin_submission(edit self, id: Int, calendar: Calendar, now: Moment) -> BankCall? {
  claim if succeeds and result is some(:submit(debit)) {
    debit.collection_id == id
      and debit.date == time.date(now)
      and debit.currency == @mandate.currency
      and (old self).has_announced(id, debit.amount_cents, debit.date, calendar)
  }

  // It's for the collection's amount, and never for one that's been cancelled or already collected.
  // From here on, it can't be revised, or cancelled outright.
  claim if succeeds and result is some(:submit(debit)) {
    (old self).collections.get(id) is some(was)
      and was.status != :cancelled
      and was.status != :submitted
      and not was.cancel_requested
      and not @mandate.is_cancelled
      and was.amount_cents == debit.amount_cents
      and was.requested_date <= debit.date
      and @collections.get(id)?.status == :submitting
  }

  // It's been deferred no further than its notice needs, if these holidays give that notice the
  // date that `draft_notice` did.
  claim every drafted_on: Date {
    if succeeds
        and result is some(:submit(debit))
        and (old self).collections.get(id) is some(was)
        and was.notice_id is some(notice_id)
        and @notices.get(notice_id) is some(told)
        and told.sent_at is some(sent_at)
        and drafted_on <= time.date(sent_at)
        and calendar.is_first_allowed(
          told.date, told.requested_date, drafted_on, @mandate.notice_days,
        ) {
      calendar.is_first_allowed(
        debit.date,
        was.requested_date,
        time.date(sent_at),
        @mandate.notice_days,
      )
    }
  }

  // A collection that has been announced for today, and hasn't moved since, does go to the bank.
  claim if (old self).collections.get(id) is some(was)
      and was.status is :noticed | :submitting
      and not was.cancel_requested
      and not @mandate.is_cancelled
      and (old self).has_announced(id, was.amount_cents, time.date(now), calendar)
      and was.notice_id is some(notice_id)
      and (old self).notices.get(notice_id) is some(told)
      and told.requested_date == was.requested_date
      and was.requested_date <= told.date {
    succeeds and result is some(:submit(_))
  }

  // The bank is only asked whether it has a debit once it can no longer take that debit.
  claim if succeeds and result is some(:look_up(asked)) {
    asked == id
      and (old self).collections.get(id) is some(was)
      and was.status == :submitting
      and now >= was.date.start_of_day() + 24h + 10m
  }

  // It touches no other collection, and marks this one only if it's announced for today.
  claim every other: Int {
    if other != id { @collections.get(other) == (old self).collections.get(other) }
  }

  claim if succeeds
      and @collections.get(id) is some(charged)
      and charged.status == :submitting
      and (old self).collections.get(id)?.status != :submitting {
    charged.date == time.date(now)
      and @has_announced(id, charged.amount_cents, charged.date, calendar)
  }

  @reschedule(id, calendar, now)
  latest = latest_notice(@collection(id), id, @notices)
  edit found = @collections.get(id) else fail error.not_found()
  if found.status != :noticed and found.status != :submitting { return none }

  today = time.date(now)
  if found.may_submit(latest, @mandate, calendar, today) {
    found.status = :submitting
    return :submit(Debit {
      collection_id: id,
      amount_cents: found.amount_cents,
      currency: @mandate.currency,
      date: today,
    })
  }

  if found.status == :noticed { return none }  // Its day is still to come.

  // An earlier try ended in doubt, and it mustn't be repeated. The bank can settle that once the
  // day is over.
  settled_at = found.settled_at()
  if now >= settled_at { return :look_up(id) }
  found.due_at = settled_at
  none
}

// If the bank never got the debit, its date has passed, so it needs a new notice, unless it has
// been cancelled meanwhile.
pub fn Plan.end_submission(edit self, id: Int, bank_has_it: Bool, calendar: Calendar, now: Moment) {
  claim succeeds == ((old self).collections.get(id)?.status == :submitting)
  claim if succeeds { (@collections.get(id)?.status == :submitted) == bank_has_it }
  claim if succeeds and (old self).collections.get(id) is some(was) {
    (@collections.get(id)?.status == :cancelled)
      == (not bank_has_it and (was.cancel_requested or @mandate.is_cancelled))
  }

  claim every other: Int {
    if other != id { @collections.get(other) == (old self).collections.get(other) }
  }

  edit found = @collections.get(id) else fail error.not_found()
  if found.status != :submitting { fail error.other("only its own job ends a submission") }
  found.status = if bank_has_it {
    :submitted
  } else if found.cancel_requested or @mandate.is_cancelled {
    :cancelled
  } else {
    :awaiting_notice
  }

  found.due_at = none
  @reschedule(id, calendar, now)
}
