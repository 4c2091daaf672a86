// Changing a schedule's price, its day or its end, and what that does to its collections.
part of plan

// ## A new price

// Sets the amount of a schedule's payments from that date on, and revises their collections.
pub fn Plan.set_price(
  edit self,
  id: Int,
  amount_cents: Cents,
  from_date: Date,
  calendar: Calendar,
  now: Moment,
) {
  claim succeeds
    == (not @mandate.is_cancelled and from_date >= time.date(now) and (old self).schedules.has(id))

  claim every date: Date {
    if succeeds and (old self).schedules.get(id) is some(was) and date >= was.first_date {
      @schedules.get(id) is some(changed)
        and changed.price_on(date)
          == if date >= from_date { some(amount_cents) } else { was.price_on(date) }
    }
  }

  claim every other: Int {
    if succeeds and (old self).collections.get(other) is some(was) {
      @collections.get(other) is some(kept)
        and if was.schedule_id == id
            and was.payment_date() is some(date)
            and date >= from_date
            and was.status is not :submitting | :submitted | :cancelled
            and not was.has_own_amount {
              kept.amount_cents == amount_cents and kept.requested_date == was.requested_date
            } else {
              kept == was
            }
    }
  }

  @refuse_if_cancelled()
  refuse_past(from_date, now)
  edit found = @schedules.get(id) else fail error.not_found()
  found.set_amount(amount_cents, from_date)

  for made_id, edit made in @collections {
    if made.schedule_id == id
        and made.payment_date() is some(date)
        and date >= from_date
        and made.status.is_open
        and not made.has_own_amount {
      made.amount_cents = amount_cents
      reschedule_open(edit made, made_id, @notices, @mandate, calendar, now)
    }
  }
}

// ## A change of day

// The date that a change of day moves a collection to, unless it stays put.
spec fn date_after_day_change(was: Collection, id: Int, recurring: Schedule, now: Moment) -> Date? {
  (scheduled, first) = (try was.scheduled_date, recurring.first_date)
  is_first = scheduled.year == first.year and scheduled.month == first.month
  on_day = if is_first { first } else { scheduled.with_day(try recurring.day) }
  date = if recurring.last_date is some(last) and on_day > last { last } else { on_day }
  stays = was.schedule_id != id
    or was.status is :submitting | :submitted | :cancelled
    or date < time.date(now)
    or was.requested_date != (was.shifted_date else scheduled)
  if stays or date == was.requested_date { none } else { date }
}

// Whether a collection has been moved to that date, and is still open with a job to come, unless
// it's held. Moving it doesn't end a run of failures to mail it.
spec fn is_moved_to(
  was: Collection,
  kept: Collection,
  date: Date,
  notices: Map<Int, Notice>,
) -> Bool {
  moved = Collection {
    ..was,
    requested_date: date,
    shifted_date: date,
    date: kept.date,
    status: kept.status,
    due_at: kept.due_at,
    mail_failing_since: kept.mail_failing_since,
    mail_error: kept.mail_error,
  }

  is_unconfirmed =
    was.notice_id is some(notice_id) and notices.get(notice_id)?.delivery == :unconfirmed
  kept == moved
    and kept.payment_date() == date
    and kept.status.is_open
    and (kept.status == :held or kept.due_at is not none)
    and if was.status == :held and kept.status == :held {
      kept.mail_failing_since == was.mail_failing_since and kept.mail_error == was.mail_error
    } else {
      kept.status == :awaiting_notice or kept.shows_no_failure()
    }
    and (not is_unconfirmed or kept.mail_failing_since == was.mail_failing_since)
}

// Whether `kept` is what a change of day should make of a collection.
spec fn Plan.fits_day_change(
  self,
  found: Collection?,
  kept: Collection?,
  id: Int,
  now: Moment,
) -> Bool {
  if found is some(was)
      and @schedules.get(id) is some(recurring)
      and date_after_day_change(was, id, recurring, now) is some(date) {
    kept is some(moved) and is_moved_to(was, moved, date, @notices)
  } else {
    kept == found
  }
}

// Gives a collection's payment a new date, and moves the collection there.
fn set_payment_date(
  edit made: Collection,
  id: Int,
  date: Date,
  notices: Map<Int, Notice>,
  mandate: Mandate,
  calendar: Calendar,
  now: Moment,
) {
  claim is_moved_to(old made, made, date, notices)

  made.requested_date = date
  made.shifted_date = date
  reschedule_open(edit made, id, notices, mandate, calendar, now)
}

// Moves a schedule's collections to the day that it now has, unless the business has moved them.
fn Plan.apply_day_change(edit self, id: Int, calendar: Calendar, now: Moment) {
  require @schedules.get(id)?.day is not none
  claim @collections.size == (old self).collections.size
  claim every other: Int {
    @fits_day_change((old self).collections.get(other), @collections.get(other), id, now)
  }

  recurring = @schedules[id]
  for made_id, edit made in @collections {
    invariant every other: Int {
      if _rest.has(other) {
        @collections.get(other) == (old self).collections.get(other)
      } else {
        @fits_day_change((old self).collections.get(other), @collections.get(other), id, now)
      }
    }

    if made.schedule_id == id
        and made.scheduled_date is some(scheduled)
        and made.status.is_open
        and made.requested_date == made.payment_date() {
      date = recurring.date_in_month(scheduled)
      if date == made.requested_date or date < time.date(now) { continue }
      set_payment_date(edit made, made_id, date, @notices, @mandate, calendar, now)
    }
  }
}

// Puts a schedule's payments on another day of the month, and moves their collections there.
pub fn Plan.set_day(edit self, id: Int, day: Day, calendar: Calendar, now: Moment) {
  claim succeeds
    == (not @mandate.is_cancelled
      and (old self).schedules.get(id) is some(was)
      and was.every is not :week | :month_end)

  claim if (old self).schedules.get(id)?.day == day { self == old self }
  claim if succeeds and (old self).schedules.get(id) is some(was) {
    @schedules.get(id) is some(left)
      and left == Schedule { ..was, day, next_date: left.next_date, due_at: left.due_at }
  }

  // It moves just the collections that follow the schedule.
  claim every other: Int {
    if succeeds and (old self).schedules.get(id)?.day != day and (old self).collections.has(other) {
      @fits_day_change((old self).collections.get(other), @collections.get(other), id, now)
    }
  }

  // No amount changes, and nothing changes that the business has entered or put elsewhere, or that
  // belongs to another schedule.
  claim every other: Int {
    if (old self).collections.get(other) is some(was) {
      @collections.get(other) is some(kept)
        and kept.amount_cents == was.amount_cents
        and (kept == was
          or (was.schedule_id == id
            and was.requested_date == (was.shifted_date else was.scheduled_date)))
    }
  }

  claim every other: Int {
    if other != id { @schedules.get(other) == (old self).schedules.get(other) }
  }

  // No payment is passed over.
  claim every date: Date {
    if succeeds
        and (old self).schedules.get(id) is some(was)
        and was.next_date_is_a_payment()
        and not was.is_done_with(date)
        and @schedules.get(id) is some(left)
        and left.has_payment(date)
        and left.is_done_with(date) {
      any other: Int { @is_for_payment(other, id, date) }
    }
  }

  // A new collection has the price for its date, and the next one's time is still to come.
  claim every other: Int {
    if not (old self).collections.has(other) and @collections.get(other) is some(made) {
      made.schedule_id == id
        and made.scheduled_date == made.requested_date
        and @schedules.get(id) is some(left)
        and left.price_on(made.requested_date) == made.amount_cents
    }
  }

  claim if succeeds
      and (old self).schedules.get(id)?.day != day
      and @schedules.get(id) is some(left)
      and left.next_date is some(next)
      and @collections.size < 2_000 {
    left.due_at is some(due_at) and due_at > now and due_at == appears_at(next, @mandate, calendar)
  }

  @refuse_if_cancelled()
  edit found = @schedules.get(id) else fail error.not_found()
  if found.day is none {
    fail error.conflict("That schedule has no day of the month.", code: "has_no_day")
  }

  if found.day == day { return }
  found.set_day(day)
  @apply_day_change(id, calendar, now)
  @make_collections(id, calendar, now)
}

// ## An end

// What becomes of a collection when a schedule is ended.
spec fn after_end(found: Collection?, schedule_id: Int, last_date: Date) -> Collection? {
  was = try found
  date = was.payment_date() else return was
  if was.schedule_id != schedule_id or date <= last_date { return was }
  match was.status {
    :submitted | :cancelled => was
    :submitting => Collection { ..was, cancel_requested: true, due_at: was.settled_at() }
    else => Collection {
      ..was,
      status: :cancelled,
      due_at: none,
      mail_failing_since: none,
      mail_error: none,
    }
  }
}

// Ends a schedule, and cancels the collections of its later payments as the business would.
pub fn Plan.end_schedule(edit self, id: Int, last_date: Date) {
  claim succeeds
    == ((old self).schedules.get(id) is some(was)
      and (was.last_date is not some(last) or last_date <= last))

  claim if succeeds { @schedules.get(id)?.last_date == last_date }
  claim if succeeds and (old self).schedules.get(id) is some(was) {
    @schedules.get(id) is some(ended) and ended.is_cut_from(was, last_date)
  }

  claim every other: Int {
    if succeeds {
      @collections.get(other) == after_end((old self).collections.get(other), id, last_date)
    }
  }

  claim every other: Int {
    if succeeds and @collections.get(other)?.schedule_id == id { not @outlives_its_end(other) }
  }

  edit found = @schedules.get(id) else fail error.not_found()
  if found.last_date is some(last) and last < last_date {
    fail error.conflict("That schedule already ends earlier.", code: "ends_earlier")
  }

  found.set_end(last_date)

  for _, edit made in @collections {
    invariant every other: Int {
      @collections.get(other)
        == if _rest.has(other) {
          (old self).collections.get(other)
        } else {
          after_end((old self).collections.get(other), id, last_date)
        }
    }

    if made.schedule_id == id and made.payment_date() is some(date) and date > last_date {
      made.withdraw()
    }
  }
}
