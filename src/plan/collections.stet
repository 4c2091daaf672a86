// What the business can do to a collection, or to the mandate that it's under.
part of plan

fn with_the_bank() -> error.Error {
  error.conflict("That collection has gone to the bank.", code: "with_the_bank")
}

pub fn Plan.add_collection(
  edit self,
  amount_cents: Cents,
  date: Date,
  calendar: Calendar,
  now: Moment,
) {
  claim succeeds
    == (not @mandate.is_cancelled
      and date >= time.date(now)
      and (old self).collections.size < 2_000)

  // It adds one collection, on the terms that were asked for, and changes no other.
  claim if succeeds { @collections.size == (old self).collections.size + 1 }
  claim every id, kept in @collections {
    if (old self).collections.has(id) {
      (old self).collections.get(id) == some(kept)
    } else {
      kept.amount_cents == amount_cents
        and kept.requested_date == date
        and kept.status == :awaiting_notice
        and kept.schedule_id is none
        and kept.scheduled_date is none
    }
  }

  @refuse_if_cancelled()
  refuse_past(date, now)
  @refuse_if_full()

  var added = Collection { amount_cents, requested_date: date, date }
  added.reschedule(none, has_had_notice: false, @mandate, calendar, now)
  maps.add(edit @collections, added)
}

// Changes a collection's amount, its date or both. If its notice no longer covers it, another is
// due at once, and it's deferred as far as that one needs.
pub fn Plan.revise_collection(
  edit self,
  id: Int,
  amount_cents: Cents?,
  date: Date?,
  calendar: Calendar,
  now: Moment,
) {
  claim succeeds
    == ((old self).collections.get(id) is some(was)
      and was.status.is_open
      and (date is none
        or date == was.requested_date
        or (date is some(moved) and moved >= time.date(now))))

  claim if succeeds and (old self).collections.get(id) is some(was) {
    @collections.get(id) is some(revised)
      and revised.amount_cents == (amount_cents else was.amount_cents)
      and revised.requested_date == (date else was.requested_date)
      and revised.has_own_amount == (was.has_own_amount or revised.amount_cents != was.amount_cents)
      and revised.shifted_date == was.shifted_date
  }

  claim every other: Int {
    if other != id { @collections.get(other) == (old self).collections.get(other) }
  }

  edit found = @collections.get(id) else fail error.not_found()
  if found.status == :cancelled {
    fail error.conflict("That collection has been cancelled.", code: "cancelled")
  }

  if not found.status.is_open { fail with_the_bank() }

  if date is some(moved) and moved != found.requested_date {
    refuse_past(moved, now)
    found.requested_date = moved
  }

  if amount_cents is some(revised) and revised != found.amount_cents {
    found.amount_cents = revised
    found.has_own_amount = true
  }

  @reschedule(id, calendar, now)
}

// One that the bank may have isn't tried again, and stays `submitting` until the bank has answered.
pub fn Plan.cancel_collection(edit self, id: Int) {
  // It's only too late once the bank is known to have the debit.
  claim succeeds == ((old self).collections.get(id) is some(was) and was.status != :submitted)
  claim if succeeds and (old self).collections.get(id) is some(was) {
    @collections.get(id) is some(stopped)
      and if was.status == :submitting {
        stopped.status == :submitting and stopped.cancel_requested
      } else {
        stopped.status == :cancelled and stopped.cancel_requested == was.cancel_requested
      }
  }

  claim every other: Int {
    if other != id { @collections.get(other) == (old self).collections.get(other) }
  }

  edit found = @collections.get(id) else fail error.not_found()
  if found.status == :submitted { fail with_the_bank() }
  found.withdraw()
}

// Cancels the mandate along with every collection that hasn't gone to the bank, and stops its
// schedules.
pub fn Plan.cancel_mandate(edit self) {
  claim @mandate.is_cancelled and every _, left in @collections { not left.status.is_open }

  @mandate.is_cancelled = true
  for _, edit recurring in @schedules { recurring.stop() }
  for _, edit upcoming in @collections {
    if upcoming.status.is_open { upcoming.cancel() }
  }
}

// Sets the address for later notices, and releases the collections that a bounce or a refusal had
// held. The same address releases them too, as when a full mailbox has been emptied.
pub fn Plan.set_email(edit self, take email: Email, calendar: Calendar, now: Moment) {
  claim @mandate.email == old email and every _, left in @collections { left.status != :held }
  claim every id, left in @collections {
    if (old self).collections.get(id)?.status == :held { left.shows_no_failure() }
  }

  @mandate.email = email
  for _, edit waiting in @collections {
    invariant every id: Int {
      if not _rest.has(id) and (old self).collections.get(id)?.status == :held {
        @collections.get(id) is some(left) and left.notice_id is none and left.shows_no_failure()
      } else {
        @collections.get(id) == (old self).collections.get(id)
      }
    }

    if waiting.status != :held { continue }
    waiting.notice_id = none
    waiting.reschedule(none, has_had_notice: true, @mandate, calendar, now)
  }
}
