// Adding a schedule, and giving each of its payments a collection.
part of plan

const max_schedules = 20

// Adds a schedule under `new_id`, along with the collections whose time has already come.
pub fn Plan.add_schedule(edit self, new_id: Int, terms: Terms, calendar: Calendar, now: Moment) {
  claim succeeds
    == (not @mandate.is_cancelled
      and terms.first_date >= time.date(now)
      and (old self).collections.size < 2_000
      and (old self).schedules.size < 20
      and not (old self).schedules.has(new_id))

  @refuse_if_cancelled()
  refuse_past(terms.first_date, now)
  @refuse_if_full()
  if @schedules.size >= max_schedules {
    fail error.conflict("A mandate can have {max_schedules} schedules.", code: "too_many_schedules")
  }

  maps.insert(edit @schedules, new_id, Schedule(terms))
  @make_collections(new_id, calendar, now)
}

// Whether the collections have gained exactly one for each payment that a schedule has moved past,
// at its date and its price, and are otherwise as they were.
spec fn has_made(
  id: Int,
  was: Schedule,
  left: Schedule,
  before: Map<Int, Collection>,
  after: Map<Int, Collection>,
) -> Bool {
  after.size <= max(before.size, 2_000)
    and (left.next_date is not some(next)
      or (not was.is_done_with(next)
        and (not was.next_date_is_a_payment() or was.has_payment(next))))
    and (every key: Int {
      if before.has(key) { after.get(key) == before.get(key) }
    })
    and (every key: Int {
      if not before.has(key) and after.get(key) is some(made) {
        made.schedule_id == id
          and made.scheduled_date == made.requested_date
          and made.payment_date() == made.requested_date
          and was.price_on(made.requested_date) == made.amount_cents
          and (not was.next_date_is_a_payment() or was.has_payment(made.requested_date))
          and not was.is_done_with(made.requested_date)
          and left.is_done_with(made.requested_date)
          and made.status == :awaiting_notice
          and made.due_at is not none
          and made.notice_id is none
          and not made.cancel_requested
          and not made.has_own_amount
          and made.shifted_date is none
      }
    })
    and (every key: Int, other: Int {
      if not before.has(key)
          and not before.has(other)
          and after.get(key) is some(made)
          and after.get(other) is some(twin)
          and made.scheduled_date == twin.scheduled_date {
        key == other
      }
    })
    and every date: Date {
      if was.next_date_is_a_payment()
          and was.has_payment(date)
          and not was.is_done_with(date)
          and left.is_done_with(date) {
        any key: Int {
          not before.has(key) and after.get(key) is some(made) and made.scheduled_date == date
        }
      }
    }
}

// Gives a collection to each of a schedule's payments whose time has come, while there's room. One
// whose date has passed is deferred like any other.
pub fn Plan.make_collections(edit self, id: Int, calendar: Calendar, now: Moment) {
  claim succeeds == (old self).schedules.has(id)

  claim if (old self).schedules.get(id) is some(was) {
    @schedules.get(id) is some(left)
      and left == Schedule { ..was, next_date: left.next_date, due_at: left.due_at }
      and has_made(id, was, left, (old self).collections, @collections)
  }

  // No collection appears before its time.
  claim every other: Int {
    if not (old self).collections.has(other) and @collections.get(other) is some(made) {
      appears_at(made.requested_date, @mandate, calendar) <= now
    }
  }

  claim every other: Int {
    if other != id { @schedules.get(other) == (old self).schedules.get(other) }
  }

  // It only stops at a payment whose time is still to come, which is when its job is next due, or
  // at the mandate's limit.
  claim if @schedules.get(id) is some(left)
      and left.next_date is some(next)
      and @collections.size < 2_000 {
    left.due_at is some(due_at) and due_at > now and due_at == appears_at(next, @mandate, calendar)
  }

  edit found = @schedules.get(id) else fail error.not_found()
  spec was = found
  while found.next_date is some(date)
      and @collections.size < max_collections
      and appears_at(date, @mandate, calendar) <= now {
    invariant found == Schedule { ..was, next_date: found.next_date }
    invariant has_made(id, was, found, (old self).collections, @collections)

    var made = Collection {
      amount_cents: found.amount_on(date),
      requested_date: date,
      date,
      schedule_id: id,
      scheduled_date: date,
    }

    made.reschedule(none, has_had_notice: false, @mandate, calendar, now)
    maps.add(edit @collections, made)
    found.next_date = found.date_after(date)
  }

  found.set_due_at(@mandate, calendar)
  if @collections.size >= max_collections { found.due_at = none }  // It never has room again.
}
