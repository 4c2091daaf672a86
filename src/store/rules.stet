// What no change to a plan can break. The store passes each change through the functions here, so
// their claims are proved for every route and job, including any that's added later.
//
// `keep_rules` has a heading for each subject: charging, cancelling, notices, failures to mail,
// collections, a schedule's payments, a schedule's collections, and jobs. `await_answers` adds two
// claims on what only the relay or the bank can decide. The spec functions are in plan/specs.stet.
part of store

fn keep_rules<T: Owned>(
  edit plan: Plan,
  calendar: Calendar,
  now: Moment,
  change: pure fn(edit Plan, Calendar, Moment) -> T fails error.Error,
) -> T {
  // ## Charging

  // A collection goes to the bank only on a day, and for an amount, that has been announced.
  claim every id: Int {
    if succeeds
        and plan.collections.get(id) is some(charged)
        and charged.status == :submitting
        and (old plan).collections.get(id)?.status != :submitting {
      not plan.mandate.is_cancelled
        and charged.date == time.date(now)
        and plan.has_announced(id, charged.amount_cents, charged.date, calendar)
    }
  }

  // While the bank may have it, it keeps its amount and its notice, and it's only marked as
  // submitted from there.
  claim every id: Int {
    if succeeds
        and plan.collections.get(id) is some(charged)
        and charged.status is :submitting | :submitted {
      (old plan).collections.get(id) is some(was)
        and charged.amount_cents == was.amount_cents
        and charged.notice_id == was.notice_id
        and (was.status is :submitting | :submitted or charged.status == :submitting)
    }
  }

  // A collection that's been cancelled or submitted never changes again.
  claim every id: Int {
    if succeeds
        and (old plan).collections.get(id) is some(was)
        and was.status is :cancelled | :submitted {
      plan.collections.get(id) == some(was)
    }
  }

  // ## Cancelling

  // Only a collection that's with the bank comes to have a late cancellation.
  claim every id: Int {
    if succeeds
        and plan.collections.get(id) is some(stopped)
        and stopped.cancel_requested
        and (old plan).collections.get(id)?.cancel_requested != true {
      stopped.status == :submitting
    }
  }

  // A late cancellation is never forgotten, and its collection never opens again or gets another
  // notice.
  claim every id: Int {
    if succeeds
        and (old plan).collections.get(id) is some(was)
        and was.cancel_requested
        and not was.status.is_open {
      plan.collections.get(id) is some(kept)
        and kept.cancel_requested
        and not kept.status.is_open
        and kept.notice_id == was.notice_id
    }
  }

  // A cancelled mandate stays cancelled.
  claim if succeeds and (old plan).mandate.is_cancelled { plan.mandate.is_cancelled }

  // ## Notices

  // The terms that a notice is judged by never change.
  claim if succeeds {
    plan.mandate.notice_days == (old plan).mandate.notice_days
      and plan.mandate.tolerance_percent == (old plan).mandate.tolerance_percent
      and plan.mandate.currency == (old plan).mandate.currency
  }

  // Nor does what a notice said, whose it is or where it went. Its time of sending is set as it's
  // delivered and at no other time, and one that has bounced never counts as delivered again.
  claim every id: Int {
    if succeeds and (old plan).notices.get(id) is some(was) {
      plan.notices.get(id) is some(kept)
        and kept == Notice { ..was, delivery: kept.delivery, sent_at: kept.sent_at }
        and (kept.delivery == was.delivery
          or was.delivery == :unconfirmed
          or kept.delivery == :bounced)
        and (kept.sent_at == was.sent_at
          or (was.delivery == :unconfirmed and kept.delivery == :delivered))
    }
  }

  // A new notice hasn't been sent yet. It's addressed to the payer, and is its collection's latest.
  claim every id: Int {
    if succeeds and plan.notices.get(id) is some(added) and not (old plan).notices.has(id) {
      added.delivery == :unconfirmed
        and added.sent_at is none
        and added.email == plan.mandate.email
        and plan.collections.get(added.collection_id)?.notice_id == id
    }
  }

  // A notice that has been replaced never counts again.
  claim every id: Int {
    if succeeds
        and plan.collections.get(id) is some(changed)
        and changed.notice_id is some(notice_id)
        and (old plan).notices.has(notice_id) {
      (old plan).collections.get(id) is some(was) and was.notice_id == notice_id
    }
  }

  // ## Failures to mail

  // Only a collection that's awaiting its notice, or is held, shows a failure to mail it.
  claim every id: Int {
    if succeeds and (old plan).has_no_stale_failure(id) { plan.has_no_stale_failure(id) }
  }

  // A run of those failures keeps its first time for as long as the notice is still to go out.
  claim every id: Int {
    if succeeds
        and (old plan).is_unconfirmed(id)
        and (old plan).failing_since(id) is some(since)
        and plan.is_unconfirmed(id) {
      plan.failing_since(id) == since
    }
  }

  // A held collection goes on showing the same failure, or none, until it's released or cancelled.
  claim every id: Int {
    if succeeds
        and (old plan).collections.get(id) is some(was)
        and was.status == :held
        and plan.collections.get(id) is some(kept)
        and kept.status == :held {
      kept.mail_failing_since == was.mail_failing_since and kept.mail_error == was.mail_error
    }
  }

  // ## Collections

  // No collection is ever removed.
  claim every id: Int {
    if succeeds and (old plan).collections.has(id) { plan.collections.has(id) }
  }

  // A mandate never goes past its limit.
  claim if succeeds and (old plan).collections.size <= 2_000 { plan.collections.size <= 2_000 }

  // A collection stays with its payment, and one that has its own amount always will.
  claim every id: Int {
    if succeeds and (old plan).collections.get(id) is some(was) {
      plan.collections.get(id) is some(kept)
        and kept.schedule_id == was.schedule_id
        and kept.scheduled_date == was.scheduled_date
        and (kept.has_own_amount or not was.has_own_amount)
    }
  }

  // ## A schedule's payments

  // A schedule keeps its dates, except that its day can change and its end can be brought forward.
  claim every id: Int {
    if succeeds and (old plan).schedules.get(id) is some(was) {
      plan.schedules.get(id) is some(kept)
        and kept.first_date == was.first_date
        and kept.every == was.every
        and (was.last_date is not some(last) or (kept.last_date is some(end) and end <= last))
    }
  }

  // Nothing adds a payment to a schedule, and only an end removes one.
  claim every id: Int {
    if succeeds and (old plan).schedules.get(id) is some(was) {
      plan.schedules.get(id) is some(kept)
        and was.has_payments_of(kept)
        and (kept.has_payments_of(was) or kept.last_date != was.last_date)
    }
  }

  // A schedule that has no next payment never gets one, since the business may have entered it.
  claim every id: Int {
    if succeeds and (old plan).schedules.get(id) is some(was) and was.next_date is none {
      plan.schedules.get(id) is some(kept) and kept.next_date is none
    }
  }

  // A month whose payment an end has removed never gets one back.
  claim every id: Int, date: Date {
    if succeeds and (old plan).schedules.get(id) is some(was) and was.has_closed(date) {
      plan.schedules.get(id) is some(kept) and kept.has_closed(date)
    }
  }

  // ## A schedule's collections

  // The other claims on this subject only hold of a plan whose schedules are sound. One that has no
  // schedules is, and every change keeps it so.
  claim if succeeds and (old plan).has_sound_schedules() { plan.has_sound_schedules() }

  // A schedule only makes collections for its payments.
  claim every id: Int {
    if succeeds
        and (old plan).has_sound_schedules()
        and not (old plan).collections.has(id)
        and plan.collections.get(id) is some(made)
        and made.schedule_id is some(schedule_id) {
      plan.schedules.get(schedule_id) is some(recurring)
        and made.scheduled_date is some(date)
        and recurring.has_payment(date)
    }
  }

  // No payment gets a second collection, even on another day of its month.
  claim every id: Int, other: Int, other_date: Date {
    if succeeds
        and (old plan).has_sound_schedules()
        and not (old plan).collections.has(id)
        and plan.collections.get(id) is some(made)
        and made.schedule_id is some(schedule_id)
        and made.scheduled_date is some(date)
        and plan.is_for_payment(other, schedule_id, other_date)
        and plan.schedules.get(schedule_id) is some(recurring)
        and recurring.is_same_payment(date, other_date) {
      other == id
    }
  }

  // No payment is passed over without one, unless it's after the end or the mandate is cancelled.
  claim every schedule_id: Int, date: Date {
    if succeeds
        and (old plan).has_sound_schedules()
        and not plan.mandate.is_cancelled
        and plan.schedules.get(schedule_id) is some(recurring)
        and recurring.has_payment(date)
        and recurring.is_done_with(date)
        and ((old plan).schedules.get(schedule_id) is not some(was) or not was.is_done_with(date)) {
      any id: Int { plan.is_for_payment(id, schedule_id, date) }
    }
  }

  // Nothing that's dated after an end can be charged, unless an earlier release stored it that way.
  claim every id: Int {
    if succeeds and (old plan).has_sound_schedules() and plan.outlives_its_end(id) {
      (old plan).outlives_its_end(id)
    }
  }

  // ## Jobs

  // No change leaves a collection waiting for a job that has no time to run.
  claim every id: Int {
    if succeeds
        and plan.collections.get(id) is some(waiting)
        and waiting.status is :awaiting_notice | :noticed | :submitting
        and (old plan).collections.get(id) != some(waiting) {
      waiting.due_at is not none
    }
  }

  // No change leaves a schedule's next payment without a time for its job, while there's room.
  claim every id: Int {
    if succeeds
        and plan.schedules.get(id) is some(waiting)
        and waiting.next_date is not none
        and waiting.due_at is none
        and plan.collections.size < 2_000 {
      (old plan).schedules.get(id) is some(was) and was.next_date is not none and was.due_at is none
    }
  }

  change(edit plan, calendar, now)
}

// These are proved for every change but `record_delivery` and `end_submission`, which record the
// relay's and the bank's answers.
fn await_answers<T: Owned>(
  edit plan: Plan,
  calendar: Calendar,
  now: Moment,
  change: pure fn(edit Plan, Calendar, Moment) -> T fails error.Error,
) -> T {
  // No notice comes to count as delivered.
  claim every id: Int {
    if succeeds and plan.notices.get(id)?.delivery == :delivered {
      (old plan).notices.get(id)?.delivery == :delivered
    }
  }

  // A collection that the bank may have isn't ended, revised or opened again. It keeps its
  // date too, since the bank's answer is only final once that's over.
  claim every id: Int {
    if succeeds and (old plan).collections.get(id) is some(was) and was.status == :submitting {
      plan.collections.get(id) is some(kept)
        and kept
          == Collection { ..was, due_at: kept.due_at, cancel_requested: kept.cancel_requested }
    }
  }

  change(edit plan, calendar, now)
}
