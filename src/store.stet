// The tables. Other modules can read them, but change a plan only through `update`, `update_due`,
// `record_delivery` or `end_submission`.
import error
import settings
import sql
import time { Date }
import server/db { Tx }
import server/db_group
import server/jobs_sql
import server/row
import server/row_ids
import server/tables
import ./calendar { Calendar }
import ./collection { Collection, MailError }
import ./plan { Plan }
import ./mandate { Mandate, has_hundredths }
import ./notice { Notice }

pub type Mandates {}
Mandates is tables.Shared { name = "mandate" }

pub Mandates is row_ids.Table {
  Key = Int
  fn column() -> row_ids.Column { Mandates.whole().ids_in("id") }
}

pub type Schedules {}
Schedules is tables.Shared { name = "schedule" }

pub Schedules is row_ids.Table {
  Key = Int
  fn column() -> row_ids.Column { Schedules.whole().ids_in("id") }
}

pub type Collections {}
Collections is tables.Shared { name = "collection" }

pub Collections is row_ids.Table {
  Key = Int
  fn column() -> row_ids.Column { Collections.whole().ids_in("id") }
}

pub type Notices {}
Notices is tables.Shared { name = "notice" }

pub fn notices() -> sql.Rows<Notices> { Notices.rows().read_only() }
pub fn collections() -> sql.Rows<Collections> { Collections.rows().read_only() }
pub fn schedules() -> sql.Rows<Schedules> { Schedules.rows().read_only() }
pub fn mandates() -> sql.Rows<Mandates> { Mandates.rows().read_only() }

// A collection or a schedule that a job has work to do on.
pub data Due is sql.Row { id: Int, mandate_id: Int }

pub fn awaiting_notice() -> sql.Writable<Collections, sql.Everyone> {
  Collections.rows().where("status = 'awaiting_notice'")
}

pub fn awaiting_bank() -> sql.Writable<Collections, sql.Everyone> {
  Collections.rows().where("status in ('noticed', 'submitting')")
}

pub fn schedule_times() -> jobs_sql.Times<Schedules, tables.Nobody> {
  jobs_sql.times(Schedules.whole(), "due_at", key: "id")
}

pub fn next_notice_id(edit tx: Tx) -> Int { db_group.next_id(edit tx, "notice (id)") }
pub fn next_schedule_id(edit tx: Tx) -> Int { db_group.next_id(edit tx, "schedule (id)") }

// Returns the new mandate's id.
pub fn add_mandate(edit tx: Tx, new: Mandate) -> Int {
  proved require has_hundredths(new.currency)

  row.required(tx.execute_one<Int>("""
    insert into {Mandates.rows()} (payer_name, email, currency, notice_days, tolerance_percent, is_cancelled)
    values ({new.payer_name}, {new.email}, {new.currency}, {new.notice_days}, {new.tolerance_percent}, false)
    returning id
    """))
}

fn plan_tables(edit plan: Plan, edit group: db_group.Tables) {
  group.required_row("mandate (id)", edit plan.mandate)
  group.rows("schedule (mandate_id, id)", edit plan.schedules)
  group.rows("collection (mandate_id, id)", edit plan.collections)
  group.rows("notice (mandate_id, id)", edit plan.notices)
}

// Loading replaces this, or fails with 404.
fn blank_plan() -> Plan {
  Plan {
    mandate: Mandate {
      payer_name: "-",
      email: "nobody@example.invalid",
      currency: "XXX",
      notice_days: 1,
      tolerance_percent: 0,
    },
  }
}

// These claims are proved for every change that a route or a job makes to a plan.
fn keep_rules<T: Owned>(
  edit plan: Plan,
  calendar: Calendar,
  now: Moment,
  change: pure fn(edit Plan, Calendar, Moment) -> T fails error.Error,
) -> T {
  // A collection that's been cancelled or submitted never changes again.
  claim every id: Int {
    if succeeds
        and (old plan).collections.get(id) is some(was)
        and was.status is :cancelled | :submitted {
      plan.collections.get(id) == some(was)
    }
  }

  // A collection goes to the bank only on a day, and for an amount, that has been announced.
  claim every id: Int {
    if succeeds
        and plan.collections.get(id) is some(charged)
        and charged.status == :submitting
        and (old plan).collections.get(id)?.status != :submitting {
      not plan.mandate.is_cancelled
        and charged.date == time.date(now)
        and plan.has_announced(id, charged.amount_cents, charged.date, calendar)
    }
  }

  // While the bank may have it, it keeps its amount and its notice, and it's only marked as
  // submitted from there.
  claim every id: Int {
    if succeeds
        and plan.collections.get(id) is some(charged)
        and charged.status is :submitting | :submitted {
      (old plan).collections.get(id) is some(was)
        and charged.amount_cents == was.amount_cents
        and charged.notice_id == was.notice_id
        and (was.status is :submitting | :submitted or charged.status == :submitting)
    }
  }

  // Only a collection that's with the bank comes to have a late cancellation.
  claim every id: Int {
    if succeeds
        and plan.collections.get(id) is some(stopped)
        and stopped.cancel_requested
        and (old plan).collections.get(id)?.cancel_requested != true {
      stopped.status == :submitting
    }
  }

  // A late cancellation is never forgotten, and its collection never opens again or gets another
  // notice.
  claim every id: Int {
    if succeeds
        and (old plan).collections.get(id) is some(was)
        and was.cancel_requested
        and not was.status.is_open {
      plan.collections.get(id) is some(kept)
        and kept.cancel_requested
        and not kept.status.is_open
        and kept.notice_id == was.notice_id
    }
  }

  // Only a collection that's awaiting its notice, or is held, shows a failure to mail it.
  claim every id: Int {
    if succeeds and (old plan).has_no_stale_failure(id) { plan.has_no_stale_failure(id) }
  }

  // A run of those failures keeps its first time for as long as the notice is still to go out.
  claim every id: Int {
    if succeeds
        and (old plan).is_unconfirmed(id)
        and (old plan).failing_since(id) is some(since)
        and plan.is_unconfirmed(id) {
      plan.failing_since(id) == since
    }
  }

  // A held collection goes on showing the same failure, or none, until it's released or cancelled.
  claim every id: Int {
    if succeeds
        and (old plan).collections.get(id) is some(was)
        and was.status == :held
        and plan.collections.get(id) is some(kept)
        and kept.status == :held {
      kept.mail_failing_since == was.mail_failing_since and kept.mail_error == was.mail_error
    }
  }

  // A cancelled mandate stays cancelled.
  claim if succeeds and (old plan).mandate.is_cancelled { plan.mandate.is_cancelled }

  // No change leaves a collection waiting for a job that has no time to run.
  claim every id: Int {
    if succeeds
        and plan.collections.get(id) is some(waiting)
        and waiting.status is :awaiting_notice | :noticed | :submitting
        and (old plan).collections.get(id) != some(waiting) {
      waiting.due_at is not none
    }
  }

  // No collection is ever removed.
  claim every id: Int {
    if succeeds and (old plan).collections.has(id) { plan.collections.has(id) }
  }

  // The terms that a notice is judged by never change.
  claim if succeeds {
    plan.mandate.notice_days == (old plan).mandate.notice_days
      and plan.mandate.tolerance_percent == (old plan).mandate.tolerance_percent
      and plan.mandate.currency == (old plan).mandate.currency
  }

  // Nor does what a notice said, whose it is or where it went. Its time of sending is set as it's
  // delivered and at no other time, and one that has bounced never counts as delivered again.
  claim every id: Int {
    if succeeds and (old plan).notices.get(id) is some(was) {
      plan.notices.get(id) is some(kept)
        and kept == Notice { ..was, delivery: kept.delivery, sent_at: kept.sent_at }
        and (kept.delivery == was.delivery
          or was.delivery == :unconfirmed
          or kept.delivery == :bounced)
        and (kept.sent_at == was.sent_at
          or (was.delivery == :unconfirmed and kept.delivery == :delivered))
    }
  }

  // A new notice hasn't been sent yet. It's addressed to the payer, and is its collection's latest.
  claim every id: Int {
    if succeeds and plan.notices.get(id) is some(added) and not (old plan).notices.has(id) {
      added.delivery == :unconfirmed
        and added.sent_at is none
        and added.email == plan.mandate.email
        and plan.collections.get(added.collection_id)?.notice_id == id
    }
  }

  // A notice that has been replaced never counts again.
  claim every id: Int {
    if succeeds
        and plan.collections.get(id) is some(changed)
        and changed.notice_id is some(notice_id)
        and (old plan).notices.has(notice_id) {
      (old plan).collections.get(id) is some(was) and was.notice_id == notice_id
    }
  }

  // A mandate never goes past its limit.
  claim if succeeds and (old plan).collections.size <= 2_000 { plan.collections.size <= 2_000 }

  // A collection stays with its payment, and one that has its own amount always will.
  claim every id: Int {
    if succeeds and (old plan).collections.get(id) is some(was) {
      plan.collections.get(id) is some(kept)
        and kept.schedule_id == was.schedule_id
        and kept.scheduled_date == was.scheduled_date
        and (kept.has_own_amount or not was.has_own_amount)
    }
  }

  // A schedule keeps its dates, except that its day can change and its end can be brought forward.
  claim every id: Int {
    if succeeds and (old plan).schedules.get(id) is some(was) {
      plan.schedules.get(id) is some(kept)
        and kept.first_date == was.first_date
        and kept.every == was.every
        and (was.last_date is not some(last) or (kept.last_date is some(end) and end <= last))
    }
  }

  // Nothing adds a payment to a schedule, and only an end removes one.
  claim every id: Int {
    if succeeds and (old plan).schedules.get(id) is some(was) {
      plan.schedules.get(id) is some(kept)
        and was.has_payments_of(kept)
        and (kept.has_payments_of(was) or kept.last_date != was.last_date)
    }
  }

  // A schedule that has no next payment never gets one, since the business may have entered it.
  claim every id: Int {
    if succeeds and (old plan).schedules.get(id) is some(was) and was.next_date is none {
      plan.schedules.get(id) is some(kept) and kept.next_date is none
    }
  }

  // A month whose payment an end has removed never gets one back.
  claim every id: Int, date: Date {
    if succeeds and (old plan).schedules.get(id) is some(was) and was.has_closed(date) {
      plan.schedules.get(id) is some(kept) and kept.has_closed(date)
    }
  }

  // Nothing that's dated after an end can be charged, unless an earlier release stored it that way.
  claim every id: Int {
    if succeeds and (old plan).has_sound_schedules() and plan.outlives_its_end(id) {
      (old plan).outlives_its_end(id)
    }
  }

  // That claim and the next three rest on this, which is true of a plan that has no schedules.
  claim if succeeds and (old plan).has_sound_schedules() { plan.has_sound_schedules() }

  // A schedule only makes collections for its payments.
  claim every id: Int {
    if succeeds
        and (old plan).has_sound_schedules()
        and not (old plan).collections.has(id)
        and plan.collections.get(id) is some(made)
        and made.schedule_id is some(schedule_id) {
      plan.schedules.get(schedule_id) is some(recurring)
        and made.scheduled_date is some(date)
        and recurring.has_payment(date)
    }
  }

  // No payment gets a second collection, even on another day of its month.
  claim every id: Int, other: Int, other_date: Date {
    if succeeds
        and (old plan).has_sound_schedules()
        and not (old plan).collections.has(id)
        and plan.collections.get(id) is some(made)
        and made.schedule_id is some(schedule_id)
        and made.scheduled_date is some(date)
        and plan.is_for_payment(other, schedule_id, other_date)
        and plan.schedules.get(schedule_id) is some(recurring)
        and recurring.is_same_payment(date, other_date) {
      other == id
    }
  }

  // No payment is passed over without one, unless it's after the end or the mandate is cancelled.
  claim every schedule_id: Int, date: Date {
    if succeeds
        and (old plan).has_sound_schedules()
        and not plan.mandate.is_cancelled
        and plan.schedules.get(schedule_id) is some(recurring)
        and recurring.has_payment(date)
        and recurring.has_passed(date)
        and ((old plan).schedules.get(schedule_id) is not some(was) or not was.has_passed(date)) {
      any id: Int { plan.is_for_payment(id, schedule_id, date) }
    }
  }

  // No change leaves a schedule's next payment without a time for its job, while there's room.
  claim every id: Int {
    if succeeds
        and plan.schedules.get(id) is some(waiting)
        and waiting.next_date is not none
        and waiting.due_at is none
        and plan.collections.size < 2_000 {
      (old plan).schedules.get(id) is some(was) and was.next_date is not none and was.due_at is none
    }
  }

  change(edit plan, calendar, now)
}

// These are proved too, for every change but the two that record the relay's or the bank's answer.
fn await_answers<T: Owned>(
  edit plan: Plan,
  calendar: Calendar,
  now: Moment,
  change: pure fn(edit Plan, Calendar, Moment) -> T fails error.Error,
) -> T {
  // No notice comes to count as delivered.
  claim every id: Int {
    if succeeds and plan.notices.get(id)?.delivery == :delivered {
      (old plan).notices.get(id)?.delivery == :delivered
    }
  }

  // A collection that the bank may have isn't ended, revised or opened again. It keeps its
  // date too, since the bank's answer is only final once that's over.
  claim every id: Int {
    if succeeds and (old plan).collections.get(id) is some(was) and was.status == :submitting {
      plan.collections.get(id) is some(kept)
        and kept
          == Collection { ..was, due_at: kept.due_at, cancel_requested: kept.cancel_requested }
    }
  }

  change(edit plan, calendar, now)
}

// Locks and loads a mandate's plan, and saves what `change` does to it. Returns what `change`
// returns, and the plan as it's now stored.
pub fn update<T: Owned>(
  edit tx: Tx,
  mandate_id: Int,
  change: pure fn(edit Plan, Calendar, Moment) -> T fails error.Error,
) -> (T, Plan) {
  // A job locks its schedule or collection before the plan. A route has to keep that order, or they
  // deadlock. Schedules come first, so that the collections include any that one has just made.
  _ = tx.all<Int>("""
    select id from {Schedules.rows()} where mandate_id = {mandate_id} order by id for no key update
    """)
  _ = tx.all<Int>("""
    select id from {Collections.rows()}
    where mandate_id = {mandate_id} and status not in ('submitted', 'cancelled')
    order by id for no key update
    """)
  update_plan(edit tx, mandate_id, (plan, calendar, now) => {
    await_answers(edit plan, calendar, now, change)
  })
}

// Like `update`, for a job, which has locked the one collection or schedule that it changes.
pub fn update_due<T: Owned>(
  edit tx: Tx,
  due: Due,
  change: pure fn(edit Plan, Calendar, Moment) -> T fails error.Error,
) -> T {
  (answer, _) = update_plan(edit tx, due.mandate_id, (plan, calendar, now) => {
    await_answers(edit plan, calendar, now, change)
  })

  answer
}

// Like `update`, for a change to just one schedule and its collections. It doesn't lock the others,
// since that's slow while the jobs have a backlog of them.
pub fn update_schedule(
  edit tx: Tx,
  mandate_id: Int,
  id: Int,
  change: pure fn(edit Plan, Calendar, Moment) fails error.Error,
) {
  _ = tx.one<Int>("select id from {Schedules.rows()} where id = {id} for no key update")
  _ = tx.all<Int>("""
    select id from {Collections.rows()}
    where schedule_id = {id} and status not in ('submitted', 'cancelled')
    order by id for no key update
    """)
  update_due(edit tx, Due { id, mandate_id }, change)
}

// Saves that the relay accepted one of this collection's notices.
pub fn record_delivery(edit tx: Tx, due: Due, notice_id: Int, sent_at: Moment) {
  _ = update_plan(edit tx, due.mandate_id, (plan, calendar, now) => {
    plan.record_delivery(notice_id, sent_at, calendar, now)
  })
}

// Saves why a try to mail this collection's notice failed. No job has locked the collection.
pub fn record_mail_failure(edit tx: Tx, id: Int, reason: MailError) {
  due = row.required(
    tx.one<Due>("select id, mandate_id from {Collections.rows()} where id = {id} for no key update")
  )
  update_due(edit tx, due, (plan, calendar, now) => {
    plan.record_mail_failure(id, reason, calendar, now)
  })
}

// Saves the bank's final answer about this collection.
pub fn end_submission(edit tx: Tx, due: Due, bank_has_it: Bool) {
  _ = update_plan(edit tx, due.mandate_id, (plan, calendar, now) => {
    plan.end_submission(due.id, bank_has_it, calendar, now)
  })
}

fn update_plan<T: Owned>(
  edit tx: Tx,
  mandate_id: Int,
  change: pure fn(edit Plan, Calendar, Moment) -> T fails error.Error,
) -> (T, Plan) {
  calendar = settings.Given<Calendar>.get()
  now = Clock.now()
  key = db_group.key(["{mandate_id}"])
  db_group.update(
    edit tx,
    key,
    blank_plan(),
    plan_tables,
    _ => true,
    plan => { keep_rules(edit plan, calendar, now, change) },
  )
}
