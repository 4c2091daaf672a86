// The tables. Other modules can read them and add a mandate, but change a plan only through these:
// - `update` or `update_schedule`, for a request
// - `update_due`, for a job
// - `record_delivery`, `record_mail_failure` or `end_submission`, after a call to the relay or bank
//
// Each of those keeps the rules in store/rules.stet.
part store/rules

import error
import settings
import sql
import time { Date }
import server/db { Tx }
import server/db_group
import server/jobs_sql
import server/row
import server/row_ids
import server/tables
import ./calendar { Calendar }
import ./collection { Collection, MailError }
import ./plan { Plan }
import ./mandate { Mandate, has_hundredths }
import ./notice { Notice }

pub type Mandates {}
Mandates is tables.Shared { name = "mandate" }

pub Mandates is row_ids.Table {
  Key = Int
  fn column() -> row_ids.Column { Mandates.whole().ids_in("id") }
}

pub type Schedules {}
Schedules is tables.Shared { name = "schedule" }

pub Schedules is row_ids.Table {
  Key = Int
  fn column() -> row_ids.Column { Schedules.whole().ids_in("id") }
}

pub type Collections {}
Collections is tables.Shared { name = "collection" }

pub Collections is row_ids.Table {
  Key = Int
  fn column() -> row_ids.Column { Collections.whole().ids_in("id") }
}

pub type Notices {}
Notices is tables.Shared { name = "notice" }

pub fn notices() -> sql.Rows<Notices> { Notices.rows().read_only() }
pub fn collections() -> sql.Rows<Collections> { Collections.rows().read_only() }
pub fn schedules() -> sql.Rows<Schedules> { Schedules.rows().read_only() }
pub fn mandates() -> sql.Rows<Mandates> { Mandates.rows().read_only() }

// A collection or a schedule that a job has work to do on.
pub data Due is sql.Row { id: Int, mandate_id: Int }

pub fn awaiting_notice() -> sql.Writable<Collections, sql.Everyone> {
  Collections.rows().where("status = 'awaiting_notice'")
}

pub fn awaiting_bank() -> sql.Writable<Collections, sql.Everyone> {
  Collections.rows().where("status in ('noticed', 'submitting')")
}

pub fn schedule_times() -> jobs_sql.Times<Schedules, tables.Nobody> {
  jobs_sql.times(Schedules.whole(), "due_at", key: "id")
}

pub fn next_notice_id(edit tx: Tx) -> Int { db_group.next_id(edit tx, "notice (id)") }
pub fn next_schedule_id(edit tx: Tx) -> Int { db_group.next_id(edit tx, "schedule (id)") }

// Returns the new mandate's id.
pub fn add_mandate(edit tx: Tx, new: Mandate) -> Int {
  proved require has_hundredths(new.currency)

  row.required(tx.execute_one<Int>("""
    insert into {Mandates.rows()} (payer_name, email, currency, notice_days, tolerance_percent, is_cancelled)
    values ({new.payer_name}, {new.email}, {new.currency}, {new.notice_days}, {new.tolerance_percent}, false)
    returning id
    """))
}

fn plan_tables(edit plan: Plan, edit group: db_group.Tables) {
  group.required_row("mandate (id)", edit plan.mandate)
  group.rows("schedule (mandate_id, id)", edit plan.schedules)
  group.rows("collection (mandate_id, id)", edit plan.collections)
  group.rows("notice (mandate_id, id)", edit plan.notices)
}

// Loading replaces this, or fails with 404.
fn blank_plan() -> Plan {
  Plan {
    mandate: Mandate {
      payer_name: "-",
      email: "nobody@example.invalid",
      currency: "XXX",
      notice_days: 1,
      tolerance_percent: 0,
    },
  }
}

// ## Changing a plan

// Locks and loads a mandate's plan, and saves what `change` does to it. Returns what `change`
// returns, and the plan as it's now stored.
pub fn update<T: Owned>(
  edit tx: Tx,
  mandate_id: Int,
  change: pure fn(edit Plan, Calendar, Moment) -> T fails error.Error,
) -> (T, Plan) {
  // A job locks its schedule or collection before the plan. A route has to keep that order, or they
  // deadlock. Schedules come first, so that the collections include any that one has just made.
  _ = tx.all<Int>("""
    select id from {Schedules.rows()} where mandate_id = {mandate_id} order by id for no key update
    """)
  _ = tx.all<Int>("""
    select id from {Collections.rows()}
    where mandate_id = {mandate_id} and status not in ('submitted', 'cancelled')
    order by id for no key update
    """)
  update_plan(edit tx, mandate_id, (plan, calendar, now) => {
    await_answers(edit plan, calendar, now, change)
  })
}

// Like `update`, for a job, which has locked the one collection or schedule that it changes.
pub fn update_due<T: Owned>(
  edit tx: Tx,
  due: Due,
  change: pure fn(edit Plan, Calendar, Moment) -> T fails error.Error,
) -> T {
  (answer, _) = update_plan(edit tx, due.mandate_id, (plan, calendar, now) => {
    await_answers(edit plan, calendar, now, change)
  })

  answer
}

// Like `update`, for a change to just one schedule and its collections. It doesn't lock the others,
// since that's slow while the jobs have a backlog of them.
pub fn update_schedule(
  edit tx: Tx,
  mandate_id: Int,
  id: Int,
  change: pure fn(edit Plan, Calendar, Moment) fails error.Error,
) {
  _ = tx.one<Int>("select id from {Schedules.rows()} where id = {id} for no key update")
  _ = tx.all<Int>("""
    select id from {Collections.rows()}
    where schedule_id = {id} and status not in ('submitted', 'cancelled')
    order by id for no key update
    """)
  update_due(edit tx, Due { id, mandate_id }, change)
}

// Saves that the relay accepted one of this collection's notices.
pub fn record_delivery(edit tx: Tx, due: Due, notice_id: Int, sent_at: Moment) {
  _ = update_plan(edit tx, due.mandate_id, (plan, calendar, now) => {
    plan.record_delivery(notice_id, sent_at, calendar, now)
  })
}

// Saves why a try to mail this collection's notice failed. No job has locked the collection.
pub fn record_mail_failure(edit tx: Tx, id: Int, reason: MailError) {
  due = row.required(
    tx.one<Due>("select id, mandate_id from {Collections.rows()} where id = {id} for no key update")
  )
  update_due(edit tx, due, (plan, calendar, now) => {
    plan.record_mail_failure(id, reason, calendar, now)
  })
}

// Saves the bank's final answer about this collection.
pub fn end_submission(edit tx: Tx, due: Due, bank_has_it: Bool) {
  _ = update_plan(edit tx, due.mandate_id, (plan, calendar, now) => {
    plan.end_submission(due.id, bank_has_it, calendar, now)
  })
}

fn update_plan<T: Owned>(
  edit tx: Tx,
  mandate_id: Int,
  change: pure fn(edit Plan, Calendar, Moment) -> T fails error.Error,
) -> (T, Plan) {
  calendar = settings.Given<Calendar>.get()
  now = Clock.now()
  key = db_group.key(["{mandate_id}"])
  db_group.update(
    edit tx,
    key,
    blank_plan(),
    plan_tables,
    _ => true,
    plan => { keep_rules(edit plan, calendar, now, change) },
  )
}
