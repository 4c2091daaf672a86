// The migrations.
import server/db
import server/db_group
import server/idempotency_sql
import server/jobs_sql

pub type Migrations {}

// At startup the server runs any of these that it hasn't run before. To change a table, add a step
// at the end, and never edit one that has run.
pub Migrations is db.Schema {
  steps = [
    // Another app has another id, so neither starts on the other's database.
    db.app_id("6b9958b685afcc54"),
    idempotency_sql.create_table,
    db.step(
      "create_mandate",
      """
        create table mandate (
          id bigserial primary key,
          payer_name text not null,
          email text not null,
          currency text not null,
          notice_days integer not null check (notice_days >= 1),
          tolerance_percent numeric(5, 2) not null check (tolerance_percent between 0 and 100),
          is_cancelled boolean not null)
        """,
    ),
    db_group.create_table,
    db.step(
      "create_collection",
      """
        create table collection (
          id bigserial primary key,
          mandate_id bigint not null references mandate,
          amount_cents bigint not null check (amount_cents >= 1),
          requested_date date not null,
          date date not null check (date >= requested_date),
          status text not null);
        create index collection_by_mandate on collection (mandate_id, id);
        create index collection_by_status on collection (status, id)
        """,
    ),
    jobs_sql.create_calls_table,
    db.step(
      "create_notice",
      """
        create table notice (
          id bigserial primary key,
          mandate_id bigint not null references mandate,
          collection_id bigint not null references collection,
          email text not null,
          amount_cents bigint not null,
          date date not null,
          requested_date date not null,
          delivery text not null,
          sent_at timestamptz,
          check (delivery <> 'delivered' or sent_at is not null));
        create index notice_by_mandate on notice (mandate_id, id);
        create index notice_by_collection on notice (collection_id, id);
        alter table collection
          add column notice_id bigint references notice deferrable initially deferred,
          add column due_at timestamptz;
        create index notice_due on collection (due_at, id) where status = 'awaiting_notice'
        """,
    ),
    db.step(
      "create_bank_debit",
      """
        create table bank_debit (
          collection_id bigint primary key,
          amount_cents bigint not null,
          currency text not null,
          date date not null,
          received_at timestamptz not null);
        create index submission_due on collection (due_at, id) where status in ('noticed', 'submitting')
        """,
    ),

    // An older build would charge a collection that has been cancelled, so it mustn't start.
    db.step(
      "add_cancel_requested",
      "alter table collection add column cancel_requested boolean not null default false",
    ).block_rollback(),
    db.step(
      "add_mail_failure",
      """
        alter table collection
          add column mail_failing_since timestamptz,
          add column mail_error text
        """,
    ),
    db.step(
      "index_mail_failing",
      """
        create index concurrently if not exists mail_failing on collection (id)
        where mail_failing_since is not null
        """,
    ),

    // An older build would neither keep up a schedule nor stop it, so it mustn't start.
    db.step(
      "create_schedule",
      """
        create table schedule (
          id bigserial primary key,
          mandate_id bigint not null references mandate,
          first_date date not null,
          every text not null,
          last_date date,
          amounts jsonb not null,
          next_date date check (next_date >= first_date and next_date <= last_date),
          due_at timestamptz);
        create index schedule_by_mandate on schedule (mandate_id, id);
        create index schedule_due on schedule (due_at, id) where due_at is not null
        """,
    ).block_rollback(),
    db.step(
      "add_collection_schedule",
      """
        alter table collection
          add column schedule_id bigint references schedule,
          add column scheduled_date date,
          add column has_own_amount boolean not null default false
        """,
    ),
    db.step(
      "index_collection_by_payment",
      """
        create unique index concurrently if not exists collection_by_payment
        on collection (schedule_id, scheduled_date) where schedule_id is not null
        """,
    ),

    // An older build would go back to the first date's day, so it mustn't start.
    db.step(
      "add_schedule_day",
      """
        alter table schedule add column day integer check (day between 1 and 31);
        update schedule set day = extract(day from first_date)
        where every not in ('week', 'month_end');
        alter table schedule add check ((day is null) = (every in ('week', 'month_end')))
        """,
    ).block_rollback(),

    // This does what `Schedule.set_end` would have done.
    db.step(
      "add_schedule_last_month",
      """
        alter table schedule add column last_month integer;
        update schedule set last_month = extract(year from last_date) * 12 + extract(month from last_date)
          - (day > extract(day from last_date) and extract(day from last_date + 1) <> 1)::integer
        where day is not null and last_date is not null
        """,
    ),
    db.step("add_shifted_date", "alter table collection add column shifted_date date"),

    // An older build wouldn't keep the holidays that have passed, so it mustn't start.
    db.step("create_holiday", "create table holiday (date date primary key)").block_rollback(),
  ]
}
