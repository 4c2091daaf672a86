// The migrations.
import server/db
import server/idempotency_sql

pub type Migrations {}

// At startup the server runs any of these that it hasn't run before. To change a table, add a step
// at the end, and never edit one that has run.
pub Migrations is db.Schema {
  steps = [
    // Another app has another id, so neither starts on the other's database.
    db.app_id("6b9958b685afcc54"),
    idempotency_sql.create_table,
    db.step(
      "create_mandate",
      """
        create table mandate (
          id bigserial primary key,
          payer_name text not null,
          email text not null,
          currency text not null,
          notice_days integer not null check (notice_days >= 1),
          tolerance_percent numeric(5, 2) not null check (tolerance_percent between 0 and 100),
          is_cancelled boolean not null)
        """,
    ),
  ]
}
