// Scenes of changing a schedule's day of the month, on the real server.
import keys
import sql
import server/scenarios
import ./steps { add_schedule, column, test_keys, with_old_rows, with_server }

with scenarios
with Keys, keys.KeyChecks = test_keys()

test "a schedule's day begins as its first date's, unless it's weekly or at the month's end" {
  with_server(() => {
    for every in ["week", "month", "quarter", "year", "month_end"] {
      _ = add_schedule(every, "2027-04-30")
    }

    expect column("/schedules", "day") == "null 30 30 30 null"
  })
}

// Runs the server on schedules that were stored before they had a day.
fn with_old_schedules(scene: fn()) {
  inserts: [Sql] = [
    "insert into mandate values (default, 'Ann Lee', 'ann@example.com', 'EUR', 3, 2.5, false)",
    """
      insert into schedule (mandate_id, first_date, every, last_date, amounts, next_date, due_at)
      select 1, first::date, every, last::date,
        jsonb_build_array(jsonb_build_object('from_date', first, 'amount_cents', 10000)),
        next::date, now()
      from (values
        ('2027-02-15', 'month', '2027-06-10', '2027-04-15'),
        ('2027-02-28', 'quarter', '2027-08-28', '2027-05-28'),
        ('2027-06-01', 'year', null, '2027-06-01'),
        ('2027-06-04', 'week', '2027-06-04', '2027-06-04'),
        ('2027-06-30', 'month_end', null, '2027-06-30')) as old (first, every, last, next)
      """,
    """
      insert into collection
        (mandate_id, amount_cents, requested_date, date, status, due_at, schedule_id, scheduled_date)
      values (1, 10000, '2027-03-15', '2027-03-15', 'awaiting_notice', '2027-03-08', 1, '2027-03-15')
      """,
  ]

  with_old_rows(inserts, migrations: 14, scene)
}

test "so does a stored schedule's" {
  with_old_schedules(() => { expect column("/schedules", "day") == "15 28 1 null null" })
}
