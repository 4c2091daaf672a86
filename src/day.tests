// Scenes of changing a schedule's day of the month, on the real server.
import keys
import sql
import server/scenarios
import ./steps {
  add_schedule, business, column, debits, end_schedule, nearly_full, next_date, pass_days, payments,
  post_schedule, set_day, set_price, test_keys, with_old_rows, with_server,
}

with scenarios
with Keys, keys.KeyChecks = test_keys()

test "a schedule's day begins as its first date's, unless it's weekly or at the month's end" {
  with_server(() => {
    for every in ["week", "month", "quarter", "year", "month_end"] {
      _ = add_schedule(every, "2027-04-30")
    }

    expect column("/schedules", "day") == "null 30 30 30 null"
  })
}

// Runs the server on schedules that were stored before they had a day.
fn with_old_schedules(scene: fn()) {
  inserts: [Sql] = [
    "insert into mandate values (default, 'Ann Lee', 'ann@example.com', 'EUR', 3, 2.5, false)",
    """
      insert into schedule (mandate_id, first_date, every, last_date, amounts, next_date, due_at)
      select 1, first::date, every, last::date,
        jsonb_build_array(jsonb_build_object('from_date', first, 'amount_cents', 10000)),
        next::date, now()
      from (values
        ('2027-02-15', 'month', '2027-06-10', '2027-04-15'),
        ('2027-02-28', 'quarter', '2027-08-28', '2027-05-28'),
        ('2027-06-01', 'year', null, '2027-06-01'),
        ('2027-06-04', 'week', '2027-06-04', '2027-06-04'),
        ('2027-06-30', 'month_end', null, '2027-06-30'),
        ('2027-05-31', 'month', '2027-06-30', '2027-05-31')) as old (first, every, last, next)
      """,
    """
      insert into collection
        (mandate_id, amount_cents, requested_date, date, status, due_at, schedule_id, scheduled_date)
      values (1, 10000, '2027-03-15', '2027-03-15', 'awaiting_notice', '2027-03-08', 1, '2027-03-15')
      """,
  ]

  with_old_rows(inserts, migrations: 14, scene)
}

test "so does a stored schedule's" {
  with_old_schedules(() => { expect column("/schedules", "day") == "15 28 1 null null 31" })
}

test "a payment whose time has come on its new day has its collection by the reply" {
  with_server(() => {
    id = add_schedule("month", "2027-03-24")
    expect payments(id) == "03-24" and next_date(id) == "2027-04-24"
    changed = set_day(id, 1)
    expect changed.status() == 200 and changed.int_at("day") == 1
    expect changed.text_at("next_date") == "2027-05-01" and payments(id) == "03-24 04-01"
    pass_days("2027-03-01", "2027-04-25")
    expect debits() == ["10000 2027-03-24", "10000 2027-04-01"]
  })
}

test "payments keep their months, and the very first keeps its date" {
  with_server(() => {
    (quarterly, yearly) =
      (add_schedule("quarter", "2027-03-15"), add_schedule("year", "2028-02-10"))
    expect set_day(quarterly, 31).text_at("next_date") == "2027-06-30"
    expect set_day(yearly, 30).text_at("next_date") == "2028-02-10"
    pass_days("2028-01-10", "2028-01-10")
    expect payments(quarterly) == "03-15 06-30 09-30 12-31"
    expect payments(yearly) == "2028-02-10" and next_date(yearly) == "2029-02-28"
  })
}

test "a payment has the price for its new date" {
  with_server(() => {
    id = add_schedule("month", "2027-03-15")
    expect set_price(id, 12_000, "2027-06-20").status() == 200
    expect set_day(id, 25).json_at("amounts")
      == `[{"from_date":"2027-03-15","amount_cents":10000},{"from_date":"2027-06-20","amount_cents":12000}]`
    pass_days("2027-03-01", "2027-06-25")
    expect debits()
      == ["10000 2027-03-15", "10000 2027-04-26", "10000 2027-05-25", "12000 2027-06-25"]
  })
}

test "a bad day is refused, and so is a schedule that has none or whose mandate is cancelled" {
  with_server(() => {
    id = add_schedule("month", "2027-03-15")
    for bad in ["0", "32", "1.5", `"5"`, "null"] {
      expect business().put("/schedules/{id}/day", `{"day":` + bad + "}").status() == 400
    }

    expect business().put("/schedules/{id}/day", `{}`).status() == 400
    expect set_day(add_schedule("week", "2027-03-05"), 5).status() == 409
    expect set_day(add_schedule("month_end", "2027-03-31"), 31).status() == 409
    expect set_day(99, 20).status() == 404

    (schedule, collections) = (business().get("/schedules/{id}"), business().get("/collections"))
    same = set_day(id, 15)
    expect same.status() == 200 and same.body == schedule.body
    expect business().get("/collections").body == collections.body

    expect business().post("/mandates/1/cancel", "").status() == 200
    expect set_day(id, 20).status() == 409 and set_day(id, 15).status() == 409
    expect column("/schedules", "day") == "15 null null"
  })
}

test "a change of day that's repeated under its key doesn't undo a later one" {
  with_server(() => {
    id = add_schedule("month", "2027-03-15")
    client = business().with_header("idempotency-key", "k")
    first = client.put("/schedules/{id}/day", `{"day":20}`)
    expect first.status() == 200 and set_day(id, 25).status() == 200
    expect client.put("/schedules/{id}/day", `{"day":20}`).body == first.body
    expect next_date(id) == "2027-04-25"
  })
}

test "a full mandate's schedule takes a new day, and stays blocked" {
  with_server(inserts: nearly_full, () => {
    id = post_schedule(1, "month", "2027-03-24").int_at("id")
    changed = set_day(id, 1)
    expect changed.text_at("next_date") == "2027-04-01" and changed.json_at("is_blocked") == "true"
    expect payments(id) == "03-24"
  })
}

// ## Near an end

test "an earlier day doesn't bring back a payment that an end has removed" {
  is_ended_later = each(false, true)
  with_server(() => {
    id = add_schedule("month", "2027-03-15", if is_ended_later { none } else { "2027-06-10" })
    if is_ended_later { expect end_schedule(id, "2027-06-10").status() == 200 }
    expect set_day(id, 5).status() == 200 and end_schedule(id, "2027-06-09").status() == 200
    expect set_day(id, 6).status() == 200
    pass_days("2027-07-01", "2027-07-01")
    expect payments(id) == "03-15 04-05 05-06" and next_date(id) == "null"
  })
}

test "a payment that a later day puts after the end gets no collection" {
  with_server(() => {
    (soon, later) = (
      add_schedule("month", "2027-03-15", "2027-04-20"),
      add_schedule("month", "2027-03-15", "2027-05-20"),
    )
    expect set_day(soon, 20).text_at("next_date") == "2027-04-20"
    expect set_day(soon, 21).json_at("next_date") == "null" and set_day(later, 21).status() == 200
    pass_days("2027-07-01", "2027-07-01")
    expect payments(soon) == "03-15" and payments(later) == "03-15 04-21"
  })
}

test "a stored schedule keeps the months that its end left it" {
  with_old_schedules(() => {
    for id in [1, 2, 6] { expect set_day(id, 5).status() == 200 }
    pass_days("2027-09-01", "2027-09-01")
    expect payments(1) == "03-15 04-05 05-05" and payments(2) == "05-05 08-05"
    expect payments(6) == "05-31 06-05"
  })
}
