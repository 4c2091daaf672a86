// Scenes of changing a schedule's day of the month, on the real server.
import json
import keys
import sql
import server/scenarios { kill, start }
import ./steps {
  add_schedule, anns_row, bounce, business, cancel, notices_sent_on, set_email, column, debits,
  end_schedule, nearly_full, next_date, pass_days, collections_of, post_schedule, set_day,
  set_price, test_keys, with_server,
}

with scenarios
with Keys, keys.KeyChecks = test_keys()

test "a schedule's day begins as its first date's, unless it's weekly or at the month's end" {
  with_server(() => {
    for every in ["week", "month", "quarter", "year", "month_end"] {
      _ = add_schedule(every, "2027-04-30")
    }

    expect column("/schedules", "day") == "null 30 30 30 null"
  })
}

// Runs the server on schedules that were stored before they had a day.
fn with_old_schedules(scene: fn()) {
  inserts: [Sql] = [
    anns_row,
    """
      insert into schedule (mandate_id, first_date, every, last_date, amounts, next_date, due_at)
      select 1, first::date, every, last::date,
        jsonb_build_array(jsonb_build_object('from_date', first, 'amount_cents', 10000)),
        next::date, now()
      from (values
        ('2027-02-15', 'month', '2027-06-10', '2027-04-15'),
        ('2027-02-28', 'quarter', '2027-08-28', '2027-05-28'),
        ('2027-06-01', 'year', null, '2027-06-01'),
        ('2027-06-04', 'week', '2027-06-04', '2027-06-04'),
        ('2027-06-30', 'month_end', null, '2027-06-30'),
        ('2027-05-31', 'month', '2027-06-30', '2027-05-31')) as old (first, every, last, next)
      """,
    """
      insert into collection
        (mandate_id, amount_cents, requested_date, date, status, due_at, schedule_id, scheduled_date)
      values (1, 10000, '2027-03-15', '2027-03-15', 'awaiting_notice', '2027-03-08', 1, '2027-03-15')
      """,
  ]

  with_server(release: :before_changes_of_day, inserts, scene)
}

test "a schedule that was stored without a day gets the one that a new schedule would" {
  with_old_schedules(() => { expect column("/schedules", "day") == "15 28 1 null null 31" })
}

test "a payment whose time has come on its new day has its collection by the reply" {
  with_server(() => {
    id = add_schedule("month", "2027-03-24")
    expect collections_of(id) == "03-24" and next_date(id) == "2027-04-24"
    changed = set_day(id, 1)
    expect changed.status() == 200 and changed.int_at("day") == 1
    expect changed.text_at("next_date") == "2027-05-01" and collections_of(id) == "03-24 04-01"
    pass_days("2027-03-01", "2027-04-25")
    expect debits() == ["10000 2027-03-24", "10000 2027-04-01"]
  })
}

test "payments keep their months, and the very first keeps its date" {
  with_server(() => {
    (quarterly, yearly) =
      (add_schedule("quarter", "2027-03-15"), add_schedule("year", "2028-02-10"))
    expect set_day(quarterly, 31).text_at("next_date") == "2027-06-30"
    expect set_day(yearly, 30).text_at("next_date") == "2028-02-10"
    pass_days("2028-01-10", "2028-01-10")
    expect collections_of(quarterly) == "03-15 06-30 09-30 12-31"
    expect collections_of(yearly) == "2028-02-10" and next_date(yearly) == "2029-02-28"
  })
}

test "an earlier day can put two months' debits on one business day" {
  with_server(() => {
    id = add_schedule("month", "2027-07-31")
    expect set_day(id, 1).status() == 200
    pass_days("2027-06-20", "2027-08-03")
    expect debits() == ["10000 2027-08-02", "10000 2027-08-02"]
  })
}

test "a payment has the price for its new date" {
  with_server(() => {
    id = add_schedule("month", "2027-03-15")
    expect set_price(id, 12_000, "2027-06-20").status() == 200
    expect set_day(id, 25).json_at("amounts")
      == `[{"from_date":"2027-03-15","amount_cents":10000},{"from_date":"2027-06-20","amount_cents":12000}]`
    pass_days("2027-03-01", "2027-06-25")
    expect debits()
      == ["10000 2027-03-15", "10000 2027-04-26", "10000 2027-05-25", "12000 2027-06-25"]
  })
}

test "a bad day is refused, and so is a schedule that has none or whose mandate is cancelled" {
  with_server(() => {
    id = add_schedule("month", "2027-03-15")
    for bad in ["0", "32", "1.5", `"5"`, "null"] {
      expect business().put("/schedules/{id}/day", `{"day":` + bad + "}").status() == 400
    }

    expect business().put("/schedules/{id}/day", `{}`).status() == 400
    expect set_day(add_schedule("week", "2027-03-05"), 5).status() == 409
    expect set_day(add_schedule("month_end", "2027-03-31"), 31).status() == 409
    expect set_day(99, 20).status() == 404

    // The weekly schedule's first notice mustn't go out between the two lists.
    pass_days("2027-03-01", "2027-03-01")
    (schedule, collections) = (business().get("/schedules/{id}"), business().get("/collections"))
    same = set_day(id, 15)
    expect same.status() == 200 and same.body == schedule.body
    expect business().get("/collections").body == collections.body

    expect business().post("/mandates/1/cancel", "").status() == 200
    expect set_day(id, 20).status() == 409 and set_day(id, 15).status() == 409
    expect column("/schedules", "day") == "15 null null"
  })
}

test "a change of day that's repeated under its key doesn't undo a later one" {
  with_server(() => {
    id = add_schedule("month", "2027-03-15")
    client = business().with_header("idempotency-key", "k")
    first = client.put("/schedules/{id}/day", `{"day":20}`)
    expect first.status() == 200 and set_day(id, 25).status() == 200
    expect client.put("/schedules/{id}/day", `{"day":20}`).body == first.body
    expect next_date(id) == "2027-04-25"
  })
}

test "a full mandate's schedule takes a new day, and stays blocked" {
  with_server(inserts: nearly_full, () => {
    id = post_schedule(1, "month", "2027-03-24").int_at("id")
    changed = set_day(id, 1)
    expect changed.text_at("next_date") == "2027-04-01" and changed.json_at("is_blocked") == "true"
    expect collections_of(id) == "03-24"
  })
}

// ## Existing collections

fn move(id: Int, to: Str) -> Int {
  business().patch("/collections/{id}", json.object().put("requested_date", to).finish()).status()
}

test "a new day moves the collections after the first, and lasts through a restart" {
  with_server(() => {
    id = add_schedule("month", "2027-03-15")
    expect column("/schedules", "day") == "15"
    pass_days("2027-03-01", "2027-03-10")
    first = business().get("/collections/1").body
    changed = set_day(id, 28)
    expect changed.int_at("day") == 28 and changed.text_at("next_date") == "2027-05-28"
    expect business().get("/collections/1").body == first
    expect collections_of(id, "requested_date") == "03-15 04-28"
      and collections_of(id) == "03-15 04-15"

    kill()
    start([])
    pass_days("2027-03-10", "2027-06-30")
    expect column("/bank/debits", "date") == "03-15 04-28 05-28 06-28"
    expect List.filled_by(4, i => notices_sent_on(i + 1)).join(" ") == "03-08 04-21 05-21 06-21"
  })
}

test "an announced collection gets a new notice, unless its new date has passed" {
  (day, notices, charged_on) = each(
    (19, "04-15 04-16", "03-22 04-21 05-19"),
    (16, "04-15 04-16", "03-22 04-21 05-17"),
    (5, "04-15", "03-22 04-22 05-05"),
  )
  with_server(() => {
    id = add_schedule("month", "2027-03-22")
    pass_days("2027-03-01", "2027-04-16")
    expect notices_sent_on(2) == "04-15" and set_day(id, day).status() == 200
    pass_days("2027-04-16", "2027-05-20")
    expect notices_sent_on(2) == notices and column("/bank/debits", "date") == charged_on
  })
}

test "a new day leaves what the business has moved, entered or cancelled, and every amount" {
  with_server(() => {
    id = add_schedule("month", "2027-03-15")
    pass_days("2027-03-01", "2027-04-12")
    expect move(2, "2027-04-20") == 200
    expect business().patch("/collections/3", `{"amount_cents":7000}`).status() == 200
    by_hand = `{"amount_cents":10000,"requested_date":"2027-05-15"}`
    expect business().post("/mandates/1/collections", by_hand).status() == 201

    expect set_day(id, 25).status() == 200
    expect column("/collections", "requested_date") == "03-15 04-20 05-25 05-15"
    expect column("/collections", "amount_cents") == "10000 10000 7000 10000"
    expect set_day(id, 12).status() == 200
    expect column("/collections", "requested_date") == "03-15 04-20 05-12 05-15"
    expect cancel(3).status() == 200 and set_day(id, 18).text_at("next_date") == "2027-06-18"
    expect column("/collections", "requested_date") == "03-15 04-20 05-12 05-15"
    expect column("/collections?status=cancelled", "id") == "3"
  })
}

test "a collection follows the day only from the date that its schedule last gave it" {
  with_server(() => {
    id = add_schedule("month", "2027-03-02")
    other = post_schedule(1, "month", "2027-03-02").int_at("id")
    expect move(2, "2027-04-20") == 200
    for day in [20, 25] { expect set_day(id, day).status() == 200 }
    expect collections_of(id, "requested_date") == "03-02 04-20"

    expect move(2, "2027-04-02") == 200 and set_day(id, 25).status() == 200
    expect collections_of(id, "requested_date") == "03-02 04-02"
    expect set_day(id, 26).status() == 200 and collections_of(id, "requested_date") == "03-02 04-26"
    expect move(2, "2027-04-02") == 200 and set_day(id, 27).status() == 200
    expect collections_of(id, "requested_date") == "03-02 04-02"
    expect collections_of(other, "requested_date") == "03-02 04-02"
      and next_date(other) == "2027-05-02"
  })
}

test "a held collection moves, and stays held" {
  with_server(() => {
    id = add_schedule("month", "2027-03-15")
    pass_days("2027-03-01", "2027-04-08")
    expect bounce(2).text_at("status") == "held" and set_day(id, 27).status() == 200
    expect column("/collections?status=held", "requested_date") == "04-27"
    expect set_email(1, "ann@example.org").status() == 200
    pass_days("2027-04-08", "2027-04-27")
    expect column("/bank/debits", "date") == "03-15 04-27"
  })
}

test "a new day moves a collection that was stored before changes of day" {
  with_old_schedules(() => {
    expect set_day(1, 18).status() == 200 and collections_of(1, "requested_date") == "03-18"
  })
}

// ## Ends and prices after a change of day

test "an end cancels a payment that a later day has put after it" {
  with_server(() => {
    id = add_schedule("month", "2027-03-15")
    pass_days("2027-03-01", "2027-03-20")
    expect set_day(id, 28).status() == 200
    pass_days("2027-03-20", "2027-04-16")
    expect end_schedule(id, "2027-04-16").status() == 200
    expect collections_of(id, "status") == "submitted cancelled"
    pass_days("2027-04-16", "2027-04-30")
    expect debits() == ["10000 2027-03-15"]
  })
}

test "an end leaves a payment that an earlier day has put before it" {
  with_server(() => {
    id = add_schedule("month", "2027-03-25")
    pass_days("2027-03-01", "2027-03-26")
    expect set_day(id, 5).status() == 200 and end_schedule(id, "2027-04-10").status() == 200
    pass_days("2027-03-26", "2027-04-30")
    expect column("/bank/debits", "date") == "03-25 04-05" and collections_of(id) == "03-25 04-25"
  })
}

test "an end leaves a payment that the business has moved past it" {
  with_server(() => {
    id = add_schedule("month", "2027-03-15")
    pass_days("2027-03-01", "2027-03-20")
    expect move(2, "2027-04-28") == 200 and end_schedule(id, "2027-04-16").status() == 200
    pass_days("2027-03-20", "2027-04-30")
    expect column("/bank/debits", "date") == "03-15 04-28"
  })
}

test "a new price goes by the date that a change of day has given a payment" {
  (day, amount_cents, from_date, charged) = each(
    (28, 5_000, "2027-04-28", "10000 5000 5000"),
    (5, 12_000, "2027-04-10", "10000 10000 12000"),
  )
  with_server(() => {
    id = add_schedule("month", "2027-03-15")
    pass_days("2027-03-01", "2027-03-20")
    expect set_day(id, day).status() == 200
    expect set_price(id, amount_cents, from_date).status() == 200
    pass_days("2027-03-20", "2027-05-28")
    expect column("/bank/debits", "amount_cents") == charged
    expect column("/bank/debits", "date") == "03-15 04-{day.zero_pad(2)} 05-{day.zero_pad(2)}"
  })
}

test "a collection keeps its new price when a change of day puts it before that price's date" {
  with_server(() => {
    id = add_schedule("month", "2027-03-15")
    pass_days("2027-03-01", "2027-03-20")
    expect set_price(id, 12_000, "2027-04-10").status() == 200 and set_day(id, 5).status() == 200
    pass_days("2027-03-20", "2027-05-05")
    expect debits() == ["10000 2027-03-15", "12000 2027-04-05", "12000 2027-05-05"]
  })
}

test "a collection that the business has moved keeps its payment's date through a change of day" {
  with_server(() => {
    id = add_schedule("month", "2027-03-15")
    pass_days("2027-03-01", "2027-03-20")
    expect move(2, "2027-04-20") == 200 and set_day(id, 28).status() == 200
    expect set_price(id, 5_000, "2027-04-16").status() == 200
    expect end_schedule(id, "2027-04-16").status() == 200
    pass_days("2027-03-20", "2027-05-31")
    expect debits() == ["10000 2027-03-15", "10000 2027-04-20"]
  })
}

// ## Near an end

test "a collection that a later day would put after the end moves to the end" {
  with_server(() => {
    id = add_schedule("month", "2027-03-15")
    pass_days("2027-03-01", "2027-03-20")
    expect end_schedule(id, "2027-04-16").status() == 200 and set_day(id, 28).status() == 200
    expect collections_of(id, "requested_date") == "03-15 04-16"
      and collections_of(id) == "03-15 04-15"
    pass_days("2027-03-20", "2027-04-30")
    expect column("/bank/debits", "date") == "03-15 04-16" and notices_sent_on(2) == "04-09"
  })
}

test "a payment with no collection yet falls on the end, if a later day would put it after that" {
  with_server(() => {
    id = add_schedule("month", "2027-03-15", "2027-06-15")
    expect set_day(id, 16).status() == 200
    pass_days("2027-03-01", "2027-06-17")
    expect column("/bank/debits", "date") == "03-15 04-16 05-17 06-15"
    expect collections_of(id) == "03-15 04-16 05-16 06-15" and column("/schedules", "day") == "16"
  })
}

test "a payment that falls on the end follows later changes of day, until an end removes it" {
  with_server(() => {
    id = add_schedule("quarter", "2027-03-15", "2027-06-15")
    for (day, expected) in [(25, 15), (10, 10), (25, 15)] {
      expect set_day(id, day).status() == 200 and next_date(id) == "2027-06-{expected}"
    }

    expect end_schedule(id, "2027-06-15").text_at("next_date") == "2027-06-15"
    expect end_schedule(id, "2027-06-14").json_at("next_date") == "null"
    expect set_day(id, 10).json_at("next_date") == "null"
  })
}

test "an earlier day adds no payment in the month of the end" {
  with_server(() => {
    id = add_schedule("month", "2027-03-15", "2027-06-10")
    expect set_day(id, 5).status() == 200
    pass_days("2027-03-01", "2027-06-11")
    expect column("/bank/debits", "date") == "03-15 04-05 05-05"
  })
}

test "an earlier day doesn't bring back a payment that an end has removed" {
  is_ended_later = each(false, true)
  with_server(() => {
    id = add_schedule("month", "2027-03-15", if is_ended_later { none } else { "2027-06-10" })
    if is_ended_later { expect end_schedule(id, "2027-06-10").status() == 200 }
    expect set_day(id, 5).status() == 200 and end_schedule(id, "2027-06-09").status() == 200
    expect set_day(id, 6).status() == 200
    pass_days("2027-07-01", "2027-07-01")
    expect collections_of(id) == "03-15 04-05 05-06" and next_date(id) == "null"
  })
}

test "a stored schedule keeps the months that its end left it" {
  with_old_schedules(() => {
    for id in [1, 2, 6] { expect set_day(id, 5).status() == 200 }
    pass_days("2027-09-01", "2027-09-01")
    expect collections_of(1) == "03-15 04-05 05-05" and collections_of(2) == "05-05 08-05"
    expect collections_of(6) == "05-31 06-05"
  })
}

// Runs the server on what an earlier release left after a later day. It had dropped the first
// schedule's last payment, moved the second's past the end, and not yet reached the third's.
fn with_old_ends(scene: fn()) {
  inserts: [Sql] = [
    anns_row,
    """
      insert into schedule
        (mandate_id, first_date, every, day, last_date, last_month, amounts, next_date, due_at)
      select 1, '2027-02-15', every, 23, make_date(2027, month, 16), 2027 * 12 + month,
        jsonb_build_array(jsonb_build_object('from_date', '2027-02-15', 'amount_cents', 10000)),
        next::date, next::date - 40
      from (values ('quarter', 5, null), ('month', 3, null), ('month', 5, '2027-04-23'))
        as old (every, month, next)
      """,
    """
      insert into collection (mandate_id, amount_cents, requested_date, date, status, due_at,
        schedule_id, scheduled_date, shifted_date)
      values (1, 10000, '2027-03-23', '2027-03-23', 'awaiting_notice', '2027-03-16',
        2, '2027-03-15', '2027-03-23')
      """,
  ]

  with_server(release: :before_kept_holidays, inserts, scene)
}

test "a stored schedule gets its last payment, unless its next date is already null" {
  with_old_ends(() => {
    for day in [10, 25] { expect set_day(1, day).json_at("next_date") == "null" }
    pass_days("2027-06-01", "2027-06-01")
    expect collections_of(1) == "" and collections_of(3) == "04-23 05-16"
  })
}

type LaterChange = nothing | new_day | same_end

test "a collection that was stored after its end stays there, until a new day or another end" {
  (change, charged_on) =
    each((LaterChange.nothing, "03-23"), (LaterChange.new_day, "03-16"), (LaterChange.same_end, ""))
  with_old_ends(() => {
    match change {
      :nothing => {}
      :new_day => expect set_day(2, 24).status() == 200
      :same_end => expect end_schedule(2, "2027-03-16").status() == 200
    }

    pass_days("2027-03-01", "2027-03-24")
    expect column("/bank/debits", "date") == charged_on
  })
}
