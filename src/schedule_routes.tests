// Scenes of schedules, on the real server.
import keys
import server/scenarios { kill, start }
import ./steps {
  end_schedule, bounce, notices_sent_on, set_email, set_price, add_collection, add_mandate,
  add_schedule, business, cancel, column, debits, pass_days, nearly_full, next_date, collections_of,
  post_schedule, revise, schedule_terms, terms, test_keys, with_server,
}

with scenarios
with Keys, keys.KeyChecks = test_keys()

test "a schedule is saved, and listed by its mandate" {
  with_server(() => {
    (_, ann, other) = (add_mandate(), add_mandate(), add_mandate())
    added = post_schedule(ann, "month", "2027-03-31")
    expect added.status() == 201
    expect added.body
      == `{"id":1,"mandate_id":2,"first_date":"2027-03-31","every":"month","day":31,"last_date":null,"amounts":[{"from_date":"2027-03-31","amount_cents":10000}],"next_date":"2027-04-30","is_blocked":false}`
    expect business().get("/schedules/1").body == added.body and collections_of(1) == "03-31"

    expect post_schedule(other, "year", "9999-12-31", "9999-12-31").status() == 201
    expect collections_of(2) == "" and next_date(2) == "9999-12-31"
    expect column("/schedules", "id") == "1 2"
      and column("/schedules?mandate_id={other}", "id") == "2"
    expect business().get("/schedules/99").status() == 404
    expect post_schedule(99, "month", "2027-03-31").status() == 404
  })
}

test "a schedule with a bad field, or a first date that has passed, is refused" {
  with_server(() => {
    ann = add_mandate()
    expect post_schedule(ann, "day", "2027-03-15").status() == 400
    mid_month = post_schedule(ann, "month_end", "2027-03-30")
    expect mid_month.status() == 400 and mid_month.contains("the last day of its month")
    expect post_schedule(ann, "month", "2027-03-15", "2027-03-14").status() == 400
    expect post_schedule(ann, "month", "2027-04-31").status() == 400
    for_nothing = schedule_terms("month", "2027-03-15").replace("10000", "0")
    expect business().post("/mandates/{ann}/schedules", for_nothing).status() == 400
    expect post_schedule(ann, "month", "2027-02-26").status() == 422
    expect column("/schedules", "id") == "" and column("/collections", "id") == ""

    id = post_schedule(ann, "month", "2027-03-01", "2027-03-01").int_at("id")
    expect collections_of(id) == "03-01" and collections_of(id, "date") == "03-04"
  })
}

test "a schedule that's repeated under its key is added once" {
  with_server(() => {
    (path, client) =
      ("/mandates/{add_mandate()}/schedules", business().with_header("idempotency-key", "k"))
    body = schedule_terms("month_end", "2027-03-31")
    expect client.post(path, body).body == client.post(path, body).body
    expect column("/schedules", "id") == "1" and column("/collections", "id") == "1"
  })
}

test "a mandate can have 20 schedules, which are listed a page at a time" {
  with_server(() => {
    for _ in 0..6 {
      ann = add_mandate()
      for _ in 0..20 {
        expect post_schedule(ann, "year", "2030-01-01").status() == 201
      }

      expect post_schedule(ann, "year", "2030-01-01").status() == 409
    }

    first = business().get("/schedules")
    expect first.int_at("items.size") == 100
    expect business().get("/schedules?after={first.text_at("next")}").int_at("items.size") == 20
  })
}

test "a payment that's cancelled or moved affects no other, and isn't made again" {
  with_server(() => {
    id = add_schedule("week", "2027-03-05", "2027-04-02")
    expect collections_of(id) == "03-05 03-12 03-19 03-26 04-02" and next_date(id) == "null"
    expect cancel(2).status() == 200 and revise(3, 10_000, 22).status() == 200
    by_hand = business().post("/mandates/1/collections", terms(500, 9).replace("-03-", "-04-"))
    expect by_hand.json_at("schedule_id") == "null" and by_hand.json_at("scheduled_date") == "null"

    kill()
    start([])
    pass_days("2027-03-01", "2027-04-20")
    expect collections_of(id) == "03-05 03-12 03-19 03-26 04-02"
    expect collections_of(id, "schedule_id") == "1 1 1 1 1"
    expect debits() == [
      "10000 2027-03-05", "10000 2027-03-22", "10000 2027-03-30", "10000 2027-04-02",
      "500 2027-04-09",
    ]
  })
}

test "a schedule is blocked by its mandate's limit, and stopped by its cancellation" {
  with_server(inserts: nearly_full, () => {
    added = post_schedule(1, "week", "2027-03-05")
    expect added.status() == 201 and collections_of(1) == "03-05"
    expect added.text_at("next_date") == "2027-03-12" and added.json_at("is_blocked") == "true"
    expect post_schedule(1, "week", "2027-03-05").status() == 409
    other = add_schedule("week", "2027-03-05")
    expect column("/schedules", "is_blocked") == "true false"

    expect business().post("/mandates/1/cancel", "").status() == 200
    expect next_date(1) == "null" and column("/schedules", "is_blocked") == "false false"
    expect collections_of(1, "status") == "cancelled" and next_date(other) == "2027-04-09"
    expect set_price(1, 12_000, "2027-03-05").status() == 409
    expect business().post("/mandates/2/cancel", "").status() == 200
    expect post_schedule(2, "week", "2027-03-05").status() == 409
  })
}

test "a collection that's entered by hand can block a schedule" {
  with_server(inserts: nearly_full, () => {
    expect post_schedule(1, "year", "2027-06-01").json_at("is_blocked") == "false"
    _ = add_collection(1, 100, 31)
    expect column("/schedules", "is_blocked") == "true"
  })
}

// ## Changing the price

test "a new price reaches existing collections under the rules for drift, unless one has its own" {
  (price, notices, charged_on) = each((12_000, "03-05 03-10", "03-15"), (10_250, "03-05", "03-12"))
  with_server(() => {
    id = add_schedule("week", "2027-03-05")
    pass_days("2027-03-01", "2027-03-10")
    expect revise(3, 7_000, 19).status() == 200
      and set_price(id, price, "2027-03-10").status() == 200
    pass_days("2027-03-10", "2027-03-30")
    expect notices_sent_on(2) == notices
    expect column("/bank/debits", "amount_cents") == "10000 {price} 7000 {price}"
    expect column("/bank/debits", "date") == "03-05 {charged_on} 03-19 03-30"
  })
}

test "a new price replaces the earlier changes from its date on" {
  with_server(() => {
    id = add_schedule("month", "2027-03-15")
    expect set_price(id, 11_000, "2027-06-01").status() == 200
    expect set_price(id, 12_000, "2027-09-01").int_at("amounts.size") == 3
    expect set_price(id, 10_500, "2027-08-01").json_at("amounts")
      == `[{"from_date":"2027-03-15","amount_cents":10000},{"from_date":"2027-06-01","amount_cents":11000},{"from_date":"2027-08-01","amount_cents":10500}]`
    expect set_price(id, 9_000, "2027-02-26").status() == 422
    expect set_price(id, 0, "2027-06-01").status() == 400
    expect set_price(99, 9_000, "2027-06-01").status() == 404

    pass_days("2027-08-15", "2027-08-15")
    expect collections_of(id) == "03-15 04-15 05-15 06-15 07-15 08-15 09-15"
    expect collections_of(id, "amount_cents") == "10000 10000 10000 11000 11000 10500 10500"
  })
}

test "a price is listed even if it repeats the one before, or begins after the end" {
  with_server(() => {
    id = add_schedule("month", "2027-03-15", "2027-05-15")
    expect set_price(id, 10_000, "2027-04-01").status() == 200
    expect set_price(id, 12_000, "2027-06-01").json_at("amounts")
      == `[{"from_date":"2027-03-15","amount_cents":10000},{"from_date":"2027-04-01","amount_cents":10000},{"from_date":"2027-06-01","amount_cents":12000}]`
    pass_days("2027-03-01", "2027-06-16")
    expect debits() == ["10000 2027-03-15", "10000 2027-04-15", "10000 2027-05-17"]
  })
}

test "a price from before the first date counts from the first date" {
  with_server(() => {
    id = add_schedule("month", "2027-03-15")
    expect set_price(id, 11_000, each("2027-03-01", "2027-03-15")).json_at("amounts")
      == `[{"from_date":"2027-03-15","amount_cents":11000}]`
    expect collections_of(id, "amount_cents") == "11000"
  })
}

test "a new price ignores the business's moves, and only a change of amount shields a collection" {
  with_server(() => {
    id = add_schedule("week", "2027-03-05")
    other = post_schedule(1, "month", "2027-03-19").int_at("id")
    by_hand = add_collection(1, 10_000, 19)
    expect revise(1, 10_000, 31).status() == 200 and revise(2, 10_000, 8).status() == 200
    expect revise(3, 7_000, 19).status() == 200 and revise(3, 10_000, 19).status() == 200
    expect cancel(4).status() == 200
    pass_days("2027-03-01", "2027-03-01")
    expect bounce(1).text_at("status") == "held"

    expect set_price(id, 12_000, "2027-03-12").status() == 200
    expect collections_of(id, "amount_cents") == "10000 12000 10000 10000 12000"
    expect collections_of(other, "amount_cents") == "10000"
    expect business().get("/collections/{by_hand}").int_at("amount_cents") == 10_000
    expect set_price(id, 13_000, "2027-03-05").status() == 200
    expect collections_of(id, "amount_cents") == "13000 13000 10000 10000 13000"
  })
}

// ## Ending

test "an end cancels just that schedule's later payments, wherever they've been moved" {
  with_server(() => {
    id = add_schedule("week", "2027-03-05")
    other = post_schedule(1, "month", "2027-03-19").int_at("id")
    _ = add_collection(1, 10_000, 31)
    expect revise(2, 10_000, 31).status() == 200 and revise(3, 7_000, 8).status() == 200

    ended = end_schedule(id, "2027-03-12")
    expect ended.text_at("last_date") == "2027-03-12" and ended.json_at("next_date") == "null"
    expect column("/collections?status=cancelled", "id") == "3 4 5"
    expect next_date(other) == "2027-04-19"
  })
}

test "an end that's still to come leaves the payments up to it" {
  with_server(() => {
    id = add_schedule("month", "2027-03-15")
    expect end_schedule(id, "2027-05-15").text_at("next_date") == "2027-04-15"
    pass_days("2027-08-01", "2027-08-01")
    expect collections_of(id) == "03-15 04-15 05-15" and next_date(id) == "null"
  })
}

test "an end can be repeated or brought forward, but not put off" {
  with_server(() => {
    id = add_schedule("week", "2027-03-05", "2027-03-26")
    expect end_schedule(id, "2027-03-27").status() == 409
    expect end_schedule(id, "2027-03-26").status() == 200
    expect end_schedule(id, "2027-03-25").status() == 200
    expect end_schedule(id, "2027-03-26").status() == 409
    expect end_schedule(id, "soon").status() == 400
      and end_schedule(99, "2027-03-01").status() == 404
    expect column("/collections?status=cancelled", "id") == "4"

    expect business().post("/mandates/1/cancel", "").status() == 200
    for long_ago in ["2026-01-01", "0001-01-01"] {
      expect end_schedule(id, long_ago).text_at("last_date") == long_ago
    }

    expect end_schedule(id, "0000-01-01").status() == 400  // The database has no year 0.
  })
}
