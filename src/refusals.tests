// Each request that a plan refuses gets a status and a `code`, which callers can rely on.
import keys
import server/scenarios { Reply }
import ./steps {
  add_collection, add_mandate, add_schedule, business, cancel, end_schedule, go_to, nearly_full,
  noticed_collection, post_schedule, reaches, revise, set_day, terms, test_keys, with_server,
}

with scenarios
with Keys, keys.KeyChecks = test_keys()

fn refusal(reply: Reply) -> Text { "{reply.status()} {reply.text_at("code")}" }

test "a collection that has ended is refused as cancelled, or as with the bank" {
  with_server(() => {
    (cancelled, submitted) = (noticed_collection(4), noticed_collection(4))
    expect cancel(cancelled).status() == 200
    go_to(4)
    expect reaches(submitted, "submitted", 4)
    expect refusal(revise(cancelled, 5_000, 31)) == "409 cancelled"
    expect refusal(revise(submitted, 5_000, 31)) == "409 with_the_bank"
    expect refusal(cancel(submitted)) == "409 with_the_bank"
  })
}

test "each of a mandate's limits has its own code" {
  with_server(inserts: nearly_full, () => {
    _ = add_collection(1, 10_000, 31)
    expect refusal(business().post("/mandates/1/collections", terms(10_000, 31)))
      == "409 mandate_full"

    other = add_mandate()
    for _ in 0..20 {
      expect post_schedule(other, "month", "2027-06-04").status() == 201
    }

    expect refusal(post_schedule(other, "month", "2027-06-04")) == "409 too_many_schedules"
  })
}

test "a bad date or day has its own code, unless the mandate is cancelled" {
  with_server(() => {
    id = add_schedule("week", "2027-06-04", "2027-06-11")
    past = `{"amount_cents":10000,"requested_date":"2027-02-26"}`
    expect refusal(business().post("/mandates/1/collections", past)) == "422 date_passed"
    expect refusal(set_day(id, 5)) == "409 has_no_day"
    expect refusal(end_schedule(id, "2027-06-12")) == "409 ends_earlier"

    expect business().post("/mandates/1/cancel", "").status() == 200
    expect refusal(business().post("/mandates/1/collections", past)) == "409 cancelled"
    expect refusal(set_day(id, 5)) == "409 cancelled"
  })
}
