// Scenes of adding, revising and cancelling a collection, and of bounces, on the real server.
import keys
import server/scenarios { checkpoint, consistently, set_peer, wait }
import ./samples { march }
import ./steps {
  add_collection, add_mandate, bounce, business, cancel, debits, go_to, noticed_collection, reaches,
  revise, set_email, state, subjects, terms, test_keys, with_server,
}

with scenarios
with Keys, keys.KeyChecks = test_keys()

test "a new collection falls on the first business day that leaves time for a notice" {
  with_server(() => {
    ann = add_mandate()
    for (requested, expected) in [(1, 4), (4, 4), (13, 15), (26, 30)] {
      shown = business().get("/collections/{add_collection(ann, 10_000, requested)}")
      expect shown.text_at("requested_date") == "{march(requested)}"
      expect shown.text_at("date") == "{march(expected)}"
    }
  })
}

test "a collection needs a mandate, an amount and a date that hasn't passed" {
  with_server(() => {
    path = "/mandates/{add_mandate()}/collections"
    expect business().post("/mandates/99/collections", terms(100, 10)).status() == 404
    expect business().post(path, terms(0, 10)).status() == 400
    expect business().post(path, terms(100_000_000_000, 10)).status() == 400
    expect business().post(path, terms(100, 10).replace("03-10", "02-28")).status() == 422
    expect business().post(path, terms(99_999_999_999, 31).replace("2027-03", "9999-12")).status()
      == 201
  })
}

test "a request that's repeated under its key adds one collection" {
  with_server(() => {
    (path, client) =
      ("/mandates/{add_mandate()}/collections", business().with_header("idempotency-key", "k"))
    expect client.post(path, terms(100, 10)).body == client.post(path, terms(100, 10)).body
    expect business().get("/collections").int_at("items.size") == 1
  })
}

test "collections can be cancelled, and listed by mandate and status" {
  with_server(() => {
    (ann, other) = (add_mandate(), add_mandate())
    (first, second) = (add_collection(ann, 100, 17), add_collection(other, 100, 18))
    expect cancel(first).status() == 200
      and cancel(first).status() == 200
      and cancel(99).status() == 404
    expect state(first) == "cancelled 2027-03-17" and state(second) == "awaiting_notice 2027-03-18"
    for (query, id) in [("status=cancelled", first), ("mandate_id={other}", second)] {
      listed = business().get("/collections?{query}")
      expect listed.int_at("items.size") == 1 and listed.int_at("items.0.id") == id
    }
  })
}

// ## Revisions

test "an amount that stays within tolerance is charged with no new notice" {
  with_server(() => {
    id = noticed_collection(4)
    since = checkpoint()
    go_to(3)
    expect business().patch("/collections/{id}", `{"amount_cents":10250}`).text_at("status")
      == "noticed"
    go_to(4)
    expect reaches(id, "submitted", 4)
    expect debits() == ["10250 2027-03-04"] and subjects(since).is_empty()
  })
}

test "an amount that drifts a cent further gets a new notice, and is deferred" {
  with_server(() => {
    id = noticed_collection(4)
    since = checkpoint()
    go_to(3)
    expect revise(id, 10_251, 4).text_at("date") == "2027-03-08"
    expect reaches(id, "noticed", 8)
    expect subjects(since) == ["Direct debit of EUR 102.51 on 2027-03-08"]

    go_to(4)
    expect consistently(3s, () => debits().is_empty())
    go_to(8)
    expect reaches(id, "submitted", 8) and debits() == ["10251 2027-03-08"]
  })
}

test "a date that moves earlier gets a new notice, and is deferred only if it has to be" {
  with_server(() => {
    id = noticed_collection(8)
    since = checkpoint()
    expect business().patch("/collections/{id}", `{"requested_date":"2027-03-05"}`).status() == 200
    expect reaches(id, "noticed", 5)
    expect revise(id, 10_000, 2).status() == 200
    expect reaches(id, "noticed", 4)
    expect subjects(since)
      == ["Direct debit of EUR 100.00 on 2027-03-05", "Direct debit of EUR 100.00 on 2027-03-04"]
  })
}

test "a revision while the relay has the mail leads to a second notice" {
  with_server(() => {
    since = checkpoint()
    set_peer("smtp", :slow(5s))
    id = add_collection(add_mandate(), 10_000, 4)
    wait(2s)
    expect business().get("/collections/{id}/notices").text_at("items.0.delivery") == "unconfirmed"
    expect revise(id, 20_000, 4).status() == 200
    expect reaches(id, "noticed", 4, 2m)
    expect subjects(since)
      == ["Direct debit of EUR 100.00 on 2027-03-04", "Direct debit of EUR 200.00 on 2027-03-04"]
  })
}

test "a collection that has ended can't be revised, and none can move into the past" {
  with_server(() => {
    (submitted, cancelled, open) =
      (noticed_collection(4), noticed_collection(4), noticed_collection(8))
    _ = cancel(cancelled)
    go_to(4)
    expect reaches(submitted, "submitted", 4)
    expect revise(submitted, 1, 10).status() == 409 and revise(cancelled, 1, 10).status() == 409
    expect revise(open, 1, 3).status() == 422 and revise(99, 1, 10).status() == 404
    expect business().patch("/collections/{open}", `{"amount_cents":null}`).status() == 400
    expect state(open) == "noticed 2027-03-08"
  })
}

// ## Bounces

test "a bounce holds the collection until the address is corrected" {
  with_server(() => {
    id = noticed_collection(4)
    since = checkpoint()
    expect bounce(1).text_at("status") == "held" and bounce(99).status() == 404
    go_to(4)
    expect consistently(3s, () => debits().is_empty() and subjects(since).is_empty())

    expect set_email(1, "ann").status() == 400 and set_email(99, "a@example.org").status() == 404
    expect set_email(1, "ann@example.org").text_at("email") == "ann@example.org"
    expect reaches(id, "noticed", 9) and since.outgoing_calls("MAIL ann@example.org").size == 1
    go_to(9)
    expect reaches(id, "submitted", 9) and debits() == ["10000 2027-03-09"]
  })
}

test "a bounce or a refusal holds that notice's collection, and no other" {
  with_server(() => {
    // Mandates, collections and notices are numbered apart, so that a mix-up of their ids shows.
    (_, _, ann) = (add_mandate(), add_mandate(), add_mandate())
    (later, bounced) = (add_collection(ann, 100, 31), add_collection(ann, 200, 4))
    expect reaches(bounced, "noticed", 4)
    kept = add_collection(ann, 300, 4)
    expect reaches(kept, "noticed", 4)
    reply = bounce(1)
    expect reply.int_at("id") == bounced and reply.text_at("status") == "held"

    set_peer("smtp", :status(550))
    expect reaches(add_collection(ann, 400, 4), "held", 4)
    expect state(later) == "awaiting_notice 2027-03-31" and state(kept) == "noticed 2027-03-04"
  })
}
