// These tests run the real server beside an empty database, on a simulated network and clock.
import keys { FakeKeys }
import server/scenarios {
  Checkpoint, Reply, TestClient, anonymous, as_user, becomes_true, checkpoint, consistently, kill,
  last_as_reply, mail_relay_address, move_clock, served_routes, set_peer, start, wait,
}
import sim
import tasks
import ./samples { march }

import ./steps {
  test_keys, with_server, business, anns_json, bos_json, add_mandate, terms, add_collection, revise,
  bounce, set_email, cancel, state, reaches, go_to, go_to_moment, subjects, debits,
  noticed_collection, is_cancel_requested, notices_sent_on, pass_days,
}

with scenarios

with Keys, KeyChecks = test_keys()

test "every route needs the token" {
  with_server(() => {
    for stranger in [
      anonymous(),
      as_user("eve").with_header("authorization", "Bearer a wrong guess"),
    ] {
      for (method, pattern) in served_routes() {
        path = pattern.split('/')
          .map(part => if part.starts_with(":") { "1" } else { "{part}" })
          .join("/")
        status = stranger.call(method, path, if method == "GET" { "" } else { "\{}" }).status()
        expect status == if path == "/healthz" { 200 } else { 401 }
      }
    }

    expect served_routes().size >= 20
  })
}

test "the server doesn't start with a token that could be guessed"
    with Keys, KeyChecks =
      FakeKeys.with_keys([("DATABASE_URL", "".bytes), ("API_TOKEN", "fifteen bytes..".bytes)]) {
  with_server(autostart: false, () => {
    since = checkpoint()
    start([])
    expect since.exit_codes() == [2] and since.was_logged("API_TOKEN")
  })
}

test "a notice is mailed once, two business days before it has to be" {
  with_server(() => {
    since = checkpoint()
    id = add_collection(add_mandate(), 10_000, 17)
    go_to(9)
    expect consistently(3s, () => subjects(since).is_empty())

    go_to(10)
    expect reaches(id, "noticed", 17)
    expect consistently(3s, () => subjects(since) == ["Direct debit of EUR 100.00 on 2027-03-17"])
    letter = last_as_reply(since.outgoing_calls("MAIL ann@example.com"))
    expect letter.contains("Acme Water will collect EUR 100.00")
      and letter.contains("up to EUR 2.50")

    listed = business().get("/collections/{id}/notices")
    expect listed.int_at("items.size") == 1 and listed.text_at("items.0.delivery") == "delivered"
    expect listed.text_at("items.0.sent_at").starts_with("2027-03-10T09:00")
  })
}

test "a notice that the relay held up names the date that's possible once it goes out" {
  with_server(() => {
    since = checkpoint()
    set_peer("smtp", :down)
    id = add_collection(add_mandate(), 10_000, 4)
    wait(10s)
    expect state(id) == "awaiting_notice 2027-03-04"
    expect business().get("/collections/{id}/notices").int_at("items.size") == 1

    go_to(3)
    set_peer("smtp", :ok)
    expect reaches(id, "noticed", 8, 2m)
    expect subjects(since) == ["Direct debit of EUR 100.00 on 2027-03-08"]
  })
}

test "a collection that's cancelled before its notice gets none" {
  with_server(() => {
    (since, ann) = (checkpoint(), add_mandate())
    _ = cancel(add_collection(ann, 100, 17))
    kept = add_collection(ann, 200, 17)
    go_to(10)
    expect reaches(kept, "noticed", 17)
    expect consistently(3s, () => subjects(since) == ["Direct debit of EUR 2.00 on 2027-03-17"])
  })
}

test "a collection is submitted on its day, and can't be cancelled after that" {
  with_server(() => {
    id = noticed_collection(4)
    go_to(3)
    expect consistently(3s, () => debits().is_empty())

    go_to(4)
    expect reaches(id, "submitted", 4)
    expect debits() == ["10000 2027-03-04"]
    expect cancel(id).status() == 409
  })
}

test "a collection that's cancelled once its job is due isn't submitted" {
  with_server(() => {
    (id, kept) = (noticed_collection(4), noticed_collection(4))
    go_to(4)
    expect cancel(id).status() == 200
    expect reaches(kept, "submitted", 4)
    expect consistently(3s, () => debits().size == 1 and state(id) == "cancelled 2027-03-04")
  })
}

test "a collection whose day the service missed gets a new notice, and is deferred" {
  with_server(() => {
    id = noticed_collection(4)
    since = checkpoint()
    kill()
    go_to(5)
    start([])
    expect reaches(id, "noticed", 10)
    expect subjects(since) == ["Direct debit of EUR 100.00 on 2027-03-10"] and debits().is_empty()

    go_to(10)
    expect reaches(id, "submitted", 10)
    expect debits() == ["10000 2027-03-10"]
  })
}

test "a notice that the relay refuses has bounced, and can be sent to the same address again" {
  with_server(() => {
    set_peer("smtp", :status(550))
    id = add_collection(add_mandate(), 10_000, 4)
    expect reaches(id, "held", 4)
    expect business().get("/collections/{id}/notices").text_at("items.0.delivery") == "bounced"

    set_peer("smtp", :ok)
    expect set_email(1, "ann@example.com").status() == 200
    expect reaches(id, "noticed", 4)
  })
}

test "one day's notice can go out just before midnight, for a debit just after it" {
  with_server(() => {
    ann = add_mandate(anns_json.replace(":3,", ":1,"))
    go_to_moment(march(2).start_of_day() - 1m)
    id = add_collection(ann, 10_000, 1)
    expect reaches(id, "noticed", 2) and notices_sent_on(id) == "03-01" and debits().is_empty()
    expect reaches(id, "submitted", 2, 70s) and debits() == ["10000 2027-03-02"]
  })
}

test "a relay that takes minutes to confirm gets the notice once" {
  with_server(() => {
    since = checkpoint()
    set_peer("smtp", :slow(3m))
    id = add_collection(add_mandate(), 10_000, 4)
    expect reaches(id, "noticed", 4, 5m) and subjects(since).size == 1
  })
}

test "a notice that the relay accepts after midnight counts from the new day" {
  with_server(() => {
    since = checkpoint()
    go_to_moment(march(2).start_of_day() - 10s)
    set_peer("smtp", :slow(20s))
    id = add_collection(add_mandate(), 10_000, 4)
    expect reaches(id, "noticed", 5, 2m)
    expect subjects(since)
      == ["Direct debit of EUR 100.00 on 2027-03-04", "Direct debit of EUR 100.00 on 2027-03-05"]
    expect business()
      .get("/collections/{id}/notices")
      .text_at("items.0.sent_at")
      .starts_with("2027-03-02T00:00")

    go_to(4)
    expect consistently(3s, () => debits().is_empty())
    go_to(5)
    expect reaches(id, "submitted", 5) and debits() == ["10000 2027-03-05"]
  })
}

test "each mandate's collections follow its own terms, and are charged in its own currency" {
  with_server(() => {
    (ann, bo) = (add_mandate(), add_mandate(bos_json))
    (anns, bos) = (add_collection(ann, 10_000, 8), add_collection(bo, 20_000, 8))
    expect reaches(anns, "noticed", 8) and reaches(bos, "noticed", 8)
    go_to(2)
    expect revise(anns, 10_001, 8).status() == 200 and revise(bos, 20_001, 8).status() == 200
    expect reaches(bos, "noticed", 9)
    go_to(8)
    expect reaches(anns, "submitted", 8)
    go_to(9)
    expect reaches(bos, "submitted", 9) and debits() == ["10001 2027-03-08", "20001 2027-03-09"]

    taken = business().get("/bank/debits")
    expect taken.text_at("items.0.currency") == "EUR" and taken.text_at("items.1.currency") == "GBP"
    expect business().get("/collections/{bos}/notices").int_at("items.size") == 2
  })
}

test "a notice is still tried after the relay has been down for a week" {
  with_server(() => {
    set_peer("smtp", :down)
    id = add_collection(add_mandate(), 10_000, 4)
    for day in 1..=7 {
      go_to(day)
      wait(5s)
    }

    set_peer("smtp", :ok)
    go_to(8)
    expect reaches(id, "noticed", 11, 2m)
  })
}

// ## Races and failures

test "a cancellation that races the job either stops the debit or says that it may be too late" {
  set_time_limit(5m)
  with_server(() => {
    id = noticed_collection(4)
    status = simulate(only: [], () => {
      go_to(4)
      wait(10ms * Sim.below(100))
      cancel(id).status()
    })

    wait(5s)
    if status == 200 {
      expect state(id) == "cancelled 2027-03-04" and debits().is_empty()
    } else {
      expect status == if is_cancel_requested(id) { 202 } else { 409 }
      expect state(id) == "submitted 2027-03-04" and debits() == ["10000 2027-03-04"]
    }
  })
}

test "whatever fails while a notice is mailed, the payer gets it" {
  set_time_limit(5m)
  with_server(() => {
    since = checkpoint()
    id = add_collection(add_mandate(), 10_000, 17)
    simulate(() => {
      go_to(10)
      wait(2s)
    })

    expect reaches(id, "noticed", 17, 1h)
    mailed = since.outgoing_calls("MAIL")
    expect mailed.first() is some(first)
      and first.header("subject") == "Direct debit of EUR 100.00 on 2027-03-17"
      and mailed.all(sent => sent.header("message-id") == first.header("message-id"))
  })
}

test "whatever fails while a collection is submitted, it's charged once" {
  set_time_limit(5m)
  with_server(() => {
    id = noticed_collection(4)
    simulate(() => {
      go_to(4)
      wait(2s)
    })

    expect reaches(id, "submitted", 4, 1h) and debits() == ["10000 2027-03-04"]
  })
}
