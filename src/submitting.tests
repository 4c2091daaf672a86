// Scenes of a collection's day, on the real server. order.tests has those in which the bank fails.
import keys
import sim
import server/scenarios { checkpoint, consistently, kill, start, wait }
import ./samples { march }
import ./steps {
  add_collection, add_mandate, anns_json, bos_json, business, cancel, debits, go_to, go_to_moment,
  is_cancel_requested, noticed_collection, notices_sent_on, reaches, revise, state, subjects,
  test_keys, with_server,
}

with scenarios
with Keys, keys.KeyChecks = test_keys()

test "a collection is submitted on its day, and can't be cancelled after that" {
  with_server(() => {
    id = noticed_collection(4)
    go_to(3)
    expect consistently(3s, () => debits().is_empty())

    go_to(4)
    expect reaches(id, "submitted", 4)
    expect debits() == ["10000 2027-03-04"]
    expect cancel(id).status() == 409
  })
}

test "a collection that's cancelled once its job is due isn't submitted" {
  with_server(() => {
    (id, kept) = (noticed_collection(4), noticed_collection(4))
    go_to(4)
    expect cancel(id).status() == 200
    expect reaches(kept, "submitted", 4)
    expect consistently(3s, () => debits().size == 1 and state(id) == "cancelled 2027-03-04")
  })
}

test "a collection whose day the service missed gets a new notice, and is deferred" {
  with_server(() => {
    id = noticed_collection(4)
    since = checkpoint()
    kill()
    go_to(5)
    start([])
    expect reaches(id, "noticed", 10)
    expect subjects(since) == ["Direct debit of EUR 100.00 on 2027-03-10"] and debits().is_empty()

    go_to(10)
    expect reaches(id, "submitted", 10)
    expect debits() == ["10000 2027-03-10"]
  })
}

test "one day's notice can go out just before midnight, for a debit just after it" {
  with_server(() => {
    ann = add_mandate(anns_json.replace(":3,", ":1,"))
    go_to_moment(march(2).start_of_day() - 1m)
    id = add_collection(ann, 10_000, 1)
    expect reaches(id, "noticed", 2) and notices_sent_on(id) == "03-01" and debits().is_empty()
    expect reaches(id, "submitted", 2, 70s) and debits() == ["10000 2027-03-02"]
  })
}

test "each mandate's collections follow its own terms, and are charged in its own currency" {
  with_server(() => {
    (ann, bo) = (add_mandate(), add_mandate(bos_json))
    (anns, bos) = (add_collection(ann, 10_000, 8), add_collection(bo, 20_000, 8))
    expect reaches(anns, "noticed", 8) and reaches(bos, "noticed", 8)
    go_to(2)
    expect revise(anns, 10_001, 8).status() == 200 and revise(bos, 20_001, 8).status() == 200
    expect reaches(bos, "noticed", 9)
    go_to(8)
    expect reaches(anns, "submitted", 8)
    go_to(9)
    expect reaches(bos, "submitted", 9) and debits() == ["10001 2027-03-08", "20001 2027-03-09"]

    taken = business().get("/bank/debits")
    expect taken.text_at("items.0.currency") == "EUR" and taken.text_at("items.1.currency") == "GBP"
    expect business().get("/collections/{bos}/notices").int_at("items.size") == 2
  })
}

test "a cancellation that races the job either stops the debit or says that it may be too late" {
  set_time_limit(5m)
  with_server(() => {
    id = noticed_collection(4)
    status = simulate(only: [], () => {
      go_to(4)
      wait(10ms * Sim.below(100))
      cancel(id).status()
    })

    wait(5s)
    if status == 200 {
      expect state(id) == "cancelled 2027-03-04" and debits().is_empty()
    } else {
      expect status == if is_cancel_requested(id) { 202 } else { 409 }
      expect state(id) == "submitted 2027-03-04" and debits() == ["10000 2027-03-04"]
    }
  })
}

test "whatever fails while a collection is submitted, it's charged once" {
  set_time_limit(5m)
  with_server(() => {
    id = noticed_collection(4)
    simulate(() => {
      go_to(4)
      wait(2s)
    })

    expect reaches(id, "submitted", 4, 1h) and debits() == ["10000 2027-03-04"]
  })
}
