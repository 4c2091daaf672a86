// These scenes put fakes in place of the mailroom and the bank, and judge the service by the order
// of its calls to them, without looking at its own records.
import error
import keys
import sim
import tasks
import time { Date }
import server/db { Db }
import server/scenarios { Reply, becomes_true, consistently, kill, start, wait }
import ./bank { Bank }
import ./mailroom { Mailroom }
import ./main
import ./plan { Debit, Letter }
import ./samples { march }
import ./steps {
  end_schedule, add_collection, add_mandate, bounce, business, cancel, go_to, go_to_moment,
  is_cancel_requested, add_schedule, collections_of, set_day, set_price, mail_error,
  noticed_collection, reaches, revise, set_email, state, test_keys, pass_days, with_program,
}

// The day on which each notice first arrived.
shared type FakeMailroom { arrived_on: Map<Int, Date> = Map(), fails_after_ms: Int? = none }

FakeMailroom is Mailroom {
  fn send(edit self, letter: Letter) -> Mailroom.send {
    if @fails_after_ms is some(delay_ms) {
      Sim.delay(delay_ms)
      return :failed(error.unavailable("the relay is slow"))
    }

    if sim.should_fail("relay is down") { return :failed(error.unavailable("the relay is down")) }
    _ = @arrived_on.get_or_insert(letter.notice_id, time.date(Clock.now()))
    :accepted
  }
}

// The amount that it has taken for each collection.
shared type FakeBank {
  taken: Map<Int, Int> = Map(),
  is_down: Bool = false,
  loses_replies: Bool = false,
  delay_ms: Int = 0,
}

FakeBank is Bank {
  fn submit(edit self, debit: Debit) -> Bank.submit {
    // This holds the answer back, but the method runs at once.
    if @delay_ms > 0 { Sim.delay(@delay_ms) }
    arrived_on = time.date(Clock.now() + Duration.from_ms(@delay_ms))
    if @is_down or sim.should_fail("bank is down") { return :unavailable }
    if debit.date != arrived_on or sim.should_fail("bank's clock") { return :wrong_day }

    expect @taken.get_or_insert(debit.collection_id, debit.amount_cents) == debit.amount_cents
    if @loses_replies { :unavailable } else { :accepted }
  }

  fn look_up(self, collection_id: Int) -> Bank.look_up {
    if @is_down { return :unavailable }
    if @taken.has(collection_id) { :found } else { :missing }
  }
}

with scenarios, Bank = FakeBank {}, Mailroom = FakeMailroom {}
with Keys, keys.KeyChecks = test_keys()

fn main_with_fakes() -> u8 {
  {
    setup = main.read_setup()
    with Db = main.open_database() { main.serve(setup) }
  } catch e {
    return if e is error.Error(failure) { failure.exit_code() } else { 1 }
  }

  0
}

// Ann's terms are three business days and 2.5%, and these scenes end before the first holiday.
fn announces(letter: Letter, debit: Debit) -> Bool {
  arrived_on = Mailroom.arrived_on.get(letter.notice_id) else return false
  weekdays_before =
    arrived_on.through(debit.date).count(day => day < debit.date and day.weekday() <= 5)
  noticed = letter.notice.amount_cents
  letter.notice.collection_id == debit.collection_id
    and letter.notice.date == debit.date
    and weekdays_before >= 3
    and (debit.amount_cents - noticed).abs() <= noticed * 25 / 1_000
}

// Each scene ends by checking every call that the bank got.
fn with_fakes(scene: fn()) {
  with_program(main_with_fakes, scene)
  expect before Bank.submit(debit) {
    any Mailroom.send(letter) returned :accepted { announces(letter, debit) }
  }
}

test "through two weeks of changes, each notice goes out before its submission" {
  set_time_limit(2m)
  with_fakes(() => {
    ann = add_mandate()
    ids = List.filled_by(6, _ => add_collection(ann, 10_000, 8))
    [steady, nudged, drifted, moved, bounced, cancelled] = ids else panic("there are six")
    pass_days("2027-03-01", "2027-03-04")
    expect revise(nudged, 9_750, 8).status() == 200
    expect revise(drifted, 12_000, 8).status() == 200
    expect revise(moved, 10_000, 5).status() == 200
    expect bounce(business().get("/collections/{bounced}/notices").int_at("items.0.id")).status()
      == 200
    pass_days("2027-03-04", "2027-03-07")
    go_to(8)
    expect cancel(cancelled).status() == 200 and set_email(ann, "ann@example.org").status() == 200
    pass_days("2027-03-08", "2027-03-14")

    for (id, day) in [(steady, 8), (nudged, 8), (drifted, 9), (moved, 9), (bounced, 11)] {
      expect reaches(id, "submitted", day)
    }

    expect Bank.submit.calls.size == 5 and not Bank.taken.has(cancelled)
    expect Bank.taken.get(nudged) == 9_750 and Bank.taken.get(drifted) == 12_000
  })
}

test "whatever fails around a late revision, the old notice doesn't let it through" {
  set_time_limit(5m)
  with_fakes(() => {
    id = noticed_collection(4)

    // A jump in the date looks just like a day passing, which the next two tests cover.
    simulate(except: [:clock_jump], () => {
      go_to(4)
      wait(100ms * Sim.below(10))
      _ = revise(id, 20_000, 4)
      wait(2s)
    })

    // Either the revision came first, or it was refused or lost.
    expect becomes_true(1h, () => state(id) is "noticed 2027-03-09" | "submitted 2027-03-04")
    (amount_cents, day) = if Bank.taken.is_empty() { (20_000, 9) } else { (10_000, 4) }
    go_to(9)
    expect reaches(id, "submitted", day, 2m) and Bank.taken.get(id) == amount_cents
  })
}

test "if the bank is down all day, the collection gets a new notice and is deferred" {
  with_fakes(() => {
    id = noticed_collection(4)
    Bank.is_down = true
    go_to(4)
    expect reaches(id, "submitting", 4) and revise(id, 1, 20).status() == 409
    pass_days("2027-03-05", "2027-03-05")
    Bank.is_down = false
    expect reaches(id, "noticed", 10, 2m) and Bank.taken.is_empty()
    go_to(10)
    expect reaches(id, "submitted", 10)
  })
}

test "if the bank's replies are lost all day, the collection isn't charged again" {
  with_fakes(() => {
    id = noticed_collection(4)
    Bank.loses_replies = true
    pass_days("2027-03-04", "2027-03-04")
    expect reaches(id, "submitting", 4) and Bank.taken.size == 1
    go_to(5)
    expect reaches(id, "submitted", 4, 2m) and Mailroom.send.calls.size == 1
  })
}

test "if a repeat reaches the bank after midnight, the collection isn't charged again" {
  with_fakes(() => {
    id = noticed_collection(4)
    Bank.loses_replies = true
    pass_days("2027-03-04", "2027-03-04")
    Bank.delay_ms = 8_000
    go_to_moment(march(5).start_of_day() - 5s)
    expect becomes_true(1m, () => Bank.submit returned :wrong_day)
    expect reaches(id, "submitting", 4)
    go_to(5)
    expect reaches(id, "submitted", 4, 2m) and Mailroom.send.calls.size == 1
  })
}

test "a debit stays in doubt for as long as the bank can't say whether it has it" {
  with_fakes(() => {
    id = noticed_collection(4)
    Bank.loses_replies = true
    pass_days("2027-03-04", "2027-03-04")
    Bank.is_down = true
    pass_days("2027-03-05", "2027-03-12")
    expect Bank.look_up returned :unavailable and reaches(id, "submitting", 4)
    expect revise(id, 1, 20).status() == 409
    if each(false, true) {
      expect cancel(id).status() == 202 and reaches(id, "submitting", 4)
    }

    Bank.is_down = false
    expect reaches(id, "submitted", 4, 2m) and Mailroom.send.calls.size == 1
  })
}

test "a notice that the mailroom refuses announces nothing" {
  with_fakes(() => {
    Mailroom.send.answer_next(:refused(error.other("no such address")))
    id = add_collection(add_mandate(), 10_000, 4)
    pass_days("2027-03-01", "2027-03-05")
    expect reaches(id, "held", 4) and Bank.submit never called
  })
}

test "a bounce or a mandate's cancellation that races the job stops the debit, or says it's too late" {
  set_time_limit(5m)
  with_fakes(() => {
    id = noticed_collection(4)
    is_bounce = each(true, false)
    go_to(4)
    was_stopped = simulate(only: [], () => {
      wait(100ms * Sim.below(10))
      if is_bounce {
        bounce(1).text_at("status") == "held"
      } else {
        expect business().post("/mandates/1/cancel", "").status() == 200
        state(id) == "cancelled 2027-03-04"
      }
    })

    wait(2s)
    expect (Bank.submit never called) == was_stopped
    expect (state(id) == "submitted 2027-03-04") == not was_stopped
  })
}

test "a try to mail that runs out of time is shown as a failure" {
  with_fakes(() => {
    Mailroom.fails_after_ms = 600_000
    id = add_collection(add_mandate(), 10_000, 4)
    expect consistently(50s, () => mail_error(id) == "null")
    expect becomes_true(20s, () => mail_error(id) != "null")
    expect Bank.submit never called and state(id) == "awaiting_notice 2027-03-04"
  })
}

test "a failure to mail that races a revision and a cancellation undoes neither" {
  set_time_limit(5m)
  with_fakes(() => {
    Mailroom.fails_after_ms = 2_000
    ann = add_mandate()
    (revised, cancelled) = (add_collection(ann, 10_000, 4), add_collection(ann, 10_000, 4))
    expect becomes_true(5s, () => Mailroom.send.calls.size == 2)
    statuses = simulate(only: [], () => {
      wait(1_500ms + 100ms * Sim.below(6))
      tasks.all(() => revise(revised, 20_000, 5).status(), () => cancel(cancelled).status())
    })

    wait(2s)
    expect statuses == (200, 200)
    expect state(revised) == "awaiting_notice 2027-03-05" and mail_error(revised).contains("slow")
    expect state(cancelled) == "cancelled 2027-03-04" and mail_error(cancelled) == "null"
  })
}

// ## Cancelling a debit that's in doubt

test "a collection that's cancelled while the bank is down is never tried or announced again" {
  with_fakes(() => {
    id = noticed_collection(4)
    Bank.is_down = true
    go_to_moment(march(4).start_of_day())
    expect reaches(id, "submitting", 4)
    for reply in [cancel(id), cancel(id)] {
      expect reply.status() == 202 and reply.text_at("status") == "submitting"
      expect reply.json_at("cancel_requested") == "true"
    }

    expect revise(id, 1, 20).status() == 409
    tries = Bank.submit.calls.size
    kill()
    start([])
    go_to_moment(march(4).start_of_day() + 12h)
    Bank.is_down = false
    expect consistently(30s, () => state(id) == "submitting 2027-03-04")

    go_to(5)
    expect reaches(id, "cancelled", 4)
    pass_days("2027-03-06", "2027-03-12")
    expect Bank.submit.calls.size == tries and Bank.taken.is_empty()
    expect Mailroom.send.calls.size == 1
    expect cancel(id).status() == 200 and is_cancel_requested(id)
  })
}

test "a collection that's cancelled once the bank has taken it ends as submitted" {
  with_fakes(() => {
    id = noticed_collection(4)
    Bank.loses_replies = true
    pass_days("2027-03-04", "2027-03-04")
    expect Bank.taken.size == 1 and cancel(id).status() == 202
    go_to(5)
    expect reaches(id, "submitted", 4) and is_cancel_requested(id)
    expect Bank.taken.size == 1 and Bank.submit.calls.all(call => call.args.debit.date == march(4))
    expect cancel(id).status() == 409
  })
}

test "cancelling one collection that's in doubt doesn't stop another" {
  with_fakes(() => {
    (first, second) = (noticed_collection(4), add_collection(1, 20_000, 4))
    expect reaches(second, "noticed", 4)
    Bank.is_down = true
    pass_days("2027-03-04", "2027-03-04")
    expect cancel(first).status() == 202
    go_to(5)
    Bank.is_down = false
    expect reaches(first, "cancelled", 4, 2m) and reaches(second, "noticed", 10, 2m)
    go_to(10)
    expect reaches(second, "submitted", 10) and not is_cancel_requested(second)
    expect Bank.taken == Map.of_pairs([(second, 20_000)]) and Mailroom.send.calls.size == 3
  })
}

fn cancel_under_key(id: Int) -> Reply {
  business().with_header("idempotency-key", "cancel-{id}").post("/collections/{id}/cancel", "")
}

test "a cancellation that's repeated under its key gets its first reply" {
  with_fakes(() => {
    (early, late) = (noticed_collection(4), noticed_collection(4))
    Bank.is_down = true
    at_once = cancel_under_key(early)
    pass_days("2027-03-04", "2027-03-04")
    put_off = cancel_under_key(late)
    expect at_once.status() == 200 and put_off.status() == 202
    Bank.is_down = false
    go_to_moment(march(5).start_of_day() + 1h)
    expect reaches(late, "cancelled", 4) and not is_cancel_requested(early)
    expect cancel_under_key(late).status() == 202 and cancel_under_key(late).body == put_off.body
  })
}

test "a try that's under way ends a cancelled collection as submitted" {
  with_fakes(() => {
    id = noticed_collection(4)
    Bank.delay_ms = 8_000
    pass_days("2027-03-04", "2027-03-04")
    expect cancel(id).status() == 202
    expect reaches(id, "submitted", 4) and is_cancel_requested(id) and Bank.submit.calls.size == 1
  })
}

test "a cancellation that races the bank's answer still stops the collection" {
  set_time_limit(5m)
  with_fakes(() => {
    id = noticed_collection(4)
    Bank.is_down = true
    pass_days("2027-03-04", "2027-03-04")
    Bank.is_down = false
    go_to(5)
    status = simulate(only: [], () => {
      wait(100ms * Sim.below(10))
      cancel(id).status()
    })

    tries = Bank.submit.calls.size
    pass_days("2027-03-10", "2027-03-10")
    expect state(id).starts_with("cancelled") and is_cancel_requested(id) == (status == 202)
    expect Bank.submit.calls.size == tries and Bank.taken.is_empty()
    if status != 200 { expect status == 202 and Mailroom.send.calls.size == 1 }
  })
}

// ## Schedules

test "a new price leaves a collection that the bank has, or may have, as it is" {
  is_down = each(false, true)
  with_fakes(() => {
    id = add_schedule("week", "2027-03-04", "2027-03-11")
    expect reaches(1, "noticed", 4)
    Bank.is_down = is_down
    pass_days("2027-03-04", "2027-03-04")
    expect set_price(id, 12_000, "2027-03-04").status() == 200
    expect collections_of(id, "amount_cents") == "10000 12000"
    pass_days("2027-03-04", "2027-03-04")
    Bank.is_down = false
    expect reaches(1, "submitted", 4, 2m)
    pass_days("2027-03-11", "2027-03-11")
    expect Bank.taken == Map.of_pairs([(1, 10_000), (2, 12_000)])
  })
}

test "a collection that was in doubt keeps its price, though the bank turns out to lack it" {
  with_fakes(() => {
    id = add_schedule("month", "2027-03-04")
    expect reaches(1, "noticed", 4)
    Bank.is_down = true
    pass_days("2027-03-04", "2027-03-04")
    expect reaches(1, "submitting", 4) and set_price(id, 5_000, "2027-03-04").status() == 200
    go_to(5)
    Bank.is_down = false
    expect reaches(1, "noticed", 10, 2m) and Mailroom.send.calls.size == 2
    go_to(10)
    expect reaches(1, "submitted", 10) and Bank.taken == Map.of_pairs([(1, 10_000)])
    expect collections_of(id, "amount_cents") == "10000 5000"
  })
}

test "an end while the bank is down stops that day's debit, and every later one" {
  with_fakes(() => {
    id = add_schedule("week", "2027-03-04")
    pass_days("2027-03-01", "2027-03-10")
    Bank.is_down = true
    pass_days("2027-03-11", "2027-03-11")
    ended = end_schedule(id, "2027-03-03")
    expect ended.status() == 200 and ended.json_at("next_date") == "null"
    expect collections_of(id, "status")
      == "submitted submitting cancelled cancelled cancelled cancelled cancelled"
    expect collections_of(id, "cancel_requested") == "false true false false false false false"

    tries = Bank.submit.calls.size
    go_to(12)
    Bank.is_down = false
    expect reaches(2, "cancelled", 11, 2m)
    pass_days("2027-03-12", "2027-05-01")
    expect collections_of(id) == "03-04 03-11 03-18 03-25 04-01 04-08 04-15"
    expect Bank.submit.calls.size == tries and Bank.taken.keys() == [1]
    expect end_schedule(id, "2027-03-03").status() == 200
    expect end_schedule(id, "2027-03-31").status() == 409
  })
}

test "an end that races the job stops the debit, or shows that it may have come too late" {
  set_time_limit(5m)
  with_fakes(() => {
    id = add_schedule("month", "2027-03-04")
    expect reaches(1, "noticed", 4)
    go_to(4)
    status = simulate(only: [], () => {
      wait(100ms * Sim.below(10))
      expect end_schedule(id, "2027-03-03").status() == 200
      business().get("/collections/1").text_at("status")
    })

    wait(2s)
    expect (Bank.submit never called) == (status == "cancelled")
    expect collections_of(id, "status")
      == if status == "cancelled" { "cancelled cancelled" } else { "submitted cancelled" }
    if status == "submitting" { expect is_cancel_requested(1) }
  })
}

test "a new day leaves a collection that the bank has, or may have, as it is" {
  is_down = each(false, true)
  with_fakes(() => {
    id = add_schedule("month", "2027-03-15")
    pass_days("2027-03-01", "2027-04-14")
    Bank.is_down = is_down
    pass_days("2027-04-15", "2027-04-15")
    expect set_day(id, 28).status() == 200
    expect collections_of(id, "requested_date") == "03-15 04-15 05-28"
    Bank.is_down = false
    expect becomes_true(
      2m,
      () => collections_of(id, "status") == "submitted submitted awaiting_notice",
    )
    expect Bank.taken.keys() == [1, 2]
  })
}
