// Scenes of when a notice goes out, and of what the business is shown while it can't.
import keys
import sim
import server/scenarios {
  PeerResponse, becomes_true, checkpoint, consistently, kill, last_as_reply, move_clock, set_peer,
  start, wait,
}
import ./samples { march }
import ./steps {
  add_collection, add_mandate, bounce, business, cancel, debits, go_to, go_to_moment, mail_error,
  reaches, revise, set_email, state, subjects, test_keys, with_server,
}

with scenarios
with Keys, keys.KeyChecks = test_keys()

test "a notice is mailed once, two business days before it has to be" {
  with_server(() => {
    since = checkpoint()
    id = add_collection(add_mandate(), 10_000, 17)
    go_to(9)
    expect consistently(3s, () => subjects(since).is_empty())

    go_to(10)
    expect reaches(id, "noticed", 17)
    expect consistently(3s, () => subjects(since) == ["Direct debit of EUR 100.00 on 2027-03-17"])
    letter = last_as_reply(since.outgoing_calls("MAIL ann@example.com"))
    expect letter.contains("Acme Water will collect EUR 100.00")
      and letter.contains("up to EUR 2.50")

    listed = business().get("/collections/{id}/notices")
    expect listed.int_at("items.size") == 1 and listed.text_at("items.0.delivery") == "delivered"
    expect listed.text_at("items.0.sent_at").starts_with("2027-03-10T09:00")
  })
}

test "a collection that's cancelled before its notice gets none" {
  with_server(() => {
    (since, ann) = (checkpoint(), add_mandate())
    _ = cancel(add_collection(ann, 100, 17))
    kept = add_collection(ann, 200, 17)
    go_to(10)
    expect reaches(kept, "noticed", 17)
    expect consistently(3s, () => subjects(since) == ["Direct debit of EUR 2.00 on 2027-03-17"])
  })
}

test "a notice that the relay held up names the date that's possible once it goes out" {
  with_server(() => {
    since = checkpoint()
    set_peer("smtp", :down)
    id = add_collection(add_mandate(), 10_000, 4)
    wait(10s)
    expect state(id) == "awaiting_notice 2027-03-04"
    expect business().get("/collections/{id}/notices").int_at("items.size") == 1

    go_to(3)
    set_peer("smtp", :ok)
    expect reaches(id, "noticed", 8, 2m)
    expect subjects(since) == ["Direct debit of EUR 100.00 on 2027-03-08"]
  })
}

test "a notice that the relay refuses has bounced, and can be sent to the same address again" {
  with_server(() => {
    set_peer("smtp", :status(550))
    id = add_collection(add_mandate(), 10_000, 4)
    expect reaches(id, "held", 4)
    expect business().get("/collections/{id}/notices").text_at("items.0.delivery") == "bounced"

    set_peer("smtp", :ok)
    expect set_email(1, "ann@example.com").status() == 200
    expect reaches(id, "noticed", 4)
  })
}

test "a relay that takes minutes to confirm gets the notice once" {
  with_server(() => {
    since = checkpoint()
    set_peer("smtp", :slow(3m))
    id = add_collection(add_mandate(), 10_000, 4)
    expect reaches(id, "noticed", 4, 5m) and subjects(since).size == 1
  })
}

test "a notice that the relay accepts after midnight counts from the new day" {
  with_server(() => {
    since = checkpoint()
    go_to_moment(march(2).start_of_day() - 10s)
    set_peer("smtp", :slow(20s))
    id = add_collection(add_mandate(), 10_000, 4)
    expect reaches(id, "noticed", 5, 2m)
    expect subjects(since)
      == ["Direct debit of EUR 100.00 on 2027-03-04", "Direct debit of EUR 100.00 on 2027-03-05"]
    expect business()
      .get("/collections/{id}/notices")
      .text_at("items.0.sent_at")
      .starts_with("2027-03-02T00:00")

    go_to(4)
    expect consistently(3s, () => debits().is_empty())
    go_to(5)
    expect reaches(id, "submitted", 5) and debits() == ["10000 2027-03-05"]
  })
}

test "a notice is still tried after the relay has been down for a week" {
  with_server(() => {
    set_peer("smtp", :down)
    id = add_collection(add_mandate(), 10_000, 4)
    for day in 1..=7 {
      go_to(day)
      wait(5s)
    }

    set_peer("smtp", :ok)
    go_to(8)
    expect reaches(id, "noticed", 11, 2m)
  })
}

test "whatever fails while a notice is mailed, the payer gets it" {
  set_time_limit(5m)
  with_server(() => {
    since = checkpoint()
    id = add_collection(add_mandate(), 10_000, 17)
    simulate(() => {
      go_to(10)
      wait(2s)
    })

    expect reaches(id, "noticed", 17, 1h)
    mailed = since.outgoing_calls("MAIL")
    expect mailed.first() is some(first)
      and first.header("subject") == "Direct debit of EUR 100.00 on 2027-03-17"
      and mailed.all(sent => sent.header("message-id") == first.header("message-id"))
  })
}

// ## A run of failures to mail

// Returns the field's JSON, which may be null.
fn failing_since(id: Int) -> Text {
  business().get("/collections/{id}").json_at("mail_failing_since")
}

fn shows_no_failure(id: Int) -> Bool { failing_since(id) == "null" and mail_error(id) == "null" }

fn comes_to_show(id: Int, reason: Str, limit: Duration = 30s) -> Bool {
  becomes_true(limit, () => mail_error(id).contains(reason))
}

fn listed(query: Str) -> List<Int> {
  page = business().get("/collections?{query}")
  List.filled_by(page.int_at("items.size"), i => page.int_at("items.{i}.id"))
}

test "a notice that the relay keeps putting off shows why, and since when" {
  with_server(() => {
    set_peer("smtp", :status(451))
    ann = add_mandate()
    (first, second) = (add_collection(ann, 10_000, 4), add_collection(ann, 10_000, 31))
    expect comes_to_show(first, "451") and shows_no_failure(second)
    since = failing_since(first)
    expect since.starts_with(`"2027-03-01T09:00`)

    kill()
    go_to(3)
    start([])
    wait(5s)
    expect state(first) == "awaiting_notice 2027-03-08" and failing_since(first) == since
    expect listed("mail_failing=true") == [first] and listed("mail_failing=false") == [second]
    expect business().get("/collections?mail_failing=maybe").status() == 400

    set_peer("smtp", :ok)
    expect reaches(first, "noticed", 8, 10m) and shows_no_failure(first)
    expect listed("mail_failing=true").is_empty()
  })
}

test "a collection that's cancelled while the relay is down shows no failure" {
  with_server(() => {
    set_peer("smtp", :down)
    id = add_collection(add_mandate(), 10_000, 4)
    expect comes_to_show(id, "connection refused") and failing_since(id) != "null"
    reply = cancel(id)
    expect reply.status() == 200 and reply.text_at("status") == "cancelled"
    expect reply.json_at("cancel_requested") == "false"
    expect reply.json_at("mail_failing_since") == "null" and reply.json_at("mail_error") == "null"
  })
}

test "a collection that the relay's refusal holds shows why, until it's released" {
  with_server(() => {
    set_peer("smtp", :status(550))
    id = add_collection(add_mandate(), 10_000, 4)
    expect reaches(id, "held", 4)
    (since, reason) = (failing_since(id), mail_error(id))
    expect reason.contains("550") and since.starts_with(`"2027-03-01T09:00`)
    expect listed("status=held&mail_failing=true") == [id]

    expect revise(id, 20_000, 4).text_at("status") == "held"
    kill()
    start([])
    wait(5s)
    expect failing_since(id) == since and mail_error(id) == reason

    set_peer("smtp", :ok)
    expect set_email(1, "ann@example.com").status() == 200 and shows_no_failure(id)
    expect reaches(id, "noticed", 4) and shows_no_failure(id)
    expect bounce(2).text_at("status") == "held" and shows_no_failure(id)
  })
}

test "a refusal that follows other failures shows the first one's time, until a cancellation" {
  with_server(() => {
    set_peer("smtp", :status(451))
    id = add_collection(add_mandate(), 10_000, 4)
    expect comes_to_show(id, "451")
    since = failing_since(id)
    set_peer("smtp", :status(550))
    expect reaches(id, "held", 4, 10m)
    expect mail_error(id).contains("550") and failing_since(id) == since
    expect cancel(id).status() == 200 and shows_no_failure(id)
  })
}

// A relay that defers a mail is left for five minutes, and one that wants a login for one. Other
// waits double. These are in seconds.
const spacings: List<(PeerResponse, List<Int>)> = [
  (:status(451), [300]),
  (:status(530), [60]),
  (:drop, [1, 2, 4, 8]),
]

test "tries are spaced by how the relay fails" {
  set_time_limit(2m)
  with_server(() => {
    (response, seconds) = spacings[each(0..spacings.size)]
    since = checkpoint()
    set_peer("smtp", response)
    _ = add_collection(add_mandate(), 10_000, 4)
    wait(1s * seconds.sum() + 5s)
    tries = since.outgoing_calls("").filter(call => call.peer == "smtp")
    expect tries.size == seconds.size + 1
    for i, gap in seconds {
      expect 0 <= tries[i + 1].at - tries[i].at - gap * 1_000 <= 1_000
    }
  })
}

// Each way for a try to fail, and some words of its reason.
const failures: List<(PeerResponse, Text)> = [
  (:status(451), "451"),
  (:down, "connection refused"),
  (:status(554), "554"),
  (:drop, "may have been sent"),
  (:status(530), "530"),
]

fn skip_to_next_try() { move_clock(11m) }

type Change = new_day | new_amount | new_date | new_address | restart

test "whatever fails and whatever changes, a run shows its first time and its latest reason" {
  set_time_limit(2m)
  with_server(() => {
    first = each(0..failures.size)
    set_peer("smtp", failures[first].0)
    id = add_collection(add_mandate(), 10_000, 4)
    expect comes_to_show(id, failures[first].1)
    since = failing_since(id)
    expect since.starts_with(`"2027-03-01T09:00`)
    for i, change in Change.all {
      match change {
        :new_day => go_to(2)
        :new_amount => expect revise(id, 20_000, 4).status() == 200
        :new_date => expect revise(id, 20_000, 31).status() == 200
        :new_address => expect set_email(1, "ann@example.org").status() == 200
        :restart => {
          kill()
          start([])
        }
      }

      expect failing_since(id) == since
      (response, reason) = failures[(first + i + 1) % failures.size]
      set_peer("smtp", response)
      skip_to_next_try()
      expect comes_to_show(id, reason, 2m) and failing_since(id) == since
      expect listed("mail_failing=true") == [id] and state(id).starts_with("awaiting_notice")
    }

    notices = business().get("/collections/{id}/notices")
    expect not notices.contains("delivered") and not notices.contains("bounced")
  })
}

type Ending = delivery | refusal | reported_bounce

test "however a run of failures ends, the next one starts afresh" {
  with_server(() => {
    set_peer("smtp", :status(451))
    id = add_collection(add_mandate(), 10_000, 4)
    expect comes_to_show(id, "451")
    ending = each(Ending.all)
    match ending {
      :delivery => set_peer("smtp", :ok)
      :refusal => set_peer("smtp", :status(550))
      :reported_bounce => expect bounce(1).status() == 200
    }

    skip_to_next_try()
    expect becomes_true(30s, () => not state(id).starts_with("awaiting_notice"))
    is_shown = ending == :refusal  // That run only ends as the collection is released.
    expect shows_no_failure(id) != is_shown and listed("mail_failing={is_shown}") == [id]

    set_peer("smtp", :down)
    expect revise(id, 20_000, 4).status() == 200 and shows_no_failure(id) != is_shown
    expect set_email(1, "ann@example.com").status() == 200
    expect comes_to_show(id, "connection refused")
    expect failing_since(id).starts_with(`"2027-03-01T09:11`)
  })
}

test "the filter takes only true or false, and combines with the others and with paging" {
  with_server(() => {
    (ann, other) = (add_mandate(), add_mandate())
    noticed = add_collection(ann, 100, 4)
    expect reaches(noticed, "noticed", 4)
    set_peer("smtp", :status(451))
    (first, later, second, others) = (
      add_collection(ann, 100, 4),
      add_collection(ann, 100, 31),
      add_collection(ann, 100, 4),
      add_collection(other, 100, 4),
    )

    expect becomes_true(30s, () => listed("mail_failing=true") == [first, second, others])
    expect listed("mail_failing=true&mandate_id={ann}") == [first, second]
    expect listed("mail_failing=true&status=noticed").is_empty()
    expect listed("mail_failing=false&status=awaiting_notice") == [later]
    expect listed("mail_failing=false") == [noticed, later]
    expect business().get("/collections?mail_failing=false&status=").status() == 400

    next = business().get("/collections?mail_failing=true&limit=1").text_at("next")
    expect listed("mail_failing=true&after={next}") == [second, others]
    for value in ["", "1", "0", "on", "off", "yes", "TRUE", "null", "true&mail_failing=false"] {
      expect business().get("/collections?mail_failing={value}").status() == 400
    }
  })
}

test "a reason is cut to 200 characters" {
  long = error.other("451 {"é".repeat(300)}")
  expect describe(long) == `451 "` + "é".repeat(195)
}
