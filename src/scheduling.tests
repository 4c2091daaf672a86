// Scenes in which time passes, and a schedule gets its collections with no further request.
import keys
import sim
import tasks
import server/scenarios { becomes_true, checkpoint, kill, start, start_command, wait }
import server/test_db
import ./samples { date, march }
import ./steps {
  end_schedule, set_price, add_collection, add_schedule, business, column, debits, go_to,
  go_to_moment, nearly_full, next_date, notices_sent_on, pass_days, collections_of, post_schedule,
  set_day, test_keys, with_server,
}

with scenarios
with Keys, keys.KeyChecks = test_keys()

test "a monthly schedule is announced and charged with no further request" {
  set_time_limit(2m)
  with_server(() => {
    id = add_schedule("month", "2027-03-31")
    expect collections_of(id) == "03-31" and next_date(id) == "2027-04-30"
    pass_days("2027-03-01", "2027-03-23")
    go_to_moment(march(24).start_of_day() - 10s)
    wait(5s)
    expect collections_of(id) == "03-31"
    wait(10s)
    expect collections_of(id) == "03-31 04-30"

    pass_days("2027-03-24", "2027-08-02")
    expect collections_of(id) == "03-31 04-30 05-31 06-30 07-31 08-31"
    expect List.filled_by(5, i => notices_sent_on(i + 1)).join(" ")
      == "03-22 04-23 05-24 06-23 07-26"
    expect column("/bank/debits", "date") == "03-31 04-30 05-31 06-30 08-02"
  })
}

test "two copies that start after months make each missed payment once, and defer it" {
  set_time_limit(2m)
  with_server(() => {
    id = add_schedule("month", "2027-03-15")
    pass_days("2027-03-01", "2027-03-16")
    kill()
    go_to_moment(date("2027-06-16").start_of_day() + 9h)
    since = checkpoint()
    copies = [start_command(""), start_command("PORT=9000")]
    wait(10s)
    expect business().with_port(9000).get("/schedules/{id}").text_at("next_date") == "2027-08-15"
    expect collections_of(id) == "03-15 04-15 05-15 06-15 07-15"

    pass_days("2027-06-16", "2027-06-22")
    expect [2, 3, 4].all(missed => notices_sent_on(missed) == "06-16")
    expect since.outgoing_calls("MAIL").size == 3
    expect column("/bank/debits", "date") == "03-15 06-21 06-21 06-21"
    expect collections_of(id, "date") == "03-15 06-21 06-21 06-21 07-15"
    for running in copies { expect running.exit_code() is none }
  })
}

test "a change to the holidays moves the day on which a collection appears" {
  // June 1's notice is due on May 25, or on May 20 with three more holidays.
  (before, after, appears_on) = each(
    ("", "2027-05-26,2027-05-27,2027-05-28", "2027-04-20"),
    ("2027-05-26,2027-05-27,2027-05-28", "", "2027-04-25"),
  )
  with_server(() => {
    kill()
    start(["HOLIDAYS={before}"])
    id = add_schedule("year", "2027-06-01")
    kill()
    start(["HOLIDAYS={after}"])
    wait(3s)
    go_to_moment(date(appears_on).start_of_day() - 1m)
    wait(3s)
    expect collections_of(id) == ""
    pass_days(appears_on, appears_on)
    expect collections_of(id) == "06-01"
  })
}

test "schedules that fall due together share the last of a mandate's room, and then rest" {
  with_server(inserts: nearly_full, () => {
    for _ in 0..2 {
      expect post_schedule(1, "week", "2027-06-01").status() == 201
    }

    pass_days("2027-07-01", "2027-07-01")
    expect test_db.rows("select count(*) from collection") == [["2000"]]
    expect test_db.rows("select count(due_at) from schedule") == [["0"]]
    expect column("/schedules", "is_blocked") == "true true"
    expect column("/schedules", "next_date") is "06-08 06-01" | "06-01 06-08"
  })
}

test "a cancelled mandate's schedule gets no more collections" {
  with_server(() => {
    (stopped, kept) = (add_schedule("month", "2027-03-31"), add_schedule("month", "2027-03-31"))
    expect business().post("/mandates/1/cancel", "").status() == 200
    pass_days("2027-03-24", "2027-03-24")
    expect collections_of(stopped, "status") == "cancelled"
      and collections_of(kept) == "03-31 04-30"
  })
}

test "whatever fails while payments get their collections, each gets one" {
  set_time_limit(5m)
  with_server(() => {
    id = add_schedule("week", "2027-06-01", "2027-06-08")
    simulate(() => {
      go_to_moment(date("2027-05-03").start_of_day() + 9h)
      wait(1s)
    })

    expect becomes_true(1h, () => next_date(id) == "null") and collections_of(id) == "06-01 06-08"
  })
}

test "a new price and an end that race the job reach the collections that it makes" {
  set_time_limit(5m)
  with_server(() => {
    id = add_schedule("week", "2027-06-01")
    go_to_moment(date("2027-05-10").start_of_day() + 9h)
    statuses = simulate(only: [], () => {
      wait(100ms * Sim.below(6))
      tasks.all(
        () => set_price(id, 12_000, "2027-06-08").status(),
        () => end_schedule(id, "2027-06-08").status(),
      )
    })

    wait(2s)
    waiting = "/collections?status=awaiting_notice"
    expect statuses == (200, 200) and next_date(id) == "null"
    expect column(waiting, "scheduled_date") == "06-01 06-08"
    expect column(waiting, "amount_cents") == "10000 12000"
  })
}

test "two changes of day that race the job leave one collection a month, on the day that won" {
  set_time_limit(5m)
  with_server(() => {
    id = add_schedule("month", "2027-03-15")
    go_to_moment(date("2027-04-12").start_of_day() + 9h)
    statuses = simulate(only: [], () => {
      wait(100ms * Sim.below(6))
      tasks.all(() => set_day(id, 18).status(), () => set_day(id, 14).status())
    })

    wait(2s)
    day = column("/schedules", "day")
    expect statuses == (200, 200) and day is "14" | "18" and next_date(id) == "2027-06-{day}"
    expect collections_of(id, "requested_date") == "03-15 04-{day} 05-{day}"
  })
}

test "whatever fails during a change of day, it's saved whole or not at all" {
  set_time_limit(5m)
  with_server(() => {
    id = add_schedule("month", "2027-04-24")
    pass_days("2027-04-20", "2027-04-20")
    expect becomes_true(1m, () => collections_of(id, "status") == "noticed awaiting_notice")
    reply = simulate(() => set_day(id, 1))

    expect becomes_true(1h, () => business().get("/schedules").end is :status(200))
    if reply.end is :status(200) or column("/schedules", "day") == "1" {
      expect collections_of(id, "requested_date") == "04-24 05-01" and next_date(id) == "2027-06-01"
    } else {
      expect collections_of(id, "requested_date") == "04-24 05-24" and next_date(id) == "2027-06-24"
    }
  })
}
