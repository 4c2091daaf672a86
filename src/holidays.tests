// Scenes in which the server restarts with other holidays.
import keys
import sim
import server/scenarios { checkpoint, kill, start, wait }
import ./samples { date, march }
import ./steps {
  add_collection, add_mandate, business, debits, go_to, noticed_collection, notices_sent_on,
  pass_days, reaches, state, subjects, test_keys, with_server,
}

with scenarios
with Keys, keys.KeyChecks = test_keys()

// These are days in March. One list has holidays among the collections that have been announced,
// and one has more of them in a row than a first notice has days to spare.
const holiday_lists: List<List<Int>> = [[], [3, 8], [9, 10, 11, 15]]

fn restart(holidays: [Int], day: Int) {
  kill()
  go_to(day)
  start(["HOLIDAYS={holidays.map(holiday => "{march(holiday)}").join(",")}"])
}

fn is_business_day(day: Int, holidays: [Int]) -> Bool {
  march(day).weekday() <= 5 and not holidays.has(day)
}

// Ann has three business days' notice.
fn first_day(wanted: Int, told_on: Int, holidays: [Int]) -> Int {
  var passed = 0
  for day in told_on..=31 {
    if not is_business_day(day, holidays) { continue }
    if day >= wanted and passed >= 3 { return day }
    passed += 1
  }

  panic("the scene ends in March")
}

test "the server doesn't start with a holiday that it can't use" {
  with_server(() => {
    kill()
    since = checkpoint()
    start(["HOLIDAYS=2027-03-26,{each("2027-02-30", "29/03/2027", "9999-12-31")}"])
    expect since.exit_codes() == [2] and since.was_logged("HOLIDAYS")
  })
}

test "a holiday that's added after a notice, and leaves it too short, defers the collection" {
  with_server(() => {
    id = noticed_collection(4)
    kill()
    go_to(4)
    start(["HOLIDAYS=2027-03-02"])
    expect reaches(id, "noticed", 9) and debits().is_empty()
  })
}

test "a payer is told at once if their day becomes a holiday, and is charged on the next" {
  with_server(() => {
    id = noticed_collection(8)
    since = checkpoint()
    kill()
    start(["HOLIDAYS=2027-03-08"])
    wait(5s)
    expect state(id) == "noticed 2027-03-09"
    expect subjects(since) == ["Direct debit of EUR 100.00 on 2027-03-09"]
    go_to(9)
    expect reaches(id, "submitted", 9)
  })
}

test "a first notice goes out in time, though holidays have been added to its period" {
  with_server(() => {
    id = add_collection(add_mandate(), 10_000, 19)
    kill()
    start(["HOLIDAYS=2027-03-15,2027-03-16,2027-03-17"])
    for day in 1..=12 {
      go_to(day)
      wait(3s)
    }

    expect state(id) == "noticed 2027-03-19"
  })
}

test "however the holidays change, no collection is put off further than it has to be" {
  set_time_limit(5m)
  (before, after) = (holiday_lists[each(0..3)], holiday_lists[each(0..3)])
  with_server(() => {
    restart(before, 1)
    mandates = [add_mandate(), add_mandate(), add_mandate()]
    added = List.filled_by(17, i => (add_collection(mandates[i % 3], 100, i + 1), i + 1))
    wait(5s)

    // A payer who was told on the 1st keeps that day if it's still in time.
    expected = added.map(((id, wanted)) => {
      told = first_day(wanted, 1, before)
      stands = state(id) == "noticed {march(told)}" and first_day(told, 1, after) == told
      (id, if stands { told } else { first_day(wanted, 2, after) })
    })

    restart(after, 2)
    wait(5s)
    for (id, day) in expected { expect state(id).ends_with("{march(day)}") }

    for day in 3..=17 {
      go_to(day)
      wait(3s)
    }

    for (id, day) in expected { expect state(id) == "submitted {march(day)}" }
  })
}

test "whatever fails or changes while a new holiday is applied, each payer is told" {
  set_time_limit(5m)
  with_server(() => {
    (first, second) = (noticed_collection(8), noticed_collection(8))
    kill()
    revised = simulate(except: [:clock_jump], () => {
      start(["HOLIDAYS=2027-03-08"])
      business().patch("/collections/{first}", `{"amount_cents":20000}`)
    })

    expect reaches(first, "noticed", 9, 1h) and reaches(second, "noticed", 9, 1h)
    if revised.end is :status(200) {
      expect business().get("/collections/{first}").int_at("amount_cents") == 20_000
    }
  })
}

// ## Holidays that have passed

type Interlude = running | stopped | restarted_with_none

test "holidays that have passed don't become days of notice when they're taken off the list" {
  interlude = each(Interlude.all)
  with_server(() => {
    go_to(25)
    terms = `{"amount_cents":10000,"requested_date":"2027-04-01"}`
    id = business().post("/mandates/{add_mandate()}/collections", terms).int_at("id")
    pass_days("2027-03-25", if interlude == :stopped { "2027-03-25" } else { "2027-03-30" })
    if interlude == :restarted_with_none { restart([], 30) }
    restart([31], 30)
    pass_days("2027-03-30", "2027-04-05")
    expect notices_sent_on(id) == "03-25 03-30" and debits() == ["10000 2027-04-05"]
  })
}

test "a collection keeps its day when the holidays that have passed are taken off the list" {
  with_server(() => {
    go_to(24)
    id = add_collection(add_mandate(), 10_000, 24)
    expect reaches(id, "noticed", 31)

    go_to(30)
    since = checkpoint()
    kill()
    start(["HOLIDAYS=2027-12-24"])
    go_to(31)
    wait(5s)
    expect state(id) == "submitted 2027-03-31" and subjects(since).is_empty()
  })
}

test "a holiday that's taken off the list in time is a day of notice" {
  with_server(() => {
    restart([29], 24)
    go_to(25)
    _ = add_collection(add_mandate(), 10_000, 31)
    pass_days("2027-03-25", "2027-03-31")
    expect debits() == ["10000 2027-03-31"]
  })
}

test "a holiday that's taken off the list on its own day is a day of notice" {
  with_server(() => {
    ann = add_mandate()
    restart([29], 26)
    terms = `{"amount_cents":10000,"requested_date":"2027-04-01"}`
    id = business().post("/mandates/{ann}/collections", terms).int_at("id")
    pass_days("2027-03-26", "2027-03-29")
    restart([29], 30)
    pass_days("2027-03-30", "2027-04-05")
    expect notices_sent_on(id) == "03-26" and debits() == ["10000 2027-04-01"]
  })
}

test "through any two restarts, the days of notice are those that weren't holidays as they passed" {
  set_time_limit(5m)
  first = each(2, 3, 4)

  // Each restart lists one holiday, in place of all the others.
  restarts = [(first, first + each(0, 1)), (each(4, 8), 9)]
  with_server(() => {
    var holidays: List<Int> = [2, 3, 8]
    restart(holidays, 1)
    ann = add_mandate()
    for today in 1..=15 {
      go_to(today)
      for (day, listed) in restarts {
        if day != today { continue }
        restart([listed], today)
        holidays = holidays.filter(holiday => holiday < today) + [listed]
      }

      if today <= 4 {
        id = add_collection(ann, 100, today)
        expect reaches(id, "noticed", first_day(today, today, holidays))
      }

      wait(3s)
    }

    for id in 1..=4 {
      told_on = date("2027-{notices_sent_on(id).last_bytes(5)}").day
      charged_on = date(state(id).trim_prefix("submitted ")).day
      expect first_day(charged_on, told_on, holidays) == charged_on
    }
  })
}
