// The service's own checks keep a bad debit from the simulated bank, so these scenes call it
// directly.
import keys
import server/db { Db }
import server/scenarios { set_peer }
import server/test_db
import ./calendar { Calendar }
import ./collection { Collection }
import ./mandate { Cents, Mandate }
import ./plan { Plan }
import ./samples { march }
import ./steps { business, debits, go_to, go_to_moment, test_keys, with_server }

with scenarios
with Keys, keys.KeyChecks = test_keys()

// Only a plan can make a debit, so this takes one through its notice to its day.
fn debit_for(id: Int, amount_cents: Cents, day: Int) -> Debit {
  mandate = Mandate {
    payer_name: "Bo",
    email: "bo@example.net",
    currency: "GBP",
    notice_days: 1,
    tolerance_percent: 0,
  }

  only = Collection { amount_cents, requested_date: march(day), date: march(day) }
  var plan = Plan { mandate, collections: Map.of_pairs([(id, only)]) }
  (weekdays, monday) = (Calendar([]), march(1).start_of_day())
  _ = plan.draft_notice(id, 1, weekdays, monday)
  plan.record_delivery(1, monday, weekdays, monday)
  some(:submit(debit)) = plan.begin_submission(id, weekdays, march(day).start_of_day())
    else panic("it has been announced")
  debit
}

fn submit(debit: Debit) -> Bank.submit {
  with db.Pool = db.new_pool(), Db = test_db.of_scene(), Bank = SimulatedBank {} {
    Bank.submit(debit)
  }
}

fn look_up(collection_id: Int) -> Bank.look_up {
  with db.Pool = db.new_pool(), Db = test_db.of_scene(), Bank = SimulatedBank {} {
    Bank.look_up(collection_id)
  }
}

test "the bank takes a debit on its own day, and on no other" {
  with_server(() => {
    midnight = march(4).start_of_day()
    (moment, is_taken) = each(
      (midnight - 1s, false),
      (midnight, true),
      (midnight + 24h - 1s, true),
      (midnight + 24h, false),
    )
    go_to_moment(moment)
    answer = submit(debit_for(7, 500, 4))
    if is_taken {
      expect answer is :accepted and look_up(7) is :found and debits() == ["500 2027-03-04"]
    } else {
      expect answer is :wrong_day and look_up(7) is :missing and debits().is_empty()
    }
  })
}

test "the bank takes one debit for each collection, and keeps the first" {
  with_server(() => {
    go_to(4)
    expect submit(debit_for(7, 500, 4)) is :accepted and submit(debit_for(7, 500, 4)) is :accepted
    expect look_up(8) is :missing and submit(debit_for(8, 600, 4)) is :accepted
    go_to(5)
    expect submit(debit_for(7, 900, 5)) is :accepted
    expect debits() == ["500 2027-03-04", "600 2027-03-04"]

    first = business().get("/bank/debits")
    expect first.int_at("items.0.collection_id") == 7 and first.text_at("items.0.currency") == "GBP"
  })
}

test "a bank that can't reach its table doesn't say that a debit is taken, or missing" {
  with_server(() => {
    go_to(4)
    expect submit(debit_for(7, 500, 4)) is :accepted
    set_peer("sql", :down)
    expect submit(debit_for(8, 600, 4)) is :unavailable and look_up(7) is :unavailable
  })
}
