// The job that submits each collection to the bank on its day.
import error
import server/db { Tx }
import server/jobs
import server/jobs_sql
import ./bank { Bank }
import ./plan { BankCall, Plan }
import ./store { Due }

pub fn run() {
  jobs_sql.run_due(
    "submissions",
    store.awaiting_bank,
    "due_at",
    once_per: "id",
    begin,
    job => call_bank(job.value),
    save,
    jobs.Options { waits: jobs.doubling(1s, 1m), max_concurrent: 8 },
  )
}

// This commits before the bank is called, so a cancellation either comes first or finds the
// collection `submitting`.
fn begin(edit tx: Tx, due: Due, _was_cut_short: Bool) -> BankCall? {
  store.update_due(edit tx, due, (plan, calendar, now) => {
    plan.begin_submission(due.id, calendar, now)
  })
}

// Returns whether the bank has the debit. If that's in doubt it fails, and the job begins again.
fn call_bank(call: BankCall) -> Bool {
  claim before Bank.submit(debit) { call == :submit(debit) }
  claim before Bank.look_up(collection_id) { call == :look_up(collection_id) }

  // A collection that the bank lacks is charged another day, so nothing less than a look-up will
  // do.
  claim if succeeds and not result { Bank.look_up returned :missing }
  claim if succeeds and result {
    Bank.submit returned :accepted | :cut_short(:accepted) or Bank.look_up returned :found
  }

  match call {
    :submit(debit) => match Bank.submit(debit) {
      :accepted | :cut_short(:accepted) => true

      // An earlier try may have gone through, so this doesn't show that the bank lacks it.
      :wrong_day => fail error.unavailable("the bank is on another day")
      else => fail error.unavailable("the bank didn't confirm a debit")
    }
    :look_up(collection_id) => match Bank.look_up(collection_id) {
      :found => true
      :missing => false
      else => fail error.unavailable("the bank didn't say whether it has a debit")
    }
  }
}

fn save(edit tx: Tx, found: Due?, bank_has_it: Bool) {
  claim before Plan.end_submission(_, id, has_it, _, _) {
    found?.id == id and has_it == bank_has_it
  }

  due = found else panic("collections are never deleted")
  store.end_submission(edit tx, due, bank_has_it)
}
