// The job that mails each notice when it's due.
import error
import server/db { Tx }
import server/jobs
import server/jobs_sql
import ./collection { MailError, max_mail_error_chars }
import ./mailroom { Mailroom }
import ./plan { Letter, Plan }
import ./store { Due }

pub fn run() {
  jobs_sql.run_due(
    "notices",
    store.awaiting_notice,
    "due_at",
    once_per: "id",
    begin,
    job => send(job.value),
    save,
    jobs.Options { waits: jobs.doubling(1s, 10m) },
    pace: :one_peer,
  )
}

// Each try begins here, so a notice that has been held up names a date that's still possible.
fn begin(edit tx: Tx, due: Due, _was_cut_short: Bool) -> Letter? {
  new_id = store.next_notice_id(edit tx)
  store.update_due(edit tx, due, (plan, calendar, now) => {
    plan.draft_notice(due.id, new_id, calendar, now)
  })
}

type Outcome =
  | accepted(notice_id: Int, at: Moment)
  | refused(notice_id: Int, reason: MailError, at: Moment)

// Fails if another try may do better.
fn send(letter: Letter) -> Outcome {
  claim before Mailroom.send(sent) { sent == letter }

  // The notice period is counted from `at`, so that's read after the relay has taken the mail.
  claim if succeeds and result is :accepted(notice_id, at) {
    notice_id == letter.notice_id
      and Mailroom.send returned :accepted
      and after Mailroom.send returned :accepted { Clock.now returned at }
  }

  claim if succeeds and result is :refused(notice_id, _, _) {
    notice_id == letter.notice_id and Mailroom.send returned :refused(_)
  }

  claim if fails { save_failure(id: letter.notice.collection_id) called }

  failure = match Mailroom.send(letter) {
    :accepted => return :accepted(letter.notice_id, Clock.now())
    :refused(e) => return :refused(letter.notice_id, describe(e), Clock.now())
    :failed(e) => e
    :timed_out | :canceled | :malformed => error.unavailable("the relay didn't confirm a notice")
  }

  save_failure(letter.notice.collection_id, failure)
  fail failure
}

// The job library spaces the tries by how they fail, and doesn't call `save` for one that does. So
// this has a transaction of its own, which has to work even if the try has run out of time.
fn save_failure(id: Int, failure: error.Error) {
  reason = describe(failure)
  as_cleanup(() => db.transaction(tx => store.record_mail_failure(edit tx, id, reason))) catch e {
    Log.line("couldn't save why the notice of collection {id} failed: {e}")
  }
}

// The mail library's message has the relay's reply code, but not its words, which may repeat the
// login.
fn describe(failure: error.Error) -> MailError {
  var reason = ""
  for char in failure.operator_message().char_list().first_items(max_mail_error_chars) {
    reason.push_char(char)
  }

  reason
}

fn save(edit tx: Tx, found: Due?, outcome: Outcome) {
  claim before Plan.record_delivery(_, notice_id, sent_at, _, _) {
    outcome == :accepted(notice_id, sent_at)
  }

  claim before Plan.record_refusal(_, notice_id, reason, at, _, _) {
    outcome == :refused(notice_id, reason, at)
  }

  claim before Plan.mark_bounced(_, notice_id, _, _, _) {
    outcome is :refused(refused_id, _, _) and refused_id == notice_id
  }

  due = found else panic("collections are never deleted")
  match outcome {
    :accepted(notice_id, at) => store.record_delivery(edit tx, due, notice_id, at)
    :refused(notice_id, reason, at) => store.update_due(edit tx, due, (plan, calendar, now) => {
      plan.record_refusal(notice_id, reason, at, calendar, now)
    })
  }
}
