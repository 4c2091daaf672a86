// The job that mails each notice when it's due.
import settings
import smtp
import server/db { Tx }
import server/jobs
import server/jobs_sql
import server/mail
import ./notice
import ./plan { Letter }
import ./store { Due }

// Reads who the notices are from, as CREDITOR_NAME and MAIL_FROM.
pub fn sender_from_settings() -> smtp.Mailbox {
  name = settings.text("CREDITOR_NAME") else fail settings.invalid("CREDITOR_NAME", "it isn't set")
  address = settings.parsed("MAIL_FROM", smtp.Address.parse, "an email address")
    else fail settings.invalid("MAIL_FROM", "it isn't set")
  smtp.Mailbox { name: "{name}", address }
}

// Reads SMTP, and SMTP_LOGIN if the relay needs one.
pub fn relay_from_settings() -> mail.Relay {
  relay = mail.relay("SMTP")
  if settings.has("SMTP_LOGIN") { relay.with_login_from_env("SMTP_LOGIN") } else { relay }
}

pub fn run(relay: mail.Relay, sender: smtp.Mailbox) {
  jobs_sql.run_due(
    "notices",
    store.awaiting_notice,
    "due_at",
    once_per: "id",
    begin,
    job => send(relay, sender, job.value),
    save,
    jobs.Options { waits: jobs.doubling(1s, 10m) },
    pace: :one_peer,
  )
}

// Each try begins here, so a notice that has been held up names a date that's still possible.
fn begin(edit tx: Tx, due: Due, _was_cut_short: Bool) -> Letter? {
  new_id = store.next_notice_id(edit tx)
  (letter, _) = store.update(edit tx, due.mandate_id, (plan, calendar, now) => {
    plan.draft_notice(due.id, new_id, calendar, now)
  })

  letter
}

type Outcome = accepted(notice_id: Int, at: Moment) | refused(notice_id: Int)

// Fails if another try may do better.
fn send(relay: mail.Relay, sender: smtp.Mailbox, letter: Letter) -> Outcome {
  // A mailbox can hide a second copy by this key. It has the terms as well as the id, since an id
  // is used again after a backup is restored.
  key = "notice-{letter.notice_id}-{letter.notice.date}-{letter.notice.amount_cents}"
  verdict = mail.try_send_smtp(relay, key, compose(sender, letter))
  if verdict is :give_up(_, _) { return :refused(letter.notice_id) }
  jobs.require_sent(verdict)
  :accepted(letter.notice_id, Clock.now())
}

fn save(edit tx: Tx, found: Due?, outcome: Outcome) {
  due = found else panic("collections are never deleted")
  _ = store.update(edit tx, due.mandate_id, (plan, calendar, now) => match outcome {
    :accepted(notice_id, at) => plan.record_delivery(notice_id, at, calendar, now)
    :refused(notice_id) => plan.record_bounce(notice_id, calendar, now)
  })
}

fn money(cents: Int, currency: Str) -> Text {
  "{currency} {(cents / 100).with_commas()}.{(cents % 100).zero_pad(2)}"
}

expect money(5, "EUR") == "EUR 0.05" and money(123_450, "GBP") == "GBP 1,234.50"

fn compose(sender: smtp.Mailbox, letter: Letter) -> smtp.Mail {
  mandate = letter.mandate
  cents = letter.notice.amount_cents
  amount = money(cents, mandate.currency)
  leeway = notice.tolerance(cents, mandate.tolerance_percent)
  variation = if leeway == 0 {
    "If the date or the amount changes, you'll get a new notice first."
  } else {
    "The amount may differ by up to {money(leeway, mandate.currency)}. If it changes by more, or the date changes, you'll get a new notice first."
  }

  address = smtp.Address.parse(letter.notice.email) else panic("an Email is an address")
  smtp.Mail {
    sender,
    to: [smtp.Mailbox { name: mandate.payer_name, address }],
    subject: "Direct debit of {amount} on {letter.notice.date}",
    text: """
      Dear {mandate.payer_name},

      {sender.name} will collect {amount} from your account by direct debit on {letter.notice.date}.

      {variation}

      This is notice {letter.notice_id}. It replaces any earlier notice of collection {letter.notice.collection_id}.
      """,
  }
}
