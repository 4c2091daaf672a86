// Where notices are handed over, and the SMTP relay that takes them as email.
import error
import settings
import smtp
import server/jobs
import server/mail
import ./mandate { is_control_or_separator }
import ./notice
import ./plan { Letter }

// After `:failed`, another try may do better. The relay's client has its own time limits.
pub port Mailroom {
  send(letter: Letter) keeps within forever -> accepted | refused(error.Error) | failed(error.Error)
}

pub type SmtpMailroom { relay: mail.Relay, sender: smtp.Mailbox }

// Reads CREDITOR_NAME, MAIL_FROM, SMTP, and SMTP_LOGIN if the relay needs one.
pub fn from_settings() -> SmtpMailroom {
  name = settings.text("CREDITOR_NAME") else fail settings.invalid("CREDITOR_NAME", "it isn't set")
  address = settings.parsed("MAIL_FROM", smtp.Address.parse, "an email address")
    else fail settings.invalid("MAIL_FROM", "it isn't set")
  var relay = mail.relay("SMTP")
  if settings.has("SMTP_LOGIN") { relay = relay.with_login_from_env("SMTP_LOGIN") }
  SmtpMailroom { relay, sender: smtp.Mailbox { name: "{name}", address } }
}

pub SmtpMailroom is Mailroom {
  fn send(self, letter: Letter) -> Mailroom.send {
    claim if result is :accepted { mail.try_send_smtp returned :done(_) }
    claim if result is :refused(_) { mail.try_send_smtp returned :give_up(_, _) }

    verdict = mail.try_send_smtp(
      @relay,
      mail_key(letter.notice_id, letter.notice),
      compose(@sender, letter),
    )
    if verdict is :give_up(e, _) { return :refused(e) }
    jobs.require_sent(verdict) catch e { return :failed(e) }
    :accepted
  }
}

// A mailbox can hide a second copy by this key. It has the terms as well as the id, since an id is
// used again after a backup is restored.
fn mail_key(notice_id: Int, told: notice.Notice) -> Text {
  "notice-{notice_id}-{told.date}-{told.amount_cents}"
}

fn money(cents: Int, currency: Str) -> Text {
  "{currency} {(cents / 100).with_commas()}.{(cents % 100).zero_pad(2)}"
}

expect money(5, "EUR") == "EUR 0.05" and money(123_450, "GBP") == "GBP 1,234.50"

// So a name can't write lines of its own into a notice.
fn on_one_line(name: Str) -> Text {
  var line = ""
  for char in name.chars {
    line.push_char(if is_control_or_separator(char) { ' ' } else { char })
  }

  line
}

fn compose(sender: smtp.Mailbox, letter: Letter) -> smtp.Mail {
  mandate = letter.mandate
  (creditor, payer) = (on_one_line(sender.name), on_one_line(mandate.payer_name))
  cents = letter.notice.amount_cents
  amount = money(cents, mandate.currency)
  leeway = notice.tolerance(cents, mandate.tolerance_percent)
  variation = if leeway == 0 {
    "If the date or the amount changes, you'll get a new notice first."
  } else {
    "The amount may differ by up to {money(leeway, mandate.currency)}. If it changes by more, or the date changes, you'll get a new notice first."
  }

  address = smtp.Address.parse(letter.notice.email) else panic("an Email is an address")
  smtp.Mail {
    sender: smtp.Mailbox { ..sender, name: creditor },
    to: [smtp.Mailbox { name: payer, address }],
    subject: "Direct debit of {amount} on {letter.notice.date}",
    text: """
      Dear {payer},

      {creditor} will collect {amount} from your account by direct debit on {letter.notice.date}.

      {variation}

      This is notice {letter.notice_id}. It replaces any earlier notice of collection {letter.notice.collection_id}.
      """,
  }
}
