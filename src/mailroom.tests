// These scenes read the mail as its payer would.
import json
import keys
import server/scenarios { Checkpoint, checkpoint, last_as_reply, set_peer, wait }
import ./mandate { Email, Mandate, PayerName }
import ./notice { Notice }
import ./samples { march }
import ./steps {
  add_collection, add_mandate, anns_json, bos_json, bounce, business, go_to, reaches, revise,
  set_email, state, test_keys, with_server,
}

with scenarios
with Keys, keys.KeyChecks = test_keys()

// Returns the subject and the body of each mail that an address has had.
fn inbox(since: Checkpoint, address: Str) -> List<Text> {
  since.outgoing_calls("MAIL {address}").map(sent => {
    "{sent.header("subject")}\n\n{sent.body.trim().lines().join("\n")}"
  })
}

test "each payer is told their own amount and currency, and the date that it's deferred to" {
  with_server(() => {
    (since, ann, bo) = (checkpoint(), add_mandate(), add_mandate(bos_json))
    _ = add_collection(ann, 1, 31)  // So a notice's id isn't that of its collection.
    expect reaches(add_collection(ann, 123_456, 2), "noticed", 4)
    expect reaches(add_collection(bo, 705, 2), "noticed", 8)

    to_ann = """
      Direct debit of EUR 1,234.56 on 2027-03-04

      Dear Ann Lee,

      Acme Water will collect EUR 1,234.56 from your account by direct debit on 2027-03-04.

      The amount may differ by up to EUR 30.86. If it changes by more, or the date changes, you'll get a new notice first.

      This is notice 1. It replaces any earlier notice of collection 2.
      """
    to_bo = """
      Direct debit of GBP 7.05 on 2027-03-08

      Dear Bo Berg,

      Acme Water will collect GBP 7.05 from your account by direct debit on 2027-03-08.

      If the date or the amount changes, you'll get a new notice first.

      This is notice 2. It replaces any earlier notice of collection 3.
      """
    expect inbox(since, "ann@example.com") == [to_ann] and inbox(since, "bo@example.net") == [to_bo]
    expect since.outgoing_calls("MAIL").size == 2
    expect since.outgoing_calls("MAIL")
      .all(sent => sent.header("from").contains("billing@acme.example"))
  })
}

test "a notice gives the tolerance in the mandate's currency" {
  with_server(() => {
    since = checkpoint()
    id = add_collection(add_mandate(anns_json.replace("EUR", "CHF")), 10_000, 4)
    expect reaches(id, "noticed", 4)
    expect inbox(since, "ann@example.com") is [only] and only.contains("up to CHF 2.50.")
  })
}

// A mailbox hides a mail whose id it has seen.
test "no two notices share a message id, even if they give the same amount and date" {
  with_server(() => {
    (since, ann) = (checkpoint(), add_mandate())
    id = add_collection(ann, 10_000, 4)
    expect reaches(id, "noticed", 4)
    for (amount_cents, day) in [(20_000, 4), (20_000, 5), (10_000, 4)] {
      expect revise(id, amount_cents, day).text_at("status") == "awaiting_notice"
      expect reaches(id, "noticed", day)
    }

    expect bounce(4).text_at("status") == "held"
      and set_email(ann, "ann@example.com").status() == 200
    expect reaches(id, "noticed", 4) and reaches(add_collection(ann, 10_000, 4), "noticed", 4)

    message_ids = since.outgoing_calls("MAIL").map(sent => sent.header("message-id"))
    expect message_ids.size == 6 and Set.of(message_ids).size == 6
  })
}

test "notices with other terms don't share a message id, even if a restored backup reuses an id" {
  told = Notice {
    collection_id: 1,
    email: "ann@example.com",
    amount_cents: 100,
    date: march(4),
    requested_date: march(4),
  }

  expect mail_key(1, told) != mail_key(1, Notice { ..told, amount_cents: 101 })
  expect mail_key(1, told) != mail_key(1, Notice { ..told, date: march(5) })
}

test "a notice that the relay puts off or never confirms is neither delivered nor bounced" {
  with_server(() => {
    set_peer("smtp", each(:status(421), :status(451), :drop, :stall))
    id = add_collection(add_mandate(), 10_000, 4)
    wait(30s)
    expect state(id) == "awaiting_notice 2027-03-04"
    expect business().get("/collections/{id}/notices").text_at("items.0.delivery") == "unconfirmed"
  })
}

test "a name with a line break or a tab is refused, and one in any alphabet isn't" {
  with_server(() => {
    for (name, status) in [
      (`Ann\nLee`, 400),
      (`Ann\tLee`, 400),
      (`Ann\u2028Lee`, 400),
      ("Zoë O'Brien-Ng", 201),
    ] {
      expect business().post("/mandates", anns_json.replace("Ann Lee", name)).status() == status
    }
  })
}

test "a name that was stored with a line break can be read, and is mailed with a space" {
  with_server(
    release: :first,
    inserts: [
      "insert into mandate values (default, E'Ann\\nLee', 'ann@example.com', 'EUR', 3, 2.5, false)",
    ],
    () => {
      since = checkpoint()
      expect business().get("/mandates/1").text_at("payer_name") == "Ann\nLee"
      expect reaches(add_collection(1, 10_000, 4), "noticed", 4)
      expect last_as_reply(since.outgoing_calls("MAIL")).body.starts_with("Dear Ann Lee,")
    },
  )
}

// Every character that a name can't have.
fn forbidden_chars() -> List<Char> {
  codes = List.filled_by(0xa0, code => code).filter(code => code < 0x20 or code >= 0x7f)
  (codes + [0x2028, 0x2029]).map(code => Char.of(u32(code)) else panic("it's no character"))
}

test "a new name is refused for each control character and separator, and not for their neighbours" {
  with_server(() => {
    neighbours = " ~\u{a0}\u{2027}\u{202a}".char_list()
    (before, after) = each(("", "Ann"), ("Ann", "Lee"), ("Ann", ""))
    for char in forbidden_chars() + neighbours {
      name = "{before}{char}{after}"
      reply = business().post("/mandates", anns_json.replace(`"Ann Lee"`, json.quote(name)))
      expect reply.status() == if neighbours.has(char) { 201 } else { 400 }
    }
  })
}

fn mail_between(creditor: Str, payer_name: PayerName) -> smtp.Mail {
  email: Email = "ann@example.com"
  compose(
    smtp.Mailbox { name: creditor, address: smtp.Address.parse(email) else panic("it's one") },
    Letter {
      notice_id: 1,
      notice: Notice {
        collection_id: 1,
        email,
        amount_cents: 100,
        date: march(4),
        requested_date: march(4),
      },
      mandate: Mandate { payer_name, email, currency: "EUR", notice_days: 3, tolerance_percent: 0 },
    },
  )
}

type Forbidden = Int where 0 <= it < 67

test "whatever is in either name, the mail has it on one line" (parts: [(Char, Forbidden); 3]) {
  var name = "A", spaced = "A"
  for (char, index) in parts {
    name.add("{char}{forbidden_chars()[index]}")
    spaced.add(if forbidden_chars().has(char) { "  " } else { "{char} " })
  }

  mail = mail_between(creditor: name, name)
  expect mail.text.lines() is [greeting, "", announcement, "", _, "", _]
    and greeting == "Dear {spaced},"
    and announcement.starts_with("{spaced} will collect ")
  expect mail.sender.name == spaced and mail.to[0].name == spaced
}
