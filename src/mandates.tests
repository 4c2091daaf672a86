// Scenes of adding, changing and cancelling a mandate, on the real server.
import keys
import sim
import tasks
import server/scenarios { Reply, checkpoint }
import ./steps {
  add_collection, add_mandate, anns_json, business, cancel, debits, go_to, is_cancel_requested,
  noticed_collection, pass_days, reaches, set_email, state, subjects, terms, test_keys, with_server,
}
import ./mandate

with scenarios
with Keys, keys.KeyChecks = test_keys()

test "a mandate is saved and listed" {
  with_server(() => {
    added = business().post("/mandates", anns_json)
    expect added.status() == 201 and added.json_at("tolerance_percent") == "2.50"
    expect business().get("/mandates/{added.int_at("id")}").body == added.body
    expect business().get("/mandates").text_at("items.0.email") == "ann@example.com"
    expect business().get("/mandates/99").status() == 404
  })
}

test "a mandate with a bad field is refused" {
  with_server(() => {
    for (good, bad) in [
      ("Ann Lee", " "),
      ("ann@example.com", "ann"),
      ("ann@example.com", `ann@example.com\r\nBcc: eve@example.com`),
      ("EUR", "eur"),
      (":3,", ":0,"),
      (":3,", ":366,"),
      ("2.5", "-1"),
      ("2.5", "100.01"),
      ("2.5", "2.555"),
    ] {
      expect business().post("/mandates", anns_json.replace(good, bad)).status() == 400
    }

    expect business().get("/mandates").int_at("items.size") == 0
  })
}

// ## Currencies

fn add_mandate_in(currency: Str) -> Reply {
  business().post("/mandates", anns_json.replace("EUR", currency))
}

test "a new mandate's currency has to be divided into hundredths" {
  with_server(() => {
    for currency in ["JPY", "KWD"] {
      reply = add_mandate_in(currency)
      expect reply.status() == 400 and reply.contains("hundredths")
    }

    expect add_mandate_in("CHF").status() == 201 and add_mandate_in("SEK").status() == 201
  })
}

// The number of decimal places of each currency that doesn't have two, by ISO 4217.
const other_places: List<(Int, Text)> = [
  (0, "BIF CLP DJF GNF ISK JPY KMF KRW PYG RWF UGX UYI VND VUV XAF XOF XPF"),
  (3, "BHD IQD JOD KWD LYD OMR TND"),
  (4, "CLF UYW"),
]

test "every currency with other than two places is refused, and no other code is" {
  with_server(() => {
    for (_, codes) in other_places {
      for code in codes.words() { expect add_mandate_in(code).status() == 400 }
    }
  })

  letters = "ABCDEFGHIJKLMNOPQRSTUVWXYZ".char_list()
  codes = letters.flat_map(a => letters.flat_map(b => letters.map(c => "{a}{b}{c}")))
  expect codes.count(code => not mandate.has_hundredths(code)) == 26
}

test "a mandate that was stored in yen still works, and so does its collection" {
  with_server(
    release: :first,
    inserts: [
      "insert into mandate values (default, 'Ann Lee', 'ann@example.com', 'JPY', 3, 2.5, false)",
      "insert into collection values (default, 1, 5000, '2027-03-04', '2027-03-04', 'awaiting_notice', null, now())",
    ],
    () => {
      expect business().get("/mandates/1").text_at("currency") == "JPY"
      expect reaches(1, "noticed", 4) and not is_cancel_requested(1)
      expect business().get("/collections/1").json_at("schedule_id") == "null"
      go_to(4)
      expect reaches(1, "submitted", 4) and debits() == ["5000 2027-03-04"]
      later = add_collection(1, 5_000, 31)
      expect business().post("/mandates/1/cancel", "").json_at("is_cancelled") == "true"
      expect state(later) == "cancelled 2027-03-31"
    },
  )
}

// ## Changes

test "cancelling a mandate cancels what it has left, and takes no more" {
  with_server(() => {
    (ann, other) = (add_mandate(), add_mandate())
    (submitted, noticed, later) =
      (add_collection(ann, 1, 4), add_collection(ann, 2, 5), add_collection(ann, 3, 31))
    kept = add_collection(other, 4, 5)
    expect reaches(submitted, "noticed", 4)
      and reaches(noticed, "noticed", 5)
      and reaches(kept, "noticed", 5)
    go_to(4)
    expect reaches(submitted, "submitted", 4)

    expect business().post("/mandates/{ann}/cancel", "").json_at("is_cancelled") == "true"
    expect state(noticed) == "cancelled 2027-03-05" and state(later) == "cancelled 2027-03-31"
    expect business().post("/mandates/{ann}/collections", terms(5, 31)).status() == 409
    go_to(5)
    expect reaches(kept, "submitted", 5) and debits() == ["1 2027-03-04", "4 2027-03-05"]
  })
}

test "a payer isn't mailed about a new address or a cancellation" {
  with_server(() => {
    (kept, cancelled) = (noticed_collection(8), add_collection(1, 10_000, 8))
    expect reaches(cancelled, "noticed", 8)
    since = checkpoint()
    expect set_email(1, "ann@example.org").status() == 200 and cancel(cancelled).status() == 200
    pass_days("2027-03-01", "2027-03-09")
    expect subjects(since).is_empty()
    expect state(kept) == "submitted 2027-03-08" and debits() == ["10000 2027-03-08"]
  })
}

test "changes to one mandate at the same time are all kept" {
  set_time_limit(5m)
  with_server(() => {
    id = noticed_collection(8)
    statuses = simulate(only: [], () => tasks.map_index(4, i => match i {
      0 => business().patch("/collections/{id}", `{"amount_cents":20000}`).status()
      1 => business().patch("/collections/{id}", `{"requested_date":"2027-03-09"}`).status()
      2 => set_email(1, "ann@example.org").status()
      else => business().post("/mandates/1/collections", terms(500, 31)).status()
    }))

    expect statuses == [200, 200, 200, 201] and reaches(id, "noticed", 9)
    go_to(9)
    expect reaches(id, "submitted", 9) and debits() == ["20000 2027-03-09"]
  })
}

test "a collection that's added as its mandate is cancelled doesn't outlive it" {
  set_time_limit(5m)
  with_server(() => {
    ann = add_mandate()
    (added, cancelled) = simulate(
      only: [],
      () => tasks.all(
        () => business().post("/mandates/{ann}/collections", terms(500, 31)).status(),
        () => business().post("/mandates/{ann}/cancel", "").status(),
      ),
    )

    expect cancelled == 200 and added is 201 | 409
    expect business().get("/collections").int_at("items.size") == Int(added == 201)
    expect business().get("/collections?status=cancelled").int_at("items.size") == Int(added == 201)
  })
}
