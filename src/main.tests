// These tests run the real server beside an empty database, on a simulated network and clock.
import json
import keys { FakeKeys }
import server/db { Schema }
import server/scenarios { Reply, TestClient, anonymous, as_user }
import server/test_db
import ./samples { march }

with scenarios

const token: Str = "the business's token for tests"

// The test database accepts any client, so its password is empty.
with Keys, KeyChecks = FakeKeys.with_keys([("DATABASE_URL", "".bytes), ("API_TOKEN", token.bytes)])

// A scene begins on Monday, March 1, 2027, just after 09:00.
fn with_server(scene: fn()) {
  test_db.run(main, database.Migrations.steps, settings: ["HOLIDAYS=2027-03-26,2027-03-29"], scene)
}

fn business() -> TestClient {
  as_user("business").with_header("authorization", "Bearer {token}")
}

const anns_mandate: Str = `{"payer_name":"Ann Lee","email":"ann@example.com","currency":"EUR","notice_days":3,"tolerance_percent":2.5}`

fn add_mandate() -> Int { business().post("/mandates", anns_mandate).int_at("id") }

fn terms(amount_cents: Int, day: Int) -> Text {
  json.object().put("amount_cents", amount_cents).put("requested_date", march(day)).finish()
}

fn add_collection(mandate_id: Int, amount_cents: Int, day: Int) -> Int {
  business().post("/mandates/{mandate_id}/collections", terms(amount_cents, day)).int_at("id")
}

fn cancel(id: Int) -> Reply { business().post("/collections/{id}/cancel", "") }

// Returns a collection's status and date, as in "cancelled 2027-03-04".
fn state(id: Int) -> Text {
  shown = business().get("/collections/{id}")
  "{shown.text_at("status")} {shown.text_at("date")}"
}

test "a mandate is saved and listed" {
  with_server(() => {
    added = business().post("/mandates", anns_mandate)
    expect added.status() == 201 and added.json_at("tolerance_percent") == "2.50"
    expect business().get("/mandates/{added.int_at("id")}").body == added.body
    expect business().get("/mandates").text_at("items.0.email") == "ann@example.com"
    expect business().get("/mandates/99").status() == 404
  })
}

test "a mandate with a bad field is refused" {
  with_server(() => {
    for (good, bad) in [
      ("Ann Lee", " "),
      ("ann@example.com", "ann"),
      ("ann@example.com", `ann@example.com\r\nBcc: eve@example.com`),
      ("EUR", "eur"),
      (":3,", ":0,"),
      ("2.5", "-1"),
      ("2.5", "100.01"),
      ("2.5", "2.555"),
    ] {
      expect business().post("/mandates", anns_mandate.replace(good, bad)).status() == 400
    }

    expect business().get("/mandates").int_at("items.size") == 0
  })
}

test "every route needs the token" {
  with_server(() => {
    for stranger in [
      anonymous(),
      as_user("eve").with_header("authorization", "Bearer a wrong guess"),
    ] {
      for path in ["/mandates", "/mandates/1", "/collections", "/collections/1"] {
        expect stranger.get(path).status() == 401
      }

      for path in ["/mandates", "/mandates/1/collections", "/collections/1/cancel"] {
        expect stranger.post(path, "\{}").status() == 401
      }
    }
  })
}

test "a new collection falls on the first business day that leaves time for a notice" {
  with_server(() => {
    ann = add_mandate()
    for (requested, expected) in [(1, 4), (4, 4), (13, 15), (26, 30)] {
      shown = business().get("/collections/{add_collection(ann, 10_000, requested)}")
      expect shown.text_at("requested_date") == "{march(requested)}"
      expect shown.text_at("date") == "{march(expected)}"
    }
  })
}

test "a collection needs a mandate, an amount and a date that hasn't passed" {
  with_server(() => {
    path = "/mandates/{add_mandate()}/collections"
    expect business().post("/mandates/99/collections", terms(100, 10)).status() == 404
    expect business().post(path, terms(0, 10)).status() == 400
    expect business().post(path, terms(100_000_000_000, 10)).status() == 400
    expect business().post(path, terms(100, 10).replace("03-10", "02-28")).status() == 422
    expect business().post(path, terms(99_999_999_999, 31).replace("2027-03", "9999-12")).status()
      == 201
  })
}

test "a request that's repeated under its key adds one collection" {
  with_server(() => {
    (path, client) =
      ("/mandates/{add_mandate()}/collections", business().with_header("idempotency-key", "k"))
    expect client.post(path, terms(100, 10)).body == client.post(path, terms(100, 10)).body
    expect business().get("/collections").int_at("items.size") == 1
  })
}

test "collections can be cancelled, and listed by mandate and status" {
  with_server(() => {
    (ann, other) = (add_mandate(), add_mandate())
    (first, second) = (add_collection(ann, 100, 17), add_collection(other, 100, 18))
    expect cancel(first).status() == 200
      and cancel(first).status() == 200
      and cancel(99).status() == 404
    expect state(first) == "cancelled 2027-03-17" and state(second) == "awaiting_notice 2027-03-18"
    for (query, id) in [("status=cancelled", first), ("mandate_id={other}", second)] {
      listed = business().get("/collections?{query}")
      expect listed.int_at("items.size") == 1 and listed.int_at("items.0.id") == id
    }
  })
}
