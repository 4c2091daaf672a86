// These tests run the real server beside an empty database, on a simulated network and clock.
import keys { FakeKeys }
import server/db { Schema }
import server/scenarios { Reply, TestClient, anonymous, as_user }
import server/test_db

with scenarios

const token: Str = "the business's token for tests"

// The test database accepts any client, so its password is empty.
with Keys, KeyChecks = FakeKeys.with_keys([("DATABASE_URL", "".bytes), ("API_TOKEN", token.bytes)])

fn with_server(scene: fn()) { test_db.run(main, database.Migrations.steps, scene) }

fn business() -> TestClient {
  as_user("business").with_header("authorization", "Bearer {token}")
}

const anns_mandate: Str = `{"payer_name":"Ann Lee","email":"ann@example.com","currency":"EUR","notice_days":3,"tolerance_percent":2.5}`

test "a mandate is saved and listed" {
  with_server(() => {
    added = business().post("/mandates", anns_mandate)
    expect added.status() == 201 and added.json_at("tolerance_percent") == "2.50"
    expect business().get("/mandates/{added.int_at("id")}").body == added.body
    expect business().get("/mandates").text_at("items.0.email") == "ann@example.com"
    expect business().get("/mandates/99").status() == 404
  })
}

test "a mandate with a bad field is refused" {
  with_server(() => {
    for (good, bad) in [
      ("Ann Lee", " "),
      ("ann@example.com", "ann"),
      ("ann@example.com", `ann@example.com\r\nBcc: eve@example.com`),
      ("EUR", "eur"),
      (":3,", ":0,"),
      ("2.5", "-1"),
      ("2.5", "100.01"),
      ("2.5", "2.555"),
    ] {
      expect business().post("/mandates", anns_mandate.replace(good, bad)).status() == 400
    }

    expect business().get("/mandates").int_at("items.size") == 0
  })
}

test "every route needs the token" {
  with_server(() => {
    for stranger in [
      anonymous(),
      as_user("eve").with_header("authorization", "Bearer a wrong guess"),
    ] {
      for path in ["/mandates", "/mandates/1"] { expect stranger.get(path).status() == 401 }
      expect stranger.post("/mandates", anns_mandate).status() == 401
    }
  })
}
