// What every list does with its query string.
import keys
import server/scenarios
import ./steps { business, noticed_collection, post_schedule, test_keys, with_server }

with scenarios
with Keys, keys.KeyChecks = test_keys()

test "a list refuses a mistyped or empty filter" {
  with_server(() => {
    id = noticed_collection(4)
    for path in [
      "/collections?stats=held",
      "/collections?mandate=1",
      "/collections?status=",
      "/collections?mandate_id=",
      "/schedules?mandate_id=",
      "/mandates?status=held",
      "/bank/debits?mandate_id=1",
    ] {
      expect business().get(path).status() == 400
    }

    expect business().get("/collections?mandate_id=1&status=noticed").int_at("items.0.id") == id
  })
}
