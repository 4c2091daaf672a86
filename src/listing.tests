import keys
import server/scenarios { served_routes }
import ./steps {
  add_schedule, reaches, revise, pass_days, business, noticed_collection, post_schedule, test_keys,
  with_server,
}

with scenarios
with Keys, keys.KeyChecks = test_keys()

test "a list refuses a mistyped or empty filter" {
  with_server(() => {
    id = noticed_collection(4)
    for path in [
      "/collections?stats=held",
      "/collections?mandate=1",
      "/collections?status=",
      "/collections?mandate_id=",
      "/schedules?mandate_id=",
      "/mandates?status=held",
      "/bank/debits?mandate_id=1",
    ] {
      expect business().get(path).status() == 400
    }

    expect business().get("/collections?mandate_id=1&status=noticed").int_at("items.0.id") == id
  })
}

// Runs `check` on the path of each route that's a list. Each has at least two items.
fn for_every_list(check: fn(Str)) {
  with_server(() => {
    for _ in 0..2 { _ = add_schedule("year", "2027-03-04") }
    expect reaches(1, "noticed", 4) and revise(1, 20_000, 4).status() == 200
    pass_days("2027-03-01", "2027-03-04")
    paths = served_routes()
      .filter(((method, _)) => method == "GET")
      .map(((_, pattern)) => pattern.replace(":id", "1"))
      .filter(path => business().get(path).body.starts_with(`{"items"`))
    expect paths.size >= 5
    for path in paths { check(path) }
  })
}

// No item has any of these values.
const unmet_filters: List<(Text, Text)> = [
  ("mandate_id", "9"),
  ("schedule_id", "9"),
  ("collection_id", "9"),
  ("mail_failing", "true"),
  ("status", "held"),
  ("st%61tus", "held"),
  ("Status", "held"),
  ("status%5B%5D", "held"),
  ("status+", "held"),
  ("%ff", "held"),
  ("", "held"),
]

test "no list ignores a filter, however it's spelled, or takes an empty one" {
  for_every_list(path => {
    for (name, value) in unmet_filters {
      for query in ["{name}={value}", "limit=5&{name}={value}", "after=;{name}={value}"] {
        reply = business().get("{path}?{query}")
        expect reply.status() == 400 or reply.int_at("items.size") == 0
      }

      for query in ["{name}=", "{name}=+", "{name}={value}&{name}=", name] {
        expect query.is_empty() or business().get("{path}?{query}").status() == 400
      }
    }
  })
}

test "every list can be paged, and an empty `after` asks for the first page" {
  for_every_list(path => {
    whole = business().get(path)
    next = business().get("{path}?limit=1").text_at("next")
    expect business().get("{path}?after={next}").json_at("items.0") == whole.json_at("items.1")
    expect business().get("{path}?limit=").status() == 400
    for query in ["", "&", "after="] { expect business().get("{path}?{query}").body == whole.body }
  })
}
