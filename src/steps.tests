// The steps that the scenes share. A scene begins on Monday, March 1, 2027, just after 09:00.
import json
import keys { FakeKeys }
import sql
import server/db { Schema }
import server/scenarios {
  Checkpoint, Reply, TestClient, as_user, becomes_true, checkpoint, mail_relay_address, move_clock,
  wait,
}
import server/test_db
import ./database
import ./main
import ./samples { date, march }

const token: Str = "the business's token for tests"

// The test database accepts any client, so its password is empty.
pub fn test_keys() -> FakeKeys {
  FakeKeys.with_keys([("DATABASE_URL", "".bytes), ("API_TOKEN", token.bytes)])
}

// The releases whose database a scene can begin with, and how many migrations each had run.
pub table Release       | migrations: Int {
  first                 | 8
  before_changes_of_day | 14
  before_kept_holidays  | 17  // Its changes of day could drop a last payment, or pass the end.
  current               | database.Migrations.steps.size
}

// Runs `program` on that release's database, with the rows that `inserts` add.
pub fn with_program(
  program: concurrent fn() -> u8,
  release: Release = :current,
  inserts: [Sql] = [],
  autostart: Bool = true,
  scene: fn(),
) {
  relay = "SMTP={mail_relay_address("smtp")}"
  test_db.run(
    program,
    database.Migrations.steps[..release.migrations],
    autostart,
    settings: [
      "HOLIDAYS=2027-03-26,2027-03-29",
      "CREDITOR_NAME=Acme Water",
      "MAIL_FROM=billing@acme.example",
      relay,
    ],
    inserts: inserts,
    scene,
  )
}

// Runs the real server, with its own mailroom and bank.
pub fn with_server(
  release: Release = :current,
  inserts: [Sql] = [],
  autostart: Bool = true,
  scene: fn(),
) {
  with_program(main.main, release, inserts, autostart, scene)
}

pub fn business() -> TestClient {
  as_user("business").with_header("authorization", "Bearer {token}")
}

// Ann's mandate, as a request's body and as a stored row.
pub const anns_json: Str = `{"payer_name":"Ann Lee","email":"ann@example.com","currency":"EUR","notice_days":3,"tolerance_percent":2.5}`

pub const anns_row: Sql =
  "insert into mandate values (default, 'Ann Lee', 'ann@example.com', 'EUR', 3, 2.5, false)"

// Bo's terms differ from Ann's in every way.
pub const bos_json: Str = `{"payer_name":"Bo Berg","email":"bo@example.net","currency":"GBP","notice_days":5,"tolerance_percent":0}`

pub fn add_mandate(mandate: Str = anns_json) -> Int {
  business().post("/mandates", mandate).int_at("id")
}

pub fn terms(amount_cents: Int, day: Int) -> Text {
  json.object().put("amount_cents", amount_cents).put("requested_date", march(day)).finish()
}

pub fn add_collection(mandate_id: Int, amount_cents: Int, day: Int) -> Int {
  business().post("/mandates/{mandate_id}/collections", terms(amount_cents, day)).int_at("id")
}

pub fn revise(id: Int, amount_cents: Int, day: Int) -> Reply {
  business().patch("/collections/{id}", terms(amount_cents, day))
}

pub fn bounce(notice_id: Int) -> Reply { business().post("/notices/{notice_id}/bounce", "") }

pub fn set_email(mandate_id: Int, email: Str) -> Reply {
  business().put("/mandates/{mandate_id}/email", json.object().put("email", email).finish())
}

pub fn cancel(id: Int) -> Reply { business().post("/collections/{id}/cancel", "") }

// Returns a collection's status and date, as in "cancelled 2027-03-04".
pub fn state(id: Int) -> Text {
  shown = business().get("/collections/{id}")
  "{shown.text_at("status")} {shown.text_at("date")}"
}

pub fn is_cancel_requested(id: Int) -> Bool {
  json.decode<Bool>(business().get("/collections/{id}").json_at("cancel_requested"))
}

// Returns the field's JSON, which may be null.
pub fn mail_error(id: Int) -> Text { business().get("/collections/{id}").json_at("mail_error") }

pub fn reaches(id: Int, status: Str, day: Int, limit: Duration = 30s) -> Bool {
  becomes_true(limit, () => state(id) == "{status} {march(day)}")
}

// Moves the clock on, unless that moment has passed.
pub fn go_to_moment(moment: Moment) {
  ahead = moment - Moment.from_ms(checkpoint().at)
  if ahead > 0s { move_clock(ahead) }
}

// Goes to 09:00 on a day in March.
pub fn go_to(day: Int) { go_to_moment(march(day).start_of_day() + 9h) }

// Lets the jobs work on the morning of each of these days.
pub fn pass_days(first: Str, last: Str) {
  for day in date(first).through(date(last)) {
    go_to_moment(day.start_of_day() + 9h)
    wait(3s)
  }
}

pub fn subjects(since: Checkpoint) -> List<Text> {
  since.outgoing_calls("MAIL").map(sent => sent.header("subject"))
}

// Returns what the simulated bank has taken, as in "10000 2027-03-04".
pub fn debits() -> List<Text> {
  listed = business().get("/bank/debits")
  List.filled_by(listed.int_at("items.size"), i => {
    "{listed.int_at("items.{i}.amount_cents")} {listed.text_at("items.{i}.date")}"
  })
}

// Adds a mandate with a collection of EUR 100.00, and waits for its notice.
pub fn noticed_collection(day: Int) -> Int {
  id = add_collection(add_mandate(), 10_000, day)
  expect reaches(id, "noticed", day)
  id
}

// ## Schedules

// Each payment is EUR 100.00.
pub fn schedule_terms(every: Str, first_date: Str, last_date: Str? = none) -> Text {
  var body =
    json.object().put("amount_cents", 10_000).put("every", every).put("first_date", first_date)
  if last_date is some(last) { body = body.put("last_date", last) }
  body.finish()
}

pub fn post_schedule(
  mandate_id: Int,
  every: Str,
  first_date: Str,
  last_date: Str? = none,
) -> Reply {
  business().post("/mandates/{mandate_id}/schedules", schedule_terms(every, first_date, last_date))
}

// Adds a mandate for Ann too, and returns the schedule's id.
pub fn add_schedule(every: Str, first_date: Str, last_date: Str? = none) -> Int {
  post_schedule(add_mandate(), every, first_date, last_date).int_at("id")
}

pub fn set_price(schedule_id: Int, amount_cents: Int, from_date: Str) -> Reply {
  body = json.object().put("amount_cents", amount_cents).put("from_date", from_date).finish()
  business().put("/schedules/{schedule_id}/amount", body)
}

pub fn set_day(schedule_id: Int, day: Int) -> Reply {
  business().put("/schedules/{schedule_id}/day", json.object().put("day", day).finish())
}

pub fn end_schedule(schedule_id: Int, last_date: Str) -> Reply {
  business()
    .post("/schedules/{schedule_id}/end", json.object().put("last_date", last_date).finish())
}

// Returns one field of each item in a list, with spaces between them, and with no quotes or 2027.
pub fn column(path: Str, field: Str) -> Text {
  listed = business().get(path)
  List
    .filled_by(listed.int_at("items.size"), i => listed.json_at("items.{i}.{field}"))
    .join(" ")
    .replace(`"`, "")
    .replace("2027-", "")
}

// The same, for a schedule's collections.
pub fn collections_of(schedule_id: Int, field: Str = "scheduled_date") -> Text {
  column("/collections?schedule_id={schedule_id}", field)
}

// Returns the date, or "null".
pub fn next_date(schedule_id: Int) -> Text {
  business().get("/schedules/{schedule_id}").json_at("next_date").replace(`"`, "")
}

// Returns the days on which a collection's notices were sent, as in "03-25 03-30".
pub fn notices_sent_on(id: Int) -> Text {
  column("/collections/{id}/notices", "sent_at").words().map(at => "{at.cut('T').0}").join(" ")
}

// Mandate 1 has room for one more collection.
pub const nearly_full: [Sql] = [
  anns_row,
  """
    insert into collection (mandate_id, amount_cents, requested_date, date, status)
    select 1, 100, '2027-01-04', '2027-01-04', 'cancelled' from generate_series(1, 1999)
    """,
]
