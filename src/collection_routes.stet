// The routes for collections and their notices.
import error
import json { Json }
import maps
import sql { Row }
import time { Date }
import server/db { Page, Tx }
import server/http { Created }
import server/row_ids { Id }
import server/verbs { Verbs }
import ./access { Business }
import ./collection { Status }
import ./listing { Paging }
import ./mandate { Cents }
import ./notice { Delivery }
import ./store { Collections }

pub fn add_routes(edit router: http.Router<Text>) {
  router.change("POST /mandates/:mandate_id/collections", add)
  router.read("GET /collections", list)
  router.query("GET /collections/:id", show)
  router.change("PATCH /collections/:id", revise)
  router.change("POST /collections/:id/cancel", cancel)
  router.query("GET /collections/:id/notices", list_notices)
  router.change("POST /notices/:id/bounce", report_bounce)
}

data CollectionView is Row {
  id: Id<Collections>,
  mandate_id: Int,
  amount_cents: Int,
  requested_date: Date,
  date: Date,
  status: Status,
  cancel_requested: Bool,
  mail_failing_since: Moment?,
  mail_error: Text?,
  schedule_id: Int?,
  scheduled_date: Date?,
}

CollectionView is Json { writes_null = true }

fn view(edit tx: Tx, id: Int) -> CollectionView {
  error.found(tx.find<CollectionView>(store.collections(), id))
}

data NewCollection is Json { amount_cents: Cents, requested_date: Date }

fn add(_: Business, edit tx: Tx, mandate_id: Int, new: NewCollection) -> Created<CollectionView> {
  (_, saved) = store.update(edit tx, mandate_id, (plan, calendar, now) => {
    plan.add_collection(new.amount_cents, new.requested_date, calendar, now)
  })

  Created(view(edit tx, maps.last_key(saved.collections)))
}

// A Bool would take other words too.
type TrueOrFalse = Text where it is "true" | "false", "must be true or false"

data Filter is http.Query {
  mandate_id: Int? = none,
  schedule_id: Int? = none,
  status: Status? = none,
  mail_failing: TrueOrFalse? = none,
}

const filter_names: [Str] = ["mandate_id", "schedule_id", "status", "mail_failing"]

fn list(
  _: Business,
  filter: Filter,
  paging: Paging,
  request: http.Request,
) -> Page<CollectionView> {
  var rows = store.collections()
  if filter.mandate_id is some(mandate_id) { rows = rows.where("mandate_id = {mandate_id}") }
  if filter.schedule_id is some(schedule_id) { rows = rows.where("schedule_id = {schedule_id}") }
  if filter.status is some(status) { rows = rows.where("status = {status}") }
  if filter.mail_failing is some(wanted) {
    rows = rows.where(
      if wanted == "true" { "mail_failing_since is not null" } else { "mail_failing_since is null" }
    )
  }

  db.page<CollectionView>(rows, "id", listing.page(request, paging, filter_names))
}

fn show(_: Business, edit tx: Tx, id: Int) -> CollectionView { view(edit tx, id) }

data Revision { amount_cents: Cents? = none, requested_date: Date? = none }
Revision is Json { null_is_none = false }

fn revise(_: Business, edit tx: Tx, id: Int, revision: Revision) -> CollectionView {
  mandate_id = view(edit tx, id).mandate_id
  _ = store.update(edit tx, mandate_id, (plan, calendar, now) => {
    plan.revise_collection(id, revision.amount_cents, revision.requested_date, calendar, now)
  })

  view(edit tx, id)
}

// It's sent with 202 if the bank has still to say how the collection ends, and otherwise with 200.
data Cancellation { collection: CollectionView }

Cancellation is http.Reply {
  fn respond(take self) -> http.Response {
    http.json(if @collection.status == :submitting { 202 } else { 200 }, json.encode(@collection))
  }
}

fn cancel(_: Business, edit tx: Tx, id: Int) -> Cancellation {
  mandate_id = view(edit tx, id).mandate_id
  _ = store.update(edit tx, mandate_id, (plan, _, _) => plan.cancel_collection(id))
  Cancellation { collection: view(edit tx, id) }
}

data NoticeView is Row {
  id: Int,
  email: Text,
  amount_cents: Int,
  date: Date,
  delivery: Delivery,
  sent_at: Moment?,
}

NoticeView is Json { writes_null = true }

fn list_notices(
  _: Business,
  edit tx: Tx,
  id: Int,
  paging: Paging,
  request: http.Request,
) -> Page<NoticeView> {
  found = view(edit tx, id)
  tx.page<NoticeView>(
    store.notices().where("collection_id = {found.id.value}"),
    "id",
    listing.page(request, paging),
  )
}

data NoticeOwner is Row { id: Int, mandate_id: Int, collection_id: Int }

// Replies with the notice's collection, which shows whether the bounce came in time to hold it.
fn report_bounce(_: Business, edit tx: Tx, id: Int) -> CollectionView {
  owner = error.found(tx.find<NoticeOwner>(store.notices(), id))
  _ = store.update(
    edit tx,
    owner.mandate_id,
    (plan, calendar, now) => plan.record_bounce(id, calendar, now),
  )
  view(edit tx, owner.collection_id)
}
