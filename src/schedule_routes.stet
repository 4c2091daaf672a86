// The routes for schedules.
import error
import json { Json }
import sql { Row }
import time { Date }
import server/db { Page, Tx }
import server/http { Created }
import server/row_ids { Id }
import server/verbs { Verbs }
import ./access { Business }
import ./listing { Paging }
import ./plan { max_collections }
import ./schedule { Day, Interval, Price, Terms }
import ./store { Schedules }

pub fn add_routes(edit router: http.Router<Text>) {
  router.change("POST /mandates/:mandate_id/schedules", add)
  router.read("GET /schedules", list)
  router.query("GET /schedules/:id", show)
  router.change("PUT /schedules/:id/amount", set_amount)
  router.change("PUT /schedules/:id/day", set_day)
  router.change("POST /schedules/:id/end", end)
}

data ScheduleView is Row {
  id: Id<Schedules>,
  mandate_id: Int,
  first_date: Date,
  every: Interval,
  day: Int?,
  last_date: Date?,
  amounts: json.AsText<List<Price>>,
  next_date: Date?,
  is_blocked: Bool,
}

ScheduleView is Json { writes_null = true }

fn views() -> sql.Rows<ScheduleView> {
  """
    select *, next_date is not null and (
      select count(*) from {store.collections()} where collection.mandate_id = schedule.mandate_id
    ) >= {max_collections} as is_blocked
    from {store.schedules()}
    """
}

fn view(edit tx: Tx, id: Int) -> ScheduleView { error.found(tx.find<ScheduleView>(views(), id)) }

fn add(_: Business, edit tx: Tx, mandate_id: Int, terms: Terms) -> Created<ScheduleView> {
  id = store.next_schedule_id(edit tx)
  store.update_schedule(edit tx, mandate_id, id, (plan, calendar, now) => {
    plan.add_schedule(id, terms, calendar, now)
  })

  Created(view(edit tx, id))
}

data Filter is http.Query { mandate_id: Int? = none }

fn list(_: Business, filter: Filter, paging: Paging, request: http.Request) -> Page<ScheduleView> {
  var rows = views()
  if filter.mandate_id is some(mandate_id) { rows = rows.where("mandate_id = {mandate_id}") }
  db.page<ScheduleView>(rows, "id", listing.page(request, paging, filters: ["mandate_id"]))
}

fn show(_: Business, edit tx: Tx, id: Int) -> ScheduleView { view(edit tx, id) }

fn set_amount(_: Business, edit tx: Tx, id: Int, price: Price) -> ScheduleView {
  mandate_id = view(edit tx, id).mandate_id
  store.update_schedule(edit tx, mandate_id, id, (plan, calendar, now) => {
    plan.set_price(id, price.amount_cents, price.from_date, calendar, now)
  })

  view(edit tx, id)
}

data NewDay is Json { day: Day }

fn set_day(_: Business, edit tx: Tx, id: Int, wanted: NewDay) -> ScheduleView {
  mandate_id = view(edit tx, id).mandate_id
  store.update_schedule(edit tx, mandate_id, id, (plan, calendar, now) => {
    plan.set_day(id, wanted.day, calendar, now)
  })

  view(edit tx, id)
}

data End is Json { last_date: Date }

fn end(_: Business, edit tx: Tx, id: Int, wanted: End) -> ScheduleView {
  mandate_id = view(edit tx, id).mandate_id
  store.update_schedule(
    edit tx,
    mandate_id,
    id,
    (plan, _, _) => plan.end_schedule(id, wanted.last_date),
  )
  view(edit tx, id)
}
