// The routes for mandates.
import error
import json { Json }
import sql { Row }
import server/db { Page, Tx }
import server/http { Created }
import server/row_ids { Id }
import server/verbs { Verbs }
import ./access { Business }
import ./listing { Paging }
import ./mandate { Email, Mandate, NewCurrency, NewPayerName, NoticeDays, Percent }
import ./store { Mandates }

pub fn add_routes(edit router: http.Router<Text>) {
  router.change("POST /mandates", add)
  router.read("GET /mandates", list)
  router.query("GET /mandates/:id", show)
  router.change("PUT /mandates/:id/email", set_email)
  router.change("POST /mandates/:id/cancel", cancel)
}

data NewMandate is Json {
  payer_name: NewPayerName,
  email: Email,
  currency: NewCurrency,
  notice_days: NoticeDays,
  tolerance_percent: Percent,
}

data MandateView is Json, Row {
  id: Id<Mandates>,
  payer_name: Text,
  email: Text,
  currency: Text,
  notice_days: Int,
  tolerance_percent: Percent,
  is_cancelled: Bool,
}

fn view(edit tx: Tx, id: Int) -> MandateView {
  error.found(tx.find<MandateView>(store.mandates(), id))
}

fn add(_: Business, edit tx: Tx, take new: NewMandate) -> Created<MandateView> {
  NewMandate { payer_name, email, currency, notice_days, tolerance_percent } = take new
  id = store.add_mandate(edit tx, Mandate {
    payer_name,
    email,
    currency,
    notice_days,
    tolerance_percent,
  })

  Created(view(edit tx, id))
}

fn list(_: Business, paging: Paging, request: http.Request) -> Page<MandateView> {
  db.page<MandateView>(store.mandates(), "id", listing.page(request, paging))
}

fn show(_: Business, edit tx: Tx, id: Int) -> MandateView { view(edit tx, id) }

data NewEmail is Json { email: Email }

fn set_email(_: Business, edit tx: Tx, id: Int, new: NewEmail) -> MandateView {
  _ = store.update(edit tx, id, (plan, calendar, now) => plan.set_email(new.email, calendar, now))
  view(edit tx, id)
}

fn cancel(_: Business, edit tx: Tx, id: Int) -> MandateView {
  _ = store.update(edit tx, id, (plan, _, _) => plan.cancel_mandate())
  view(edit tx, id)
}
