// The bank, and a simulation of one that keeps its debits in a table of its own.
import json { Json }
import sql { Row }
import time { Date }
import server/db { Page }
import server/http
import server/verbs { Verbs }
import ./access { Business }
import ./listing { Paging }
import ./plan { Debit }

// A bank takes a debit only on its date, and only once for each collection. So `submit` is safe to
// repeat, and once the date is over, the answer of `look_up` is final.
pub port Bank {
  submit(debit: Debit) keeps within 10s -> accepted | wrong_day | unavailable
  look_up(collection_id: Int) within 10s -> found | missing | unavailable
}

// It shares no transaction with the rest of the service, as a real bank wouldn't.
pub data SimulatedBank {}

pub SimulatedBank is Bank {
  fn submit(self, debit: Debit) -> Bank.submit {
    db.transaction(tx => {
      claim before db.Tx.execute { last Clock.now returned now and time.date(now) == debit.date }

      now = Clock.now()
      if time.date(now) != debit.date { return Bank.submit.wrong_day }
      tx.execute("""
        insert into bank_debit (collection_id, amount_cents, currency, date, received_at)
        values ({debit.collection_id}, {debit.amount_cents}, {debit.currency}, {debit.date}, {now})
        on conflict (collection_id) do nothing
        """)
      Bank.submit.accepted
    }) catch e {
      Log.line("the simulated bank couldn't save a debit: {e}")
      :unavailable
    }
  }

  fn look_up(self, collection_id: Int) -> Bank.look_up {
    found = db.one<Int>(
      "select collection_id from bank_debit where collection_id = {collection_id}"
    ) catch e {
      Log.line("the simulated bank couldn't look up a debit: {e}")
      return :unavailable
    }

    if found is none { :missing } else { :found }
  }
}

pub fn add_routes(edit router: http.Router<Text>) { router.read("GET /bank/debits", list_debits) }

data DebitView is Json, Row {
  collection_id: Int,
  amount_cents: Int,
  currency: Text,
  date: Date,
  received_at: Moment,
}

fn list_debits(_: Business, paging: Paging, request: http.Request) -> Page<DebitView> {
  rows: sql.Rows<DebitView> = "select * from bank_debit"
  db.page<DebitView>(rows, "collection_id", listing.page(request, paging))
}
