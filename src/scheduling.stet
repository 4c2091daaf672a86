// The job that gives each scheduled payment its collection when its time comes.
import server/db { Tx }
import server/row
import ./store { Due }

pub fn run() { store.schedule_times().when_due(make_collections) }

// The collections and the schedule's next date are saved together, so no payment gets two or none.
fn make_collections(_: Text, edit tx: Tx, id: Str) {
  due = row.required(
    tx.one<Due>("select id, mandate_id from {store.schedules()} where id = {id}::int8")
  )
  store.update_due(edit tx, due, (plan, calendar, now) => {
    plan.make_collections(due.id, calendar, now)
  })
}
