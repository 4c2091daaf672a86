// The holidays are a setting, so they may differ from those that the stored dates were worked out
// with. This brings every waiting collection and schedule up to date, each time that the server
// starts.
import server/db
import ./store

// If it fails, the server runs it again from the top. The jobs needn't wait for it, since they
// check each collection before they act on it.
pub fn apply() {
  var last_id = 0
  loop {
    mandate_id = db.one<Int>("""
      (select mandate_id from {store.collections()}
        where mandate_id > {last_id} and status in ('awaiting_notice', 'noticed')
        order by mandate_id limit 1)
      union all
      (select mandate_id from {store.schedules()}
        where mandate_id > {last_id} and due_at is not null
        order by mandate_id limit 1)
      order by mandate_id limit 1
      """)
      else return
    db.transaction(tx => {
      _ = store.update(
        edit tx,
        mandate_id,
        (plan, calendar, now) => plan.reschedule_all(calendar, now),
      )
    })

    last_id = mandate_id
  }
}
