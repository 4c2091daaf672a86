// The holidays are a setting, so they may differ from those that the stored dates were worked out
// with. Each start keeps the ones that have passed, and fits the stored dates to the rest.
import backoff
import settings
import time { Date }
import server/db
import ./calendar { Calendar }
import ./store

// Reads HOLIDAYS, a list of dates with commas between them.
pub fn from_settings() -> List<Date> {
  var holidays = List<Date>()
  for text in settings.list("HOLIDAYS") else [] {
    holiday = Date.parse(text)
      else fail settings.invalid("HOLIDAYS", "each has to be a date, such as 2027-12-24")

    // The last date that there is, a Friday, has to stay open so that every date has a business
    // day.
    if holiday.year == 9999 {
      fail settings.invalid("HOLIDAYS", "each has to be before the year 9999")
    }

    holidays.push(holiday)
  }

  holidays
}

// Saves this run's holidays, and returns them. They're the listed ones, and those of the previous
// run that have passed, since a notice that has gone out may still be counted across them.
pub fn carry_over(listed: [Date]) -> Calendar {
  // The database has no year 0, which no notice period reaches.
  dates = listed.filter(holiday => holiday.year > 0)
  backoff.retry_any_failure(() => db.transaction(tx => {
    today = time.date(Clock.now())
    tx.execute("delete from holiday where date >= {today} and date <> all({dates}::date[])")
    tx.execute("insert into holiday select unnest({dates}::date[]) on conflict do nothing")
    Calendar(tx.all<Date>("select date from holiday where date < {today}") + listed)
  }))
}

// Brings every waiting collection and schedule up to date. If it fails, the server runs it again
// from the top. The jobs needn't wait for it, since they check each collection before they act on
// it.
pub fn apply() {
  var last_id = 0
  loop {
    mandate_id = db.one<Int>("""
      (select mandate_id from {store.collections()}
        where mandate_id > {last_id} and status in ('awaiting_notice', 'noticed')
        order by mandate_id limit 1)
      union all
      (select mandate_id from {store.schedules()}
        where mandate_id > {last_id} and due_at is not null
        order by mandate_id limit 1)
      order by mandate_id limit 1
      """)
      else return
    db.transaction(tx => {
      _ = store.update(
        edit tx,
        mandate_id,
        (plan, calendar, now) => plan.reschedule_all(calendar, now),
      )
    })

    last_id = mandate_id
  }
}
