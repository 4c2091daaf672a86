// The spec functions that the store's claims rest on. They say what the rules mean, so they're kept
// apart from the code that they check.
part of plan

// ## Charging

// Whether the payer has been told, in time, that about this much will be collected on this date.
pub spec fn Plan.has_announced(
  self,
  id: Int,
  amount_cents: Int,
  date: Date,
  calendar: Calendar,
) -> Bool {
  @collections.get(id) is some(charged)
    and charged.notice_id is some(notice_id)
    and @notices.get(notice_id) is some(told)
    and told.collection_id == id
    and told.delivery == :delivered
    and told.sent_at is some(sent_at)
    and calendar.allows(date.day_number(), time.date(sent_at), @mandate.notice_days)
    and told.date == date
    and (amount_cents - told.amount_cents).abs()
      <= told.amount_cents * @mandate.tolerance_percent.units / 10_000
}

// ## Failures to mail

// Whether a collection is waiting for a notice that has been drafted, but neither delivered nor
// bounced.
pub spec fn Plan.is_unconfirmed(self, id: Int) -> Bool {
  @collections.get(id) is some(waiting)
    and waiting.status == :awaiting_notice
    and waiting.notice_id is some(notice_id)
    and @notices.get(notice_id)?.delivery == :unconfirmed
}

pub spec fn Plan.failing_since(self, id: Int) -> Moment? {
  (try @collections.get(id)).mail_failing_since
}

pub spec fn Plan.has_no_stale_failure(self, id: Int) -> Bool {
  shown = @collections.get(id) else return true
  shown.status is :awaiting_notice | :held or shown.shows_no_failure()
}

// ## Schedules

pub spec fn Plan.is_for_payment(self, id: Int, schedule_id: Int, date: Date) -> Bool {
  @collections.get(id) is some(made)
    and made.schedule_id == schedule_id
    and made.scheduled_date == date
}

// Whether a collection's schedule, if it has one, is done with its payment.
pub spec fn Plan.wont_be_made_again(self, id: Int) -> Bool {
  made = @collections.get(id) else return true
  schedule_id = made.schedule_id else return true
  @schedules.get(schedule_id) is some(recurring)
    and made.scheduled_date is some(date)
    and recurring.is_done_with(date)
}

// Whether a collection may still be charged, though its payment is dated after its schedule's end.
pub spec fn Plan.outlives_its_end(self, id: Int) -> Bool {
  @collections.get(id) is some(made)
    and not made.is_stopped()
    and made.payment_date() is some(date)
    and made.schedule_id is some(schedule_id)
    and @schedules.get(schedule_id) is some(recurring)
    and recurring.last_date is some(last)
    and date > last
}

// Whether a schedule's next payment, if it has one, is a real one, under a mandate that's in force.
pub spec fn Plan.next_date_is_a_live_payment(self, schedule_id: Int) -> Bool {
  recurring = @schedules.get(schedule_id) else return true
  recurring.next_date_is_a_payment() and (recurring.next_date is none or not @mandate.is_cancelled)
}

// Whether each schedule's `next_date` agrees with its dates, its collections and the mandate.
pub spec fn Plan.has_sound_schedules(self) -> Bool {
  (every id: Int { @wont_be_made_again(id) })
    and every schedule_id: Int { @next_date_is_a_live_payment(schedule_id) }
}
