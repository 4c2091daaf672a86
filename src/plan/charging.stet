// When a collection goes to the bank, and what the bank's answer does to it. The rule is that a
// debit has to have been announced, as `Plan.has_announced` in specs.stet defines that.
part of plan

// Only `begin_submission` makes one, so the bank can't be sent anything else.
pub type Debit {
  pub readonly collection_id: Int,
  pub readonly amount_cents: Cents,
  pub readonly currency: Currency,
  pub readonly date: Date,
}

pub type BankCall = submit(Debit) | look_up(collection_id: Int)

// Returns what to ask of the bank now, if anything. Every try comes through here, so a repeat has
// to meet the same rules as the first.
pub fn Plan.begin_submission(edit self, id: Int, calendar: Calendar, now: Moment) -> BankCall? {
  claim if succeeds and result is some(:submit(debit)) {
    debit.collection_id == id
      and debit.date == time.date(now)
      and debit.currency == @mandate.currency
      and (old self).has_announced(id, debit.amount_cents, debit.date, calendar)
  }

  // It's for the collection's amount, and never for one that's been cancelled or already collected.
  // From here on, it can't be revised, or cancelled outright.
  claim if succeeds and result is some(:submit(debit)) {
    (old self).collections.get(id) is some(was)
      and was.status != :cancelled
      and was.status != :submitted
      and not was.cancel_requested
      and not @mandate.is_cancelled
      and was.amount_cents == debit.amount_cents
      and was.requested_date <= debit.date
      and @collections.get(id)?.status == :submitting
  }

  // It's been deferred no further than its notice needs, if these holidays give that notice the
  // date that `draft_notice` did.
  claim every drafted_on: Date {
    if succeeds
        and result is some(:submit(debit))
        and (old self).collections.get(id) is some(was)
        and was.notice_id is some(notice_id)
        and @notices.get(notice_id) is some(told)
        and told.sent_at is some(sent_at)
        and drafted_on <= time.date(sent_at)
        and calendar.is_first_allowed(
          told.date, told.requested_date, drafted_on, @mandate.notice_days,
        ) {
      calendar.is_first_allowed(
        debit.date,
        was.requested_date,
        time.date(sent_at),
        @mandate.notice_days,
      )
    }
  }

  // A collection that has been announced for today, and hasn't moved since, does go to the bank.
  claim if (old self).collections.get(id) is some(was)
      and was.status is :noticed | :submitting
      and not was.cancel_requested
      and not @mandate.is_cancelled
      and (old self).has_announced(id, was.amount_cents, time.date(now), calendar)
      and was.notice_id is some(notice_id)
      and (old self).notices.get(notice_id) is some(told)
      and told.requested_date == was.requested_date
      and was.requested_date <= told.date {
    succeeds and result is some(:submit(_))
  }

  // The bank is only asked whether it has a debit once it can no longer take that debit.
  claim if succeeds and result is some(:look_up(asked)) {
    asked == id
      and (old self).collections.get(id) is some(was)
      and was.status == :submitting
      and now >= was.date.start_of_day() + 24h + 10m
  }

  // It touches no other collection, and marks this one only if it's announced for today.
  claim every other: Int {
    if other != id { @collections.get(other) == (old self).collections.get(other) }
  }

  claim if succeeds
      and @collections.get(id) is some(charged)
      and charged.status == :submitting
      and (old self).collections.get(id)?.status != :submitting {
    charged.date == time.date(now)
      and @has_announced(id, charged.amount_cents, charged.date, calendar)
  }

  @reschedule(id, calendar, now)
  latest = latest_notice(@collection(id), id, @notices)
  edit found = @collections.get(id) else fail error.not_found()
  if found.status != :noticed and found.status != :submitting { return none }

  today = time.date(now)
  if found.may_submit(latest, @mandate, calendar, today) {
    found.status = :submitting
    return :submit(Debit {
      collection_id: id,
      amount_cents: found.amount_cents,
      currency: @mandate.currency,
      date: today,
    })
  }

  if found.status == :noticed { return none }  // Its day is still to come.

  // An earlier try ended in doubt, and it mustn't be repeated. The bank can settle that once the
  // day is over.
  settled_at = found.settled_at()
  if now >= settled_at { return :look_up(id) }
  found.due_at = settled_at
  none
}

// If the bank never got the debit, its date has passed, so it needs a new notice, unless it has
// been cancelled meanwhile.
pub fn Plan.end_submission(edit self, id: Int, bank_has_it: Bool, calendar: Calendar, now: Moment) {
  claim succeeds == ((old self).collections.get(id)?.status == :submitting)
  claim if succeeds { (@collections.get(id)?.status == :submitted) == bank_has_it }
  claim if succeeds and (old self).collections.get(id) is some(was) {
    (@collections.get(id)?.status == :cancelled)
      == (not bank_has_it and (was.cancel_requested or @mandate.is_cancelled))
  }

  claim every other: Int {
    if other != id { @collections.get(other) == (old self).collections.get(other) }
  }

  edit found = @collections.get(id) else fail error.not_found()
  if found.status != :submitting { fail error.other("only its own job ends a submission") }
  found.status = if bank_has_it {
    :submitted
  } else if found.cancel_requested or @mandate.is_cancelled {
    :cancelled
  } else {
    :awaiting_notice
  }

  found.due_at = none
  @reschedule(id, calendar, now)
}
