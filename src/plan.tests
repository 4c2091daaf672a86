import ./samples { anns_mandate, march }

fn weekdays() -> Calendar { Calendar([]) }
fn morning(day: Int) -> Moment { march(day).start_of_day() + 9h }

// Ann has three days' notice and a tolerance of 2.5%. Her collection has the id 1.
fn anns_plan(amount_cents: Cents, day: Int) -> Plan {
  only = Collection { amount_cents, requested_date: march(day), date: march(day) }
  Plan { mandate: anns_mandate(), collections: Map.of_pairs([(1, only)]) }
}

fn Plan.draft(edit self, now: Moment) -> Int {
  new_id = @notices.size + 1
  (@draft_notice(1, new_id, weekdays(), now) else panic("no notice is needed")).notice_id
}

fn Plan.notify(edit self, day: Int) {
  notice_id = @draft(morning(day))
  @record_delivery(notice_id, morning(day), weekdays(), morning(day))
}

fn Plan.revise(edit self, amount_cents: Cents, day: Int, today: Int) {
  @revise_collection(1, amount_cents, march(day), weekdays(), morning(today))
}

fn Plan.stands(self, status: collection.Status, day: Int) -> Bool {
  @collection(1).status == status and @collection(1).date == march(day)
}

test "the tolerance is rounded down, and applies both ways" {
  var plan = anns_plan(1_999, 4)
  plan.notify(1)
  (amount_cents, is_covered) = each((1_949, false), (1_950, true), (2_048, true), (2_049, false))
  plan.revise(amount_cents, 4, today: 2)
  expect if is_covered { plan.stands(:noticed, 4) } else { plan.stands(:awaiting_notice, 5) }
}

test "small drifts add up" {
  var plan = anns_plan(10_000, 4)
  plan.notify(1)
  plan.revise(10_200, 4, today: 1)
  expect plan.stands(:noticed, 4)
  plan.revise(10_400, 4, today: 1)
  expect plan.stands(:awaiting_notice, 4)
}

test "a revision that's undone before anyone is told changes nothing" {
  var plan = anns_plan(10_000, 4)
  plan.notify(1)
  plan.revise(20_000, 9, today: 3)
  plan.revise(10_000, 4, today: 3)
  expect plan.stands(:noticed, 4)
}

test "a notice that's been replaced no longer counts, even if the new one is in doubt" {
  var plan = anns_plan(10_000, 4)
  plan.notify(1)
  plan.revise(5_000, 4, today: 3)
  _ = plan.draft(morning(3))
  plan.revise(10_000, 4, today: 3)
  expect plan.stands(:awaiting_notice, 8)
}

test "a move either way needs a new notice at once, with the whole period" {
  var plan = anns_plan(10_000, 4)
  plan.notify(1)
  (requested, expected) = each((3, 8), (5, 8), (31, 31))
  plan.revise(10_000, requested, today: 3)
  expect plan.stands(:awaiting_notice, expected) and plan.collection(1).due_at == morning(3)
}

test "a deferred collection keeps its notice if its old date is repeated or set to the new one" {
  var plan = anns_plan(10_000, 1)
  plan.notify(1)
  plan.revise(10_001, each(1, 4), today: 3)
  expect plan.stands(:noticed, 4)
}

test "a notice that the relay accepts after midnight is a day too late" {
  var plan = anns_plan(10_000, 4)
  midnight = march(2).start_of_day()
  notice_id = plan.draft(midnight - 1s)
  plan.record_delivery(notice_id, midnight, weekdays(), midnight)
  expect plan.stands(:awaiting_notice, 5)
}

test "a debit that's in doubt is repeated on its day, and only looked up after that" {
  var plan = anns_plan(10_000, 4)
  plan.notify(1)
  expect plan.begin_submission(1, weekdays(), morning(3)) is none
  for _ in 0..2 {
    expect plan.begin_submission(1, weekdays(), morning(4)) is some(:submit(_))
  }

  expect plan.revise(1, 20, today: 4) fails error.Error { status: 409, .. }
  expect plan.begin_submission(1, weekdays(), march(5).start_of_day()) is none
  expect plan.begin_submission(1, weekdays(), morning(5)) is some(:look_up(1))

  bank_has_it = each(true, false)
  plan.end_submission(1, bank_has_it, weekdays(), morning(5))
  expect if bank_has_it { plan.stands(:submitted, 4) } else { plan.stands(:awaiting_notice, 10) }
}

test "a bounce that overtakes the relay's answer still holds the collection" {
  var plan = anns_plan(10_000, 4)
  notice_id = plan.draft(morning(1))
  plan.record_bounce(notice_id, weekdays(), morning(1))
  plan.record_delivery(notice_id, morning(1), weekdays(), morning(1))
  plan.revise(20_000, 4, today: 1)
  expect plan.stands(:held, 4) and plan.begin_submission(1, weekdays(), morning(4)) is none
}

test "a refusal that isn't what holds the collection isn't shown" {
  var plan = anns_plan(10_000, 4)
  notice_id = plan.draft(morning(1))
  has_bounced = each(true, false)
  if has_bounced {
    plan.record_bounce(notice_id, weekdays(), morning(1))
  } else {
    plan.set_email("ann@example.org", weekdays(), morning(1))
  }

  plan.record_refusal(notice_id, "550", morning(1), weekdays(), morning(1))
  expect plan.stands(if has_bounced { :held } else { :awaiting_notice }, 4)
  expect plan.collection(1).mail_error is none and plan.collection(1).mail_failing_since is none
}

test "a bounce from an address that's been replaced leads straight to a new notice" {
  var plan = anns_plan(10_000, 4)
  plan.notify(1)
  plan.set_email("ann@example.org", weekdays(), morning(2))
  expect plan.stands(:noticed, 4)
  plan.record_bounce(1, weekdays(), morning(2))
  expect plan.stands(:awaiting_notice, 5)
}

test "a correction that bounced is due again as soon as the address is set, however far off its date" {
  var plan = anns_plan(10_000, 4)
  plan.notify(1)
  plan.revise(10_000, 31, today: 2)
  plan.record_bounce(plan.draft(morning(2)), weekdays(), morning(2))
  plan.set_email(each("ann@example.com", "ann@example.org"), weekdays(), morning(3))
  expect plan.stands(:awaiting_notice, 31) and plan.collection(1).due_at == morning(3)

  // It stays due if the relay doesn't take it.
  _ = plan.draft(morning(3))
  expect plan.collection(1).due_at == morning(3)
}

test "a first notice that has been tried stays due, though a holiday has since been removed" {
  var plan = anns_plan(10_000, 12)
  plan.reschedule(1, Calendar([march(8)]), morning(1))
  expect plan.collection(1).due_at == march(4).start_of_day()
  _ = plan.draft(morning(4))
  expect plan.collection(1).due_at == morning(4)
}

test "a bounce of a notice that's been replaced changes nothing" {
  var plan = anns_plan(10_000, 4)
  plan.notify(1)
  plan.revise(20_000, 4, today: 1)
  plan.notify(1)
  plan.record_bounce(1, weekdays(), morning(2))
  expect plan.stands(:noticed, 4)
}

test "a bounce stops the repeats of a debit that's in doubt" {
  var plan = anns_plan(10_000, 4)
  plan.notify(1)
  expect plan.begin_submission(1, weekdays(), morning(4)) is some(:submit(_))
  plan.record_bounce(1, weekdays(), morning(4))
  expect plan.begin_submission(1, weekdays(), morning(4)) is none
  plan.end_submission(1, false, weekdays(), morning(5))
  expect plan.stands(:held, 10)
}

test "cancelling the mandate stops the repeats of a debit that's in doubt" {
  var plan = anns_plan(10_000, 4)
  plan.notify(1)
  expect plan.begin_submission(1, weekdays(), morning(4)) is some(:submit(_))
  plan.cancel_mandate()
  expect plan.begin_submission(1, weekdays(), morning(4)) is none

  (bank_has_it, expected) =
    each((true, collection.Status.submitted), (false, collection.Status.cancelled))
  plan.end_submission(1, bank_has_it, weekdays(), morning(5))
  expect plan.stands(expected, 4)
}
