// Drafting each notice, and recording what became of it. `Collection.track_mail_failures` decides
// which failures to mail are shown, and for how long.
part of plan

// All that's needed to mail a notice.
pub data Letter { notice_id: Int, notice: Notice, mandate: Mandate }

// Returns the notice to mail now, if the collection needs one, and makes that its latest. If the
// last try's notice says the same, it's mailed again. Otherwise a new one is saved under `new_id`.
pub fn Plan.draft_notice(
  edit self,
  id: Int,
  new_id: Int,
  calendar: Calendar,
  now: Moment,
) -> Letter? {
  // It has the exact amount, and the earliest business day that a notice sent today allows.
  claim if succeeds and result is some(letter) {
    (old self).collections.get(id) is some(was)
      and letter.notice.amount_cents == was.amount_cents
      and calendar.is_first_allowed(
        letter.notice.date,
        was.requested_date,
        time.date(now),
        @mandate.notice_days,
      )
  }

  // What's mailed is what's on record.
  claim if succeeds and result is some(letter) {
    @notices.get(letter.notice_id) == some(letter.notice)
      and @collections.get(id) is some(drafted)
      and drafted.notice_id == letter.notice_id
  }

  // It's this collection's notice, and goes to the mandate's payer with the mandate's terms.
  claim if succeeds and result is some(letter) {
    letter.notice.collection_id == id
      and letter.notice.email == @mandate.email
      and letter.mandate == @mandate
  }

  // A collection that's left waiting for a notice gets one, and stays due in case this try fails.
  claim if (old self).collections.has(id) and not (old self).notices.has(new_id) { succeeds }
  claim if succeeds and result is not none { @collections.get(id)?.due_at == now }
  claim if succeeds {
    (result is not none) == (@collections.get(id)?.status == :awaiting_notice)
  }

  // A new draft doesn't end a run of failures to mail, and no other collection changes.
  claim if (old self).is_unconfirmed(id) { @failing_since(id) == (old self).failing_since(id) }
  claim every other: Int {
    if other != id { @collections.get(other) == (old self).collections.get(other) }
  }

  @reschedule(id, calendar, now)
  var found = @collection(id)
  if found.status != :awaiting_notice { return none }

  draft = Notice {
    collection_id: id,
    email: @mandate.email,
    amount_cents: found.amount_cents,
    date: found.date,
    requested_date: found.requested_date,
  }

  if found.notice_id is some(notice_id) and @notices.get(notice_id) == some(draft) {
    return Letter { notice_id, notice: draft, mandate: @mandate }
  }

  maps.insert(edit @notices, new_id, draft)
  found.notice_id = new_id
  found.due_at = now  // A change to the holidays may have just put its time off.
  @collections[id] = found
  Letter { notice_id: new_id, notice: draft, mandate: @mandate }
}

spec fn Plan.has_notice(self, notice_id: Int) -> Bool {
  @notices.get(notice_id) is some(sent) and @collections.has(sent.collection_id)
}

// Records that the relay accepted a notice. If the collection changed meanwhile, or the mail took
// so long that its date is now too soon, another notice falls due.
pub fn Plan.record_delivery(
  edit self,
  notice_id: Int,
  sent_at: Moment,
  calendar: Calendar,
  now: Moment,
) {
  claim succeeds == (old self).has_notice(notice_id)
  claim if succeeds and (old self).notices.get(notice_id)?.delivery == :unconfirmed {
    @notices.get(notice_id) is some(sent)
      and sent.delivery == :delivered
      and sent.sent_at == sent_at
  }

  claim every other: Int {
    if other != notice_id { @notices.get(other) == (old self).notices.get(other) }
  }

  claim every id: Int {
    if (old self).collections.get(id) is some(was) and not was.status.is_open {
      @collections.get(id) == some(was)
    }
  }

  edit sent = @notices.get(notice_id) else fail error.not_found()
  if sent.delivery == :unconfirmed {
    sent.delivery = :delivered
    sent.sent_at = sent_at
  }

  id = sent.collection_id
  @reschedule(id, calendar, now)
}

// Records that a try to mail a collection's notice has just failed, and that another will follow.
pub fn Plan.record_mail_failure(
  edit self,
  id: Int,
  reason: MailError,
  calendar: Calendar,
  now: Moment,
) {
  // It's neither a delivery nor a bounce.
  claim @notices == (old self).notices

  // A collection that still waits for that notice shows it, and the time of the first in its run.
  claim if (old self).is_unconfirmed(id) and (old self).collections.get(id) is some(was) {
    @collections.get(id) is some(failing)
      and failing.status == :awaiting_notice
      and failing.mail_error == reason
      and failing.mail_failing_since == (was.mail_failing_since else now)
  }

  claim if succeeds and (old self).has_no_stale_failure(id) { @has_no_stale_failure(id) }
  claim every other: Int {
    if other != id { @collections.get(other) == (old self).collections.get(other) }
  }

  if @collection(id).status != :awaiting_notice { return }
  @reschedule(id, calendar, now, failure: :put_off(reason, now))
}

// A bounce is final, even if it comes before the relay's acceptance has been recorded.
fn Plan.mark_bounced(
  edit self,
  notice_id: Int,
  calendar: Calendar,
  now: Moment,
  failure: MailFailure? = none,
) {
  edit sent = @notices.get(notice_id) else fail error.not_found()
  sent.delivery = :bounced
  id = sent.collection_id
  @reschedule(id, calendar, now, failure)
}

// Records a bounce that the business has reported.
pub fn Plan.record_bounce(edit self, notice_id: Int, calendar: Calendar, now: Moment) {
  claim succeeds == (old self).has_notice(notice_id)
  claim if succeeds { @notices.get(notice_id)?.delivery == :bounced }
  claim every id, left in @collections {
    if left.status == :held and (old self).collections.get(id)?.status != :held {
      left.shows_no_failure()
    }
  }

  @mark_bounced(notice_id, calendar, now)
}

// The relay's final refusal is a bounce, except that a collection that it holds shows why.
pub fn Plan.record_refusal(
  edit self,
  notice_id: Int,
  reason: MailError,
  refused_at: Moment,
  calendar: Calendar,
  now: Moment,
) {
  claim succeeds == (old self).has_notice(notice_id)
  claim if succeeds { @notices.get(notice_id)?.delivery == :bounced }
  claim every id, left in @collections {
    if left.status == :held
        and (old self).collections.get(id) is some(was)
        and was.status != :held {
      left.mail_error == reason
        and left.mail_failing_since == (was.mail_failing_since else refused_at)
    }
  }

  claim every id, left in @collections {
    (old self).collections.get(id) is some(was) and left.notice_id == was.notice_id
  }

  @mark_bounced(notice_id, calendar, now, failure: :refused(reason, refused_at))
}
