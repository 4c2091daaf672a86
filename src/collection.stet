// One amount that's to be collected under a mandate, and what happens to it next.
import json { Json }
import sql { Row }
import time { Date }
import ./calendar { Calendar }
import ./mandate { Cents, Mandate }
import ./notice { Notice }

// An open collection can still be revised, or cancelled outright. One that's `submitting` can't,
// because the bank may already have it.
pub table Status  | is_open: Bool {
  awaiting_notice | true
  noticed         | true
  held            | true  // Its notice bounced or was refused, so the address has to be set.
  submitting      | false
  submitted       | false
  cancelled       | false
}

pub Status is Json, Row

pub const max_mail_error_chars = 200
pub type MailError = Text where it.char_count() <= max_mail_error_chars

// A collection has four dates, or just the last two if the business entered it. The examples are
// for a payment on April 15 that a change of day puts on the 28th, and the business then moves to
// May 1.
//
//   scheduled_date  April 15  What its payment's date was when it was made. This never changes.
//   payment_date()  April 28  What its schedule last gave it. Ends and prices go by this.
//   requested_date  May 1     What it was last asked for, by the business or by its schedule.
//   date            May 3     When it's expected, after any weekend, holiday or deferral.
pub data Collection is Row {
  amount_cents: Cents,
  requested_date: Date,
  date: Date,
  status: Status = :awaiting_notice,
  notice_id: Int? = none,  // Its latest notice. Only that one counts, since it replaces the others.
  due_at: Moment? = none,  // When a job next has work to do on it.
  cancel_requested: Bool = false,  // It was cancelled while it was `submitting`.

  // During a run of failures to mail its notice, when the first one was and why the latest was.
  mail_failing_since: Moment? = none,
  mail_error: MailError? = none,

  // The payment that it was made for, unless the business entered it.
  schedule_id: Int? = none,
  scheduled_date: Date? = none,
  shifted_date: Date? = none,    // The column that stores `payment_date()` after a change of day.
  has_own_amount: Bool = false,  // The business has changed its amount, so no schedule may.
}

pub fn Collection.payment_date(self) -> Date? { @shifted_date else @scheduled_date }

// A first notice goes out this many business days before it has to, so that a short outage or a
// bounce needn't defer the collection.
const spare_days = 2

// When the first notice is due for a collection that falls on `date`.
pub fn first_notice_at(date: Date, mandate: Mandate, calendar: Calendar) -> Moment {
  calendar.days_before(date, mandate.notice_days + spare_days).start_of_day()
}

// How long after its day a debit that was sent just before midnight may still be on its way.
const settling_time = 10m

// From when the bank's word on whether it has this collection's debit is final.
pub fn Collection.settled_at(self) -> Moment { @date.start_of_day() + 24h + settling_time }

// Whether no new attempt to charge it can ever begin.
pub spec fn Collection.is_stopped(self) -> Bool {
  @status is :cancelled | :submitted or (@status == :submitting and @cancel_requested)
}

pub spec fn Collection.shows_no_failure(self) -> Bool {
  @mail_failing_since is none and @mail_error is none
}

// Whether `notice` was delivered in time, and still describes this collection.
fn Collection.is_covered_by(self, notice: Notice, mandate: Mandate, calendar: Calendar) -> Bool {
  // Unless the holidays have changed since the notice was drafted, no earlier day would do.
  claim every drafted_on: Date {
    if result
        and notice.sent_at is some(sent_at)
        and drafted_on <= time.date(sent_at)
        and calendar.is_first_allowed(
          notice.date, notice.requested_date, drafted_on, mandate.notice_days,
        ) {
      calendar.is_first_allowed(
        notice.date,
        @requested_date,
        time.date(sent_at),
        mandate.notice_days,
      )
    }
  }

  // Sending a notice later never gives the payer more days.
  prove every from: Int, later: Int, until: Int {
    if from <= later {
      calendar.business_days(later, until) <= calendar.business_days(from, until)
    }
  }

  sent_at = notice.sent_at else return false
  has_moved = @requested_date != notice.requested_date
    and calendar.on_or_after(@requested_date) != notice.date
  notice.delivery == :delivered
    and not has_moved
    and notice.covers_amount(@amount_cents, mandate.tolerance_percent)
    and notice.date >= @requested_date
    and calendar.is_in_time(time.date(sent_at), notice.date, mandate.notice_days)
}

// Whether the collection can go to the bank today, given its latest notice.
pub fn Collection.may_submit(
  self,
  latest: Notice?,
  mandate: Mandate,
  calendar: Calendar,
  today: Date,
) -> Bool {
  if mandate.is_cancelled or @cancel_requested { return false }
  latest is some(notice) and notice.date == today and @is_covered_by(notice, mandate, calendar)
}

// Works out an open collection's status, date and next job, after anything about it has changed.
// One that's been released from a hold has had a notice, though it has no `latest`. If the change
// is that a try to mail has just failed, `failure` says how.
pub fn Collection.reschedule(
  edit self,
  latest: Notice?,
  has_had_notice: Bool,
  mandate: Mandate,
  calendar: Calendar,
  now: Moment,
  failure: MailFailure? = none,
) {
  claim if @status == :awaiting_notice {
    calendar.is_first_allowed(@date, @requested_date, time.date(now), mandate.notice_days)
  }

  claim if @status == :noticed {
    latest is some(notice)
      and notice.sent_at is some(sent_at)
      and @date == notice.date
      and @date >= @requested_date
      and calendar.allows(@date.day_number(), time.date(sent_at), mandate.notice_days)
  }

  // A payer who has been told the truth in time isn't told again, and the collection isn't put off.
  claim if latest is some(notice)
      and notice.delivery == :delivered
      and notice.sent_at is some(sent_at)
      and calendar.allows(notice.date.day_number(), time.date(sent_at), mandate.notice_days)
      and notice.requested_date == @requested_date
      and notice.date >= @requested_date
      and notice.date >= time.date(now)
      and notice.covers_amount(@amount_cents, mandate.tolerance_percent) {
    @status == :noticed and @date == notice.date
  }

  // A first notice is due with two business days to spare, and any other at once.
  claim if @status == :awaiting_notice {
    @due_at is some(due_at)
      and if has_had_notice {
        due_at == now
      } else {
        calendar.business_days(time.date(due_at).day_number(), @date.day_number())
          == mandate.notice_days + 2
      }
  }

  // It's left with no job only after a bounce, and goes to the bank as its day begins.
  claim match @status {
    :awaiting_notice => @due_at is not none
    :noticed => @due_at == @date.start_of_day()
    :held => latest is some(notice) and notice.delivery == :bounced
    else => false
  }

  claim @status == :awaiting_notice
    or @shows_no_failure()
    or (@status == :held and (old @status == :held or failure is some(:refused(_, _))))

  was_held = @status == :held
  today = time.date(now)
  if latest is some(notice) and notice.date >= today and @is_covered_by(notice, mandate, calendar) {
    @status = :noticed
    @date = notice.date
    @due_at = notice.date.start_of_day()
  } else {
    @date = calendar.first_allowed(@requested_date, today, mandate.notice_days)
    if latest is some(notice) and notice.delivery == :bounced and notice.email == mandate.email {
      @status = :held
      @due_at = none
    } else {
      // A payer who has had a notice may have been told something that's no longer true.
      @status = :awaiting_notice
      @due_at = if has_had_notice { now } else { first_notice_at(@date, mandate, calendar) }
    }
  }

  @track_mail_failures(was_held, latest, failure)
}

pub fn Collection.cancel(edit self) {
  @status = :cancelled
  @due_at = none
  @end_mail_failures()
}

// Cancels it as far as that's still possible. If the bank may have it, it isn't tried again, and
// stays `submitting` until the bank has answered.
pub fn Collection.withdraw(edit self) {
  match @status {
    :awaiting_notice | :noticed | :held => @cancel()
    :submitting => {
      @cancel_requested = true
      @due_at = @settled_at()
    }
    :submitted | :cancelled => {}
  }
}

// ## A run of failures to mail

// A try to mail a notice that has failed. After `put_off` there's another try, and `refused` is the
// relay's last word on that notice.
pub type MailFailure =
  | put_off(reason: MailError, at: Moment)
  | refused(reason: MailError, at: Moment)

// Decides what becomes of the run, once `reschedule` has given the collection its status.
// - It begins with a try that's put off, or with a refusal that holds the collection.
// - It goes on while the latest notice is still to go out, and through the hold that it leads to.
// - It ends when that notice is delivered or bounces, or the collection is released or cancelled.
fn Collection.track_mail_failures(
  edit self,
  was_held: Bool,
  latest: Notice?,
  failure: MailFailure?,
) {
  match @status {
    :awaiting_notice if latest?.delivery == :unconfirmed => {
      if failure is some(:put_off(reason, at)) { @add_mail_failure(reason, at) }
    }
    :held if was_held => {}
    :held if failure is some(:refused(reason, at)) => @add_mail_failure(reason, at)
    else => @end_mail_failures()
  }
}

fn Collection.add_mail_failure(edit self, reason: MailError, at: Moment) {
  @mail_failing_since = @mail_failing_since else at
  @mail_error = reason
}

fn Collection.end_mail_failures(edit self) {
  @mail_failing_since = none
  @mail_error = none
}
