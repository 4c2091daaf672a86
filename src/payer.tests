// Takes a collection through generated changes and outages, and judges each debit by the payer's
// inbox and by what the business asked for. The judging uses none of the service's records or
// rules.
import time { Date }
import ./calendar { Calendar }
import ./collection { Collection }
import ./mandate { Cents }
import ./plan { Debit, Plan }
import ./samples { anns_mandate, march }
import ./schedule { Day, Schedule, Terms }

type Days = Int where 0 <= it <= 12
type Period = Int where 1 <= it <= 4

// The tolerance of 2.5% on 19.99 is 49 cents, rounded down.
table Amount    | cents: Cents {
  usual         | 1_999
  a_little_less | 1_950
  too_little    | 1_949
  a_little_more | 2_048
  too_much      | 2_049
}

type RelayState = works | down | loses_replies | refuses | answers_next_day
type BankState = works | down | loses_replies

type Step =
  | set_amount(Amount)
  | move(Days)
  | cancel(whole_mandate: Bool)
  | set_price(Amount)
  | set_day(Days)
  | end_schedule(Days)  // Counted from the last day of February.
  | bounce(is_latest: Bool)
  | set_email(is_new: Bool)
  | toggle_holiday(Days)
  | drop_past_holidays  // As an upgrade from a release that didn't keep them can.
  | apply_holidays
  | set_relay(RelayState)
  | set_bank(BankState)
  | work(Days)
  | miss_a_day

// It has the holidays that were listed when it was written.
data Mail { notice_id: Int, amount_cents: Int, date: Date, arrived_on: Date, holidays: List<Date> }

data World {
  plan: Plan,
  period: Period,
  wanted_cents: Int,
  wanted_date: Date,
  scheduled_date: Date?,
  last_date: Date,
  day: Int,
  payment_date: Date,
  has_own_amount: Bool = false,
  now: Moment = march(1).start_of_day() + 9h,
  holidays: List<Date> = [],
  relay: RelayState = :works,
  bank: BankState = :works,
  inbox: List<Mail> = [],
  bounced: Set<Int> = Set(),
  failed_tries: List<Moment> = [],  // Since the last delivery, reported bounce or release.
  is_cancelled: Bool = false,       // The business has asked for that, whatever it was told.
  charged_on: Date? = none,
}

const id = 1
const schedule_id = 7

// The mandate has a schedule whose last payment is in March, which this collection may be for.
fn World.new(period: Period, ahead: Days, is_scheduled: Bool) -> World {
  mandate = anns_mandate(period)
  (wanted_cents, wanted_date) = (Amount.usual.cents, march(1 + ahead))
  last_date = march(4 + ahead)
  var monthly = Schedule(Terms {
    amount_cents: wanted_cents,
    first_date: wanted_date.plus_months(-1) else panic("it's in 2027"),
    every: :month,
    last_date,
  })

  monthly.stop()
  scheduled_date = if is_scheduled { some(wanted_date) } else { none }
  var only = Collection {
    amount_cents: wanted_cents,
    requested_date: wanted_date,
    date: wanted_date,
    schedule_id: scheduled_date.map(_ => schedule_id),
    scheduled_date,
  }

  only.reschedule(none, has_had_notice: false, mandate, Calendar([]), march(1).start_of_day() + 9h)
  World {
    plan: Plan {
      mandate,
      schedules: Map.of_pairs([(schedule_id, monthly)]),
      collections: Map.of_pairs([(id, only)]),
    },
    period,
    wanted_cents,
    wanted_date,
    scheduled_date,
    last_date,
    day: wanted_date.day,
    payment_date: wanted_date,
  }
}

fn World.today(self) -> Date { time.date(@now) }
fn World.in_days(self, days: Days) -> Date { time.date(@now + 24h * days) }
fn World.calendar(self) -> Calendar { Calendar(@holidays) }
fn World.stored(self) -> Collection { @plan.collections[id] }
fn World.is_due(self) -> Bool { @stored().due_at is some(due_at) and due_at <= @now }

// ## The rules

fn is_business_day(day: Date, holidays: [Date]) -> Bool {
  day.weekday() <= 5 and not holidays.has(day)
}

fn World.is_in_time(self, mail: Mail, day: Date, holidays: [Date]) -> Bool {
  passed = mail.arrived_on.through(day)
    .count(earlier => earlier < day and is_business_day(earlier, holidays))
  is_business_day(day, holidays) and passed >= @period
}

// A holiday that has been taken off the list since the mail was written still explains its date.
fn World.is_earliest(self, mail: Mail) -> Bool {
  holidays = mail.holidays + @holidays
  @wanted_date <= mail.date
    and not @wanted_date.through(mail.date)
      .any(day => day < mail.date and @is_in_time(mail, day, holidays))
}

fn World.judge(self, debit: Debit) {
  latest = @inbox.last() else panic("the payer has been told nothing")
  expect not @is_cancelled and not @bounced.has(latest.notice_id)
  expect debit.date == @today() and debit.date == latest.date
  expect @is_in_time(latest, debit.date, @holidays)
  expect @is_earliest(latest)
  expect debit.amount_cents == @wanted_cents
  expect (debit.amount_cents - latest.amount_cents).abs() <= latest.amount_cents * 25 / 1_000

  // The bank only drops a repeat that comes on the same day.
  expect @charged_on is none or @charged_on == debit.date
}

// ## The jobs

fn World.run_mailing(edit self) {
  if @stored().status != :awaiting_notice or not @is_due() { return }
  letter = @plan.draft_notice(id, @plan.notices.size + 1, @calendar(), @now) else return
  expect not @is_cancelled
  notice_id = letter.notice_id
  match @relay {
    :down => return @fail_to_mail()
    :refuses => {
      @failed_tries.push(@now)
      return @plan.record_refusal(notice_id, "failed at {@now}", @now, @calendar(), @now)
    }
    :answers_next_day => @now += 24h
    :works | :loses_replies => {}
  }

  @inbox.push(Mail {
    notice_id,
    amount_cents: letter.notice.amount_cents,
    date: letter.notice.date,
    arrived_on: @today(),
    holidays: @holidays,
  })

  if @relay == :loses_replies { return @fail_to_mail() }
  @failed_tries.clear()
  @plan.record_delivery(notice_id, @now, @calendar(), @now)
}

fn World.fail_to_mail(edit self) {
  @failed_tries.push(@now)
  @plan.record_mail_failure(id, "failed at {@now}", @calendar(), @now)
}

fn World.run_submitting(edit self) {
  if @stored().status is not :noticed | :submitting or not @is_due() { return }
  call = @plan.begin_submission(id, @calendar(), @now) else return
  if call is :submit(debit) {
    @judge(debit)
    if @bank != :down { @charged_on = debit.date }
  }

  if @bank == :works {
    @plan.end_submission(id, @charged_on is not none, @calendar(), @now)
  }
}

// Runs the jobs today, and on each of the next `days`.
fn World.work(edit self, days: Int) {
  for day in 0..=days {
    if day > 0 { @now += 24h }
    @run_submitting()
    @run_mailing()
  }
}

// ## The business

fn World.revise(edit self, amount_cents: Cents?, date: Date?) {
  @plan.revise_collection(id, amount_cents, date, @calendar(), @now) catch _ { return }
  expect @charged_on is none
  if amount_cents is not none and amount_cents != @wanted_cents { @has_own_amount = true }
  @wanted_cents = amount_cents else @wanted_cents
  @wanted_date = date else @wanted_date
}

fn World.cancel(edit self, whole_mandate: Bool) {
  if whole_mandate {
    @plan.cancel_mandate()
  } else {
    @plan.cancel_collection(id) catch _ { expect @charged_on is not none }
  }

  @is_cancelled = true
}

fn World.set_price(edit self, amount_cents: Cents) {
  is_too_late = @stored().status is :submitting | :submitted | :cancelled
  @plan.set_price(schedule_id, amount_cents, @today(), @calendar(), @now) catch _ {
    expect @is_cancelled
    return
  }

  if @scheduled_date is not none
      and @payment_date >= @today()
      and not @has_own_amount
      and not is_too_late {
    expect @charged_on is none
    @wanted_cents = amount_cents
  }
}

fn World.set_day(edit self, day: Day) {
  is_too_late = @stored().status is :submitting | :submitted | :cancelled
  @plan.set_day(schedule_id, day, @calendar(), @now) catch _ {
    expect @is_cancelled
    return
  }

  date = min(march(day), @last_date)
  if @scheduled_date is not none
      and day != @day
      and date >= @today()
      and @wanted_date == @payment_date
      and not is_too_late {
    expect @charged_on is none
    @wanted_date = date
    @payment_date = date
  }

  @day = day
}

fn World.end_schedule(edit self, last_date: Date) {
  @plan.end_schedule(schedule_id, last_date) catch _ {
    expect last_date > @last_date
    return
  }

  @last_date = last_date
  if @scheduled_date is not none and @payment_date > last_date { @is_cancelled = true }
}

fn World.bounce(edit self, is_latest: Bool) {
  mail = (if is_latest { @inbox.last() } else { @inbox.first() }) else return
  if mail.notice_id == @plan.notices.size and @stored().status != :held { @failed_tries.clear() }
  @plan.record_bounce(mail.notice_id, @calendar(), @now)
  @bounced.add(mail.notice_id)
}

fn World.set_email(edit self, is_new: Bool) {
  email = if is_new { "ann{@plan.notices.size}@example.org" } else { @plan.mandate.email }
  if @stored().status == :held { @failed_tries.clear() }
  @plan.set_email(email, @calendar(), @now)
}

fn World.step(edit self, step: Step) {
  match step {
    :set_amount(amount) => @revise(amount.cents, none)
    :move(days) => @revise(none, @in_days(days))
    :cancel(whole_mandate) => @cancel(whole_mandate)
    :set_price(amount) => @set_price(amount.cents)
    :set_day(days) => @set_day(@in_days(days).day)
    :end_schedule(days) => @end_schedule(march(1).plus_days(days - 1) else panic("it's in 2027"))
    :bounce(is_latest) => @bounce(is_latest)
    :set_email(is_new) => @set_email(is_new)
    :toggle_holiday(days) => {
      date = @in_days(days)
      if @holidays.find(date) is some(at) { _ = @holidays.remove(at) } else { @holidays.push(date) }
    }
    :drop_past_holidays => @holidays = @holidays.filter(holiday => holiday >= @today())
    :apply_holidays => @plan.reschedule_all(@calendar(), @now)
    :set_relay(state) => @relay = state
    :set_bank(state) => @bank = state
    :work(days) => @work(days)
    :miss_a_day => @now += 24h
  }

  if @stored().status == :cancelled { expect @charged_on is none }

  shown = if @stored().status is :awaiting_notice | :held { @failed_tries } else { [] }
  expect @stored().mail_failing_since == shown.first()
  expect @stored().mail_error == shown.last().map(at => "failed at {at}")

  // A payer who may have been told something that's no longer true doesn't wait for the correction.
  if @stored().status == :awaiting_notice and not @inbox.is_empty() { expect @is_due() }
}

// Once the relay and the bank work again, the collection ends as the business meant it to.
fn World.finish(edit self) {
  @relay = :works
  @bank = :works
  @work(1)
  @set_email(is_new: false)
  @work(60)
  if @charged_on is none {
    expect @is_cancelled and @stored().status == :cancelled
  } else {
    expect @stored().status == :submitted and @stored().date == @charged_on
  }
}

test "whatever happens first, a payer is charged once, and as they were told" (
  period: Period,
  ahead: Days,
  is_scheduled: Bool,
  steps: List<Step>,
) {
  var world = World(period, ahead, is_scheduled)
  for step in steps { world.step(step) }
  world.finish()
}

// Generated steps seldom come while a debit is in doubt, or in the order that holds a collection.
const next_steps: List<Step> = [
  :set_amount(:a_little_more),
  :set_amount(:too_much),
  :move(0),
  :move(12),
  :cancel(false),
  :cancel(true),
  :set_price(:too_little),
  :set_day(1),
  :set_day(12),
  :end_schedule(0),
  :end_schedule(3),
  :bounce(true),
  :set_email(false),
  :set_email(true),
  :toggle_holiday(0),
  :toggle_holiday(1),
  :apply_holidays,
  :set_relay(:down),
  :set_relay(:loses_replies),
  :set_relay(:refuses),
  :set_relay(:answers_next_day),
  :set_bank(:works),
  :work(0),
  :work(1),
  :miss_a_day,
]

test "after any three steps from a notice or a debit in doubt, a payer is charged once, as told" {
  (bank, days) = each((BankState.works, 0), (BankState.down, 3), (BankState.loses_replies, 3))
  var start = World(3, 3, is_scheduled: true)
  start.bank = bank
  start.work(days)
  expect start.stored().status == if days == 0 { :noticed } else { :submitting }
  for first in next_steps {
    for second in next_steps {
      for third in next_steps {
        var world = copy start
        for step in [first, second, third] { world.step(step) }
        world.finish()
      }
    }
  }
}

test "an announced day stands when a holiday is added to its period and two are taken off" {
  var world = World(1, 0, is_scheduled: false)
  steps: List<Step> = [
    :toggle_holiday(0),
    :toggle_holiday(1),
    :work(2),
    :toggle_holiday(0),
    :drop_past_holidays,
  ]
  for step in steps { world.step(step) }
  world.finish()
  expect world.inbox.size == 1 and world.charged_on == march(4)
}
