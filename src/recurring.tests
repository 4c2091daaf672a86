// Takes a schedule through generated changes and outages, beside a slow model that's written from
// the owner's words. The model lists every payment at the start, and changes each one as it's told.
import time { Date }
import ./calendar { Calendar }
import ./plan { Plan }
import ./samples { anns_mandate, march }
import ./schedule { Day, Interval, Terms }

type Days = Int where 0 <= it <= 70
type Offset = Int where -10 <= it <= 120  // Days from today.
type Period = Int where 1 <= it <= 10
type Place = Int where 0 <= it <= 7
type Euros = Int where 1 <= it <= 3

type Step =
  | stay_stopped(Days)
  | run_job
  | add_holiday(Days)
  | set_price(Euros, Offset)
  | set_day(Day)
  | end(Offset)
  | revise(Place, Euros)
  | move(Place, Days)
  | cancel(Place)

data Payment {
  scheduled_date: Date,
  payment_date: Date,
  requested_date: Date,
  amount_cents: Int = 100,
  is_made: Bool = false,
  is_revised: Bool = false,
  is_cancelled: Bool = false,
}

data World {
  plan: Plan,
  payments: List<Payment>,
  first_date: Date,
  last_date: Date,
  day: Int?,
  prices: List<(Date, Int)> = [],  // Every change, in the order that they were made.
  now: Moment = march(1).start_of_day() + 9h,
  holidays: List<Date> = [],
}

const id = 1

fn days_after(date: Date, days: Int) -> Date { date.plus_days(days) else panic("it's near 2027") }
fn World.in_days(self, days: Int) -> Date { days_after(time.date(@now), days) }
fn World.calendar(self) -> Calendar { Calendar(@holidays) }
fn World.is_business_day(self, day: Date) -> Bool { day.weekday() <= 5 and not @holidays.has(day) }

fn World.new(every: Interval, ahead: Days, period: Period) -> World {
  wanted = days_after(march(1), ahead)
  first = if every == :month_end { wanted.with_day(31) } else { wanted }
  last_date = days_after(first, 400)
  dates = List
    .filled_by(60, n => match every {
      :week => first.plus_days(7 * n)
      :month => first.plus_months(n)
      :quarter => first.plus_months(3 * n)
      :year => first.plus_months(12 * n)
      :month_end => first.with_day(1).plus_months(n + 1)?.plus_days(-1)
    })
    .filter_map(date => date)

  payments = dates
    .filter(date => date <= last_date)
    .map(date => Payment { scheduled_date: date, payment_date: date, requested_date: date })
  day: Int? = if every is :month | :quarter | :year { first.day } else { none }
  plan = Plan { mandate: anns_mandate(period) }
  var world = World { plan, payments, first_date: first, last_date, day }
  terms = Terms { amount_cents: 100, first_date: first, every, last_date }
  world.plan.add_schedule(id, terms, Calendar([]), world.now)
  world.expect_collections()
  world
}

// A payment gets its collection 30 days before its first notice, which has two days to spare.
fn World.expect_collections(edit self) {
  for at in 0..@payments.size {
    var day = @payments[at].scheduled_date
    while not @is_business_day(day) { day = days_after(day, 1) }
    for _ in 0..@plan.mandate.notice_days + 2 {
      day = days_after(day, -1)
      while not @is_business_day(day) { day = days_after(day, -1) }
    }

    if day <= @in_days(30) { @payments[at].is_made = true }
  }
}

fn World.collection_at(self, place: Int) -> Int? {
  if not (try @payments.get(place)).is_made or @payments[place].is_cancelled { return none }
  @plan.collections.keys().get(place)
}

fn World.next_date(self) -> Date? {
  @payments.first_where(payment => not payment.is_made)?.scheduled_date
}

fn World.set_day(edit self, day: Day) {
  today = @in_days(0)
  @day = day
  for edit payment in @payments {
    if payment.scheduled_date == @first_date { continue }
    on_day = Date.of(payment.scheduled_date.year, payment.scheduled_date.month, day)
      else days_after(days_after(payment.scheduled_date.with_day(1), 31).with_day(1), -1)
    date = if on_day > @last_date { @last_date } else { on_day }
    if not payment.is_made {
      payment = Payment {
        scheduled_date: date,
        payment_date: date,
        requested_date: date,
        amount_cents: @prices.last_where(price => price.0 <= date)?.1 else 100,
      }
    } else if not payment.is_cancelled
        and date >= today
        and payment.requested_date == payment.payment_date {
      payment.payment_date = date
      payment.requested_date = date
    }
  }

  @expect_collections()
}

fn World.step(edit self, step: Step) {
  match step {
    :stay_stopped(days) => @now += 24h * days
    :run_job => {
      if @plan.schedules[id].due_at is some(due_at) and due_at <= @now {
        @plan.make_collections(id, @calendar(), @now)
      }

      @expect_collections()
    }
    :add_holiday(days) => {
      @holidays.push(@in_days(days))
      @plan.reschedule_all(@calendar(), @now)
    }
    :set_price(euros, offset) => {
      from = @in_days(offset)
      if offset < 0 {
        expect @plan.set_price(id, euros * 100, from, @calendar(), @now) fails _
        return
      }

      @plan.set_price(id, euros * 100, from, @calendar(), @now)
      @prices.push((from, euros * 100))
      for edit payment in @payments {
        if payment.payment_date >= from and not payment.is_revised and not payment.is_cancelled {
          payment.amount_cents = euros * 100
        }
      }
    }
    :set_day(day) => {
      if @day is none {
        expect @plan.set_day(id, day, @calendar(), @now) fails _
        return
      }

      @plan.set_day(id, day, @calendar(), @now)
      if @day != day { @set_day(day) }
    }
    :end(offset) => {
      last = @in_days(offset)
      if last > @last_date {
        expect @plan.end_schedule(id, last) fails _
        return
      }

      @plan.end_schedule(id, last)
      @last_date = last
      @payments.retain(payment => payment.is_made or payment.payment_date <= last)
      for edit payment in @payments {
        if payment.payment_date > last { payment.is_cancelled = true }
      }
    }
    :revise(place, euros) => {
      @plan.revise_collection(
        @collection_at(place) else return,
        euros * 100,
        none,
        @calendar(),
        @now,
      )
      edit payment = @payments[place]
      if payment.amount_cents != euros * 100 { payment.is_revised = true }
      payment.amount_cents = euros * 100
    }
    :move(place, days) => {
      @plan.revise_collection(
        @collection_at(place) else return,
        none,
        @in_days(days),
        @calendar(),
        @now,
      )
      @payments[place].requested_date = @in_days(days)
    }
    :cancel(place) => {
      @plan.cancel_collection(@collection_at(place) else return)
      @payments[place].is_cancelled = true
    }
  }
}

fn World.compare(self) {
  expect @plan.collections.map(
    (_, made) => (made.scheduled_date, Int(made.amount_cents), made.status == :cancelled)
  )
    == @payments
      .filter(payment => payment.is_made)
      .map(payment => (some(payment.scheduled_date), payment.amount_cents, payment.is_cancelled))
  expect @plan.collections.map((_, made) => made.requested_date)
    == @payments.filter(payment => payment.is_made).map(payment => payment.requested_date)
  expect @plan.schedules[id].next_date == @next_date()
}

test "whatever happens, each payment gets one collection, on time and at its price" (
  every: Interval,
  ahead: Days,
  period: Period,
  steps: List<Step>,
) {
  var world = World(every, ahead, period)
  world.compare()
  for step in steps + [:stay_stopped(70), :run_job] {
    world.step(step)
    world.compare()
  }
}

// Generated steps seldom change the day more than once around an end. The payments are on the 15th,
// and at first the two ends are the 10th and the 20th of one month.
fn steps_near_an_end(tenth: Days) -> List<Step> {
  [
    :set_day(5),
    :set_day(15),
    :set_day(31),
    :end(tenth),
    :end(tenth + 10),
    :set_price(2, tenth + 2),
    :move(1, 45),
    :cancel(1),
    :stay_stopped(35),
    :run_job,
  ]
}

fn World.try_every_order(self, steps: [Step], count: Int) {
  @compare()
  if count == 0 { return }
  for step in steps {
    var world = copy self
    world.step(step)
    world.try_every_order(steps, count - 1)
  }
}

test "a schedule agrees with its model through any five changes of its day, its end and its price" {
  set_time_limit(2m)

  // May's payment has no collection yet. With ten days' notice, April's has one from the start.
  (period, tenth) = each((3, 70), (10, 40))
  World(:month, 14, period).try_every_order(steps_near_an_end(tenth), 5)
}
