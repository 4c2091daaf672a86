// What a payer has been told about a collection.
import json { Json }
import sql { Row }
import time { Date }
import ./mandate { Cents, Email, Percent }

// A notice is saved before it's mailed, so one that's unconfirmed may or may not have gone out.
pub type Delivery = unconfirmed | delivered | bounced
pub Delivery is Json, Row

pub data Notice is Row {
  collection_id: Int,
  email: Email,
  amount_cents: Cents,
  date: Date,
  requested_date: Date,  // What the business had asked for, which shows if that has since moved.
  delivery: Delivery = :unconfirmed,
  sent_at: Moment? = none,  // When the relay accepted it.
}

// Returns how many cents a charge may differ from the noticed amount, in either direction.
pub fn tolerance(noticed: Cents, percent: Percent) -> Int {
  // It's the percentage, which is kept in hundredths, rounded down to whole cents.
  claim result * 10_000 <= noticed * percent.units < (result + 1) * 10_000

  noticed * percent.units / 10_000
}

pub fn Notice.covers_amount(self, amount_cents: Cents, percent: Percent) -> Bool {
  claim result == ((amount_cents - @amount_cents).abs() * 10_000 <= @amount_cents * percent.units)

  (amount_cents - @amount_cents).abs() <= tolerance(@amount_cents, percent)
}

expect tolerance(10_000, 2.5) == 250
expect tolerance(1_999, 2.5) == 49
expect tolerance(39, 2.5) == 0
