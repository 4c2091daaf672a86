// A payer's permission to collect from them, and the terms on which they have to be told.
import smtp
import sql { Row }

pub type PayerName = Text where 1 <= it.char_count() <= 140 and not it.is_blank()
pub type Email = Text where smtp.Address.parse(it) is not none, "must be an email address"

pub type Currency = Text
  where it.size == 3 and it.bytes.all(letter => letter is 'A'..='Z'),
    "must be three capital letters"

pub type Cents = Int where 1 <= it <= 99_999_999_999  // The most that a SEPA debit can be.
pub type NoticeDays = Int where 1 <= it <= 365
pub type Hundredths = Decimal(2)
pub type Percent = Hundredths where 0 <= it <= 100

pub data Mandate is Row {
  payer_name: PayerName,
  email: Email,
  currency: Currency,
  notice_days: NoticeDays,
  tolerance_percent: Percent,
  is_cancelled: Bool = false,
}
