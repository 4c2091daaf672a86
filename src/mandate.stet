// A payer's permission to collect from them, and the terms on which they have to be told.
import smtp
import sql { Row }

pub type PayerName = Text where 1 <= it.char_count() <= 140 and not it.is_blank()

// A mandate that's already stored may have any PayerName.
pub type NewPayerName = PayerName
  where not it.chars.any(char => is_control_or_separator(char)),
    "can't have a line break or a control character"

pub fn is_control_or_separator(char: Char) -> Bool {
  Int(char) is 0..=0x1f | 0x7f..=0x9f | 0x2028 | 0x2029
}

pub type Email = Text where smtp.Address.parse(it) is not none, "must be an email address"

pub type Currency = Text
  where it.size == 3 and it.bytes.all(letter => letter is 'A'..='Z'),
    "must be three capital letters"

// An amount is always in hundredths, and these have no smaller unit, or one of another size.
const not_in_hundredths: List<Text> = [
  "BHD", "BIF", "CLF", "CLP", "DJF", "GNF", "IQD", "ISK", "JOD", "JPY", "KMF", "KRW", "KWD", "LYD",
  "OMR", "PYG", "RWF", "TND", "UGX", "UYI", "UYW", "VND", "VUV", "XAF", "XOF", "XPF",
]

pub fn has_hundredths(currency: Str) -> Bool { not not_in_hundredths.has(currency) }

// A mandate that's already stored may have any Currency.
pub type NewCurrency = Currency
  where has_hundredths(it), "must be divided into hundredths, since every amount is in cents"

pub type Cents = Int where 1 <= it <= 99_999_999_999  // The most that a SEPA debit can be.
pub type NoticeDays = Int where 1 <= it <= 365
pub type Hundredths = Decimal(2)
pub type Percent = Hundredths where 0 <= it <= 100

pub data Mandate is Row {
  payer_name: PayerName,
  email: Email,
  currency: Currency,
  notice_days: NoticeDays,
  tolerance_percent: Percent,
  is_cancelled: Bool = false,
}
