// Prices and weights as a person or a carrier's table writes them.
import unicode
import ./measures { Pounds, Usd }

// Reads "4.5", "$4.50" or "$1,234.50". A finer value is refused, and never rounded.
pub fn read_dollars(text: Str) -> Usd? { Usd.read(try digits_of(without_dollar_sign(text))) }

// Reads "8" or "0.5 lb".
pub fn read_pounds(text: Str) -> Pounds? { Pounds.read(try digits_of(without_lb(text))) }

// Whether it's written as a price or a weight is, however large or fine.
pub fn is_amount(text: Str) -> Bool {
  digits = digits_of(without_lb(without_dollar_sign(text))) else return false
  digits.to_float() is some(number) and number.is_finite()
}

fn without_dollar_sign(text: Str) -> Str {
  trimmed = unicode.trim(text)
  unicode.trim(trimmed.strip_prefix("$") else trimmed)
}

fn without_lb(text: Str) -> Str {
  trimmed = unicode.trim(text)
  unicode.trim(trimmed.strip_suffix("lb") else trimmed)
}

// Only commas between thousands are taken, so that "4,50" can't pass for 450.
fn digits_of(number: Str) -> Text? {
  if not number.has(',') { return number }
  digits = number.replace(",", "")
  if number[0] is not '1'..='9' or digits.with_commas() != number { return none }
  digits
}
