// Prices and weights as a person or a carrier's table writes them.
import unicode
import ./measures { Price, Usd }

// Reads "4.5", "$4.50" or "$1,234.50". A finer value is refused, and never rounded.
pub fn read_dollars(text: Str) -> Usd? {
  trimmed = unicode.trim(text)
  read_number(trimmed.strip_prefix("$") else trimmed)
}

fn read_number(text: Str) -> Usd? {
  written = unicode.trim(text)
  if not written.has(',') { return Usd.read(written) }

  // Only commas between thousands are taken, so "4,50" can't pass for 450.
  digits = written.replace(",", "")
  if digits.starts_with("0") or digits.with_commas() != written { return none }
  Usd.read(digits)
}
