// Lengths, weights and money. They're all exact decimals, so nothing is lost to rounding unless a
// rule says to round.
import fields { Fields }
import json { Json }

pub type Inches = Decimal(2)
pub type Ounces = Decimal(1)
pub type Pounds = Decimal(2)
pub type Usd = Decimal(2)
pub type Percent = Decimal(2)

// What a seller may enter. The limits are far beyond anything that goes by parcel post, and keep
// the arithmetic from overflowing.
pub type Side = Inches where 0.01 <= it <= 120.0, "Enter from 0.01 to 120 inches."
pub type Weight = Ounces where 0.0 <= it <= 3200.0, "Enter from 0 to 3,200 ounces."
pub type Price = Usd where 0.0 <= it <= 100_000.0, "Enter from $0 to $100,000."

pub const cubic_inches_per_foot = 1728

pub data Dimensions { length: Inches, width: Inches, height: Inches }

// The dimensions of something that the seller has measured.
pub data Measured { length: Side, width: Side, height: Side }
pub Measured is Json
pub Measured is Fields

pub fn Measured.dimensions(self) -> Dimensions {
  Dimensions { length: @length, width: @width, height: @height }
}

// Adds `margin` on all six sides.
pub fn Dimensions.grown_by(self, margin: Inches) -> Dimensions {
  Dimensions {
    length: @length + margin * 2,
    width: @width + margin * 2,
    height: @height + margin * 2,
  }
}

// The exact volume, in millionths of a cubic inch.
pub fn Dimensions.volume(self) -> Int { @length.units * @width.units * @height.units }

// For claims: the exact volume of something that has `margin` on all six sides.
pub spec fn Measured.bulk(self, margin: Inches) -> Int {
  both = 2 * margin.units
  (@length.units + both) * (@width.units + both) * (@height.units + both)
}

// Rounds an exact volume up to whole cubic inches.
pub fn cubic_inches(volume: Int) -> Int { volume.ceil_div(1_000_000) }

pub fn Dimensions.text(self) -> Text { "{plain(@length)} × {plain(@width)} × {plain(@height)} in" }

// Writes a number as a person would, so 1.50 is "1.5".
pub fn plain<D: Decimal>(number: D) -> Text { number.text().without_trailing_zeros() }

// Writes a weight as a postal scale shows it.
pub fn pounds_and_ounces(weight: Ounces) -> Text {
  pounds = weight.units / 160
  ounces = Ounces.units(weight.units % 160)
  if pounds == 0 { return "{plain(ounces)} oz" }
  if ounces == 0.0 { return "{pounds} lb" }
  "{pounds} lb {plain(ounces)} oz"
}

pub fn dollars(amount: Usd) -> Text {
  sign = if amount < 0.0 { "−" } else { "" }
  "{sign}${amount.abs().text().with_commas()}"
}

expect pounds_and_ounces(0.0) == "0 oz"
expect pounds_and_ounces(15.9) == "15.9 oz"
expect pounds_and_ounces(32.0) == "2 lb"
expect pounds_and_ounces(170.0) == "10 lb 10 oz"
expect dollars(1234.5) == "$1,234.50"
expect dollars(-0.05) == "−$0.05"
expect Dimensions { length: 10.0, width: 8.5, height: 0.25 }.text() == "10 × 8.5 × 0.25 in"
