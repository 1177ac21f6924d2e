// The carrier's rate table, and the weight that it charges for.
import fields { Fields }
import json { Json }
import ./measures { Dimensions, Inches, Ounces, Pounds, Price }

pub table Zone | label: Str {
  near         | "Near"
  mid          | "Midway"
  far          | "Far"
}

pub type Limit = Pounds where 0.01 <= it <= 1000.0, "Enter from 0.01 to 1,000 pounds."
pub type Divisor = Int where 1 <= it <= 100_000, "Enter a whole number from 1 to 100,000."

// One row of the table: the postage to each zone, for a parcel that weighs no more than `up_to`.
pub data Rate { key id: Int = 0, up_to: Limit, near: Price, mid: Price, far: Price }
pub Rate is Json
pub Rate is Fields

pub fn Rate.to(self, zone: Zone) -> Price {
  claim if zone == :near { result == @near }
  claim if zone == :mid { result == @mid }
  claim if zone == :far { result == @far }

  match zone {
    :near => @near
    :mid => @mid
    :far => @far
  }
}

// Both sides are in hundredths of an ounce.
pub spec fn covers(rate: Rate, weight: Ounces) -> Bool {
  weight.units * 10 <= rate.up_to.units * 16
}

// The row with the lowest limit that covers this weight. The rows may be in any order.
pub fn rate_for(rates: [Rate], weight: Ounces) -> Rate? {
  claim (result is none) == every rate in rates { not covers(rate, weight) }
  claim if result is some(found) { is_rate_for(found, rates, weight) }

  var found: Rate? = none
  for rate in rates {
    if rate.up_to.units * 16 < weight.units * 10 { continue }
    if found is some(lighter) and lighter.up_to <= rate.up_to { continue }
    found = rate
  }

  found
}

pub spec fn is_rate_for(found: Rate, rates: [Rate], weight: Ounces) -> Bool {
  rates.has(found) and covers(found, weight) and every rate in rates {
    if covers(rate, weight) { found.up_to <= rate.up_to }
  }
}

// A carrier rounds each side up to a whole inch.
pub fn whole_inches(side: Inches) -> Int {
  claim (result - 1) * 100 < side.units <= result * 100

  side.units.ceil_div(100)
}

// The size-based weight: a pound for every `divisor` cubic inches, up to the next tenth of an
// ounce.
pub fn size_weight(outside: Dimensions, divisor: Divisor) -> Ounces {
  spec cubic =
    whole_inches(outside.length) * whole_inches(outside.width) * whole_inches(outside.height)
  claim (result.units - 1) * divisor < cubic * 160 <= result.units * divisor

  volume = whole_inches(outside.length) * whole_inches(outside.width) * whole_inches(outside.height)
  Ounces.units((volume * 160).ceil_div(divisor))
}

// With two rows for one weight, the table wouldn't say what a parcel costs.
pub spec fn has_no_repeats(rates: [Rate]) -> Bool { rates.all_distinct(rate => rate.up_to.units) }
