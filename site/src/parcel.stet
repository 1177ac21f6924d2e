// A packed box, once it has been filled, taped, weighed and priced.
import json { Json }
import ./goods { Padding }
import ./measures { Ounces, Price, Usd, Weight, cubic_inches, cubic_inches_per_foot }
import ./packing { Packing }
import ./postage { Divisor, Rate, Zone, covers, is_rate_for, rate_for, size_weight }

pub data Material { cost: Price, weight: Weight }

// `wrap` and `fill` are for a cubic foot, and `tape` is the tape and the label for one parcel.
pub data Supplies { padding: Padding, wrap: Material, fill: Material, tape: Material }
pub Supplies is Json

// All that a parcel's price depends on, apart from what's in it.
pub data Terms { supplies: Supplies, rates: List<Rate>, divisor: Divisor, zone: Zone }

// How much of a material one parcel takes.
pub data Usage { cubic_inches: Int, cost: Usd, weight: Ounces }

// Everything is rounded up, so that no parcel is heavier or costlier than it was said to be.
fn Material.to_fill(self, volume: Int) -> Usage {
  amount = cubic_inches(volume)
  Usage {
    cubic_inches: amount,
    cost: Usd.units((amount * @cost.units).ceil_div(cubic_inches_per_foot)),
    weight: Ounces.units((amount * @weight.units).ceil_div(cubic_inches_per_foot)),
  }
}

pub type Parcel {
  pub readonly packing: Packing,
  pub readonly wrap: Usage,
  pub readonly fill: Usage,
  pub readonly tape: Material,
  pub readonly real_weight: Ounces,
  pub readonly size_weight: Ounces,
  pub readonly rate: Rate,
  pub readonly postage: Price,
}
  // No parcel comes back for more postage, whichever way the carrier weighs it.
  claim covers(@rate, @real_weight) and covers(@rate, @size_weight)

pub spec fn is_priced_by(parcel: Parcel, terms: Terms) -> Bool {
  carton = parcel.packing.carton
  goods = parcel.packing.pieces.sum(piece => piece.item.weight.units)
  filling = parcel.wrap.weight.units + parcel.fill.weight.units
  packaging = carton.weight.units + filling + terms.supplies.tape.weight.units

  parcel.real_weight.units == goods + packaging
    and parcel.size_weight == size_weight(carton.outside(), terms.divisor)
    and is_rate_for(parcel.rate, terms.rates, max(parcel.real_weight, parcel.size_weight))
    and parcel.postage == parcel.rate.to(terms.zone)
}

// Returns none if the parcel is too heavy or too bulky for every row of the rate table.
pub fn seal(packing: Packing, terms: Terms) -> Parcel? {
  claim if result is some(parcel) { parcel.packing == packing and is_priced_by(parcel, terms) }

  (carton, tape) = (packing.carton, terms.supplies.tape)
  bare = packing.pieces.sum(piece => piece.item.volume())
  padded = packing.pieces.sum(piece => piece.space.size().volume())
  wrap = terms.supplies.wrap.to_fill(padded - bare)
  fill = terms.supplies.fill.to_fill(carton.inside.dimensions().volume() - padded)

  goods = Ounces.units(packing.pieces.sum(piece => piece.item.weight.units))
  real_weight = goods + carton.weight + wrap.weight + fill.weight + tape.weight
  by_size = size_weight(carton.outside(), terms.divisor)
  rate = try rate_for(terms.rates, max(real_weight, by_size))

  Parcel {
    packing,
    wrap,
    fill,
    tape,
    real_weight,
    size_weight: by_size,
    rate,
    postage: rate.to(terms.zone),
  }
}

pub fn Parcel.is_charged_by_size(self) -> Bool { @size_weight > @real_weight }

pub fn Parcel.packaging_weight(self) -> Ounces {
  @packing.carton.weight + @wrap.weight + @fill.weight + @tape.weight
}

pub fn Parcel.materials(self) -> Usd { @packing.carton.cost + @wrap.cost + @fill.cost + @tape.cost }

pub fn Parcel.cost(self) -> Usd { @postage + @materials() }
