// A packed box, once it has been filled, taped, weighed and priced.
import json { Json }
import ./goods { Padding, bare_bulk, padded_bulk, padding_adds_bulk }
import ./measures { Ounces, Price, Usd, Weight, cubic_inches, cubic_inches_per_foot }
import ./packing { Packing, spaces_add_up }
import ./postage { covers }
import ./services { Delivery, Quote, Service, best_quote, have_no_repeats }
import ./volumes { box_has_the_volume }

pub data Material { cost: Price, weight: Weight }

// `wrap` and `fill` are for a cubic foot, and `tape` is the tape and the label for one parcel.
pub data Supplies { padding: Padding, wrap: Material, fill: Material, tape: Material }
pub Supplies is Json

// All that a parcel's price depends on, apart from what's in it.
pub data Terms { supplies: Supplies, services: List<Service>, delivery: Delivery }

// How much of a material one parcel takes.
pub data Usage { cubic_inches: Int, cost: Usd, weight: Ounces }

// Everything is rounded up, so that no parcel is heavier or costlier than it was said to be.
spec fn Usage.is_for(self, volume: Int, material: Material) -> Bool {
  is_rounded_up(@cubic_inches, volume, 100 * 100 * 100)
    and is_rounded_up(@cost.units, @cubic_inches * material.cost.units, 12 * 12 * 12)
    and is_rounded_up(@weight.units, @cubic_inches * material.weight.units, 12 * 12 * 12)
}

spec fn is_rounded_up(whole: Int, parts: Int, parts_in_one: Int) -> Bool {
  (whole - 1) * parts_in_one < parts <= whole * parts_in_one
}

fn Material.to_fill(self, volume: Int) -> Usage {
  claim result.is_for(volume, self)
  claim if volume >= 0 {
    result.cubic_inches >= 0 and result.cost >= 0.0 and result.weight >= 0.0
  }

  amount = cubic_inches(volume)
  Usage {
    cubic_inches: amount,
    cost: Usd.units((amount * @cost.units).ceil_div(cubic_inches_per_foot)),
    weight: Ounces.units((amount * @weight.units).ceil_div(cubic_inches_per_foot)),
  }
}

pub type Parcel {
  pub readonly packing: Packing,
  pub readonly wrap: Usage,
  pub readonly fill: Usage,
  pub readonly tape: Material,
  pub readonly real_weight: Ounces,
  pub readonly quote: Quote,
}
  // No parcel comes back for more postage, whichever way the carrier weighs it.
  claim covers(@quote.rate, @real_weight) and covers(@quote.rate, @quote.size_weight)
  // Packaging never makes a parcel lighter or cheaper.
  claim @wrap.cubic_inches >= 0 and @wrap.weight >= 0.0 and @wrap.cost >= 0.0
  claim @fill.cubic_inches >= 0 and @fill.weight >= 0.0 and @fill.cost >= 0.0
  // There's enough of it to leave no gap for an item to rattle in.
  claim bare_bulk(@packing.contents()) + (@wrap.cubic_inches + @fill.cubic_inches) * 1_000_000
    >= @packing.carton.inside.bulk(0.0)

// Wrap takes up the padding, and fill takes up the rest of the box.
spec fn wrap_volume(packing: Packing) -> Int {
  padded_bulk(packing.contents(), packing.padding) - bare_bulk(packing.contents())
}

spec fn fill_volume(packing: Packing) -> Int {
  packing.carton.inside.bulk(0.0) - padded_bulk(packing.contents(), packing.padding)
}

// What it would weigh once it was sealed, in tenths of an ounce.
pub spec fn sealed_weight(packing: Packing, terms: Terms) -> Int {
  Supplies { wrap, fill, tape, .. } = terms.supplies
  goods = packing.pieces.sum(piece => piece.item.weight.units)
  filling = wrap.weight_of(wrap_volume(packing)) + fill.weight_of(fill_volume(packing))
  goods + packing.carton.weight.units + filling + tape.weight.units
}

spec fn Material.weight_of(self, volume: Int) -> Int {
  (volume.ceil_div(100 * 100 * 100) * @weight.units).ceil_div(12 * 12 * 12)
}

pub spec fn is_turned_down(packing: Packing, terms: Terms) -> Bool {
  every service in terms.services {
    not service.takes(packing.carton, sealed_weight(packing, terms), terms.delivery)
  }
}

// The parcel goes by some service that takes it, at that service's own price.
pub spec fn is_priced_by(parcel: Parcel, terms: Terms) -> Bool {
  carton = parcel.packing.carton
  goods = parcel.packing.pieces.sum(piece => piece.item.weight.units)
  filling = parcel.wrap.weight.units + parcel.fill.weight.units
  packaging = carton.weight.units + filling + terms.supplies.tape.weight.units

  parcel.wrap.is_for(wrap_volume(parcel.packing), terms.supplies.wrap)
    and parcel.fill.is_for(fill_volume(parcel.packing), terms.supplies.fill)
    and parcel.tape == terms.supplies.tape
    and parcel.real_weight.units == goods + packaging
    and any service in terms.services {
      parcel.quote.is_from(service, carton, parcel.real_weight, terms.delivery)
    }
}

pub spec fn goes_by_the_best(parcel: Parcel, terms: Terms) -> Bool {
  (carton, real) = (parcel.packing.carton, parcel.real_weight)
  any chosen in 0..terms.services.size {
    parcel.quote.wins(chosen, terms.services, carton, real, terms.delivery)
  }
}

// Returns none if no service takes the parcel.
pub fn seal(packing: Packing, terms: Terms) -> Parcel? {
  claim (result is none) == is_turned_down(packing, terms)
  claim if result is some(parcel) { parcel.packing == packing and is_priced_by(parcel, terms) }
  claim if result is some(parcel) { goes_by_the_best(parcel, terms) }

  (carton, tape) = (packing.carton, terms.supplies.tape)
  bare = packing.pieces.sum(piece => piece.item.volume())
  padded = packing.pieces.sum(piece => piece.space.size().volume())
  proof spaces_add_up(packing)
  proof box_has_the_volume(packing)
  proof padding_adds_bulk(packing.contents(), packing.padding)
  prove bare == bare_bulk(packing.contents())
  prove padded == packing.pieces.sum(piece => piece.space.bulk())
  wrap = terms.supplies.wrap.to_fill(padded - bare)
  fill = terms.supplies.fill.to_fill(carton.inside.dimensions().volume() - padded)

  goods = Ounces.units(packing.pieces.sum(piece => piece.item.weight.units))
  real_weight = goods + carton.weight + wrap.weight + fill.weight + tape.weight
  prove wrap.weight.units == terms.supplies.wrap.weight_of(wrap_volume(packing))
  prove fill.weight.units == terms.supplies.fill.weight_of(fill_volume(packing))
  prove real_weight.units == sealed_weight(packing, terms)
  quote = try best_quote(terms.services, carton, real_weight, terms.delivery)
  Parcel { packing, wrap, fill, tape, real_weight, quote }
}

pub fn Parcel.is_charged_by_size(self) -> Bool { @quote.size_weight > @real_weight }

pub fn Parcel.packaging_weight(self) -> Ounces {
  @packing.carton.weight + @wrap.weight + @fill.weight + @tape.weight
}

pub fn Parcel.materials(self) -> Usd { @packing.carton.cost + @wrap.cost + @fill.cost + @tape.cost }

pub fn Parcel.cost(self) -> Usd {
  claim result.units == @cents()

  @quote.postage + @materials()
}

pub spec fn Parcel.cents(self) -> Int {
  @quote.postage.units
    + @packing.carton.cost.units
    + @wrap.cost.units
    + @fill.cost.units
    + @tape.cost.units
}

// How the items lie in a box changes neither whether it can be sent, nor the least that it can
// cost. So a search can stop at the first packing that it finds.
pub proof fn any_packing_will_do(known: Parcel, packing: Packing, terms: Terms) {
  require is_priced_by(known, terms)
  require known.packing.is_of(packing.contents(), packing.carton, packing.padding)
  claim not is_turned_down(packing, terms)
  claim every parcel: Parcel {
    if parcel.packing == packing
        and is_priced_by(parcel, terms)
        and goes_by_the_best(parcel, terms)
        and have_no_repeats(terms.services) {
      parcel.cents() <= known.cents()
    }
  }

  // The volumes and the weight are sums over the items, so their order makes no difference.
  prove wrap_volume(packing) == wrap_volume(known.packing)
  prove fill_volume(packing) == fill_volume(known.packing)
  prove packing.contents().sum(item => item.weight.units)
    == known.packing.contents().sum(item => item.weight.units)
  prove packing.pieces.sum(piece => piece.item.weight.units)
    == known.packing.pieces.sum(piece => piece.item.weight.units)
  prove known.wrap.weight.units == terms.supplies.wrap.weight_of(wrap_volume(packing))
  prove known.fill.weight.units == terms.supplies.fill.weight_of(fill_volume(packing))
  prove every parcel: Parcel {
    if parcel.packing == packing and is_priced_by(parcel, terms) {
      parcel.wrap == known.wrap and parcel.fill == known.fill
    }
  }
}
