// The ways to send a parcel: which of them take it, at what price, and which one it goes by.
import fields { Fields }
import json { Json }
import ./goods { Carton, Name }
import ./measures { Ounces, Percent, Price, Usd }
import ./postage {
  Divisor, Rate, Zone, has_no_repeats, is_rate_for, rate_for, size_weight, whole_inches,
}

pub type Days = Int where 1 <= it <= 60, "Enter a whole number from 1 to 60."
pub type LongestSide = Int where 1 <= it <= 200, "Enter a whole number from 1 to 200."
pub type Surcharge = Percent where 0.0 <= it <= 100.0, "Enter from 0 to 100 percent."

pub const usual_divisor = 166

pub data Service {
  key id: Int = 0,
  name: Name,
  rates: List<Rate> = [],
  divisor: Divisor = usual_divisor,
  days: Days? = none,
  longest_side: LongestSide? = none,
  surcharge: Surcharge? = none,
  takes_only_its_own: Bool = false,
}

pub Service is Json
pub Service is Fields

pub spec fn have_no_repeats(services: [Service]) -> Bool {
  every service in services { has_no_repeats(service.rates) }
}

// What an order asks of a service. `send_by` is a service's id, or none for any.
pub data Delivery { zone: Zone, send_by: Int? = none, within: Days? = none }

// What a service charges for a parcel. `postage` is the rate's `price` and the `surcharge` on it.
pub data Quote {
  service_id: Int,
  service_name: Name,
  divisor: Divisor,
  size_weight: Ounces,
  rate: Rate,
  price: Price,
  surcharge: Usd,
  postage: Usd,
}

// Why a service doesn't take a parcel. If there are several reasons, the earliest is given.
pub type Objection =
  | not_chosen
  | has_no_days
  | too_slow(Days)
  | anothers_box
  | not_its_own_box
  | too_long(LongestSide)
  | beyond_rates

// It follows the service's name.
pub fn Objection.text(self) -> Text {
  match self {
    :not_chosen => "isn't the order's Send by"
    :has_no_days => "has no days in transit, so it may not arrive in time"
    :too_slow(days) => "takes {days} days, so it wouldn't arrive in time"
    :anothers_box => "can't take another service's box"
    :not_its_own_box => "takes only its own boxes"
    :too_long(inches) => "takes nothing over its longest side of {inches} in"
    :beyond_rates => "has no rate for a parcel this heavy or bulky"
  }
}

pub type Answer = takes(Quote) | objects(Objection)

pub spec fn Delivery.allows(self, service: Service) -> Bool {
  (@send_by is none or @send_by == service.id)
    and if @within is some(most) { service.days is some(days) and days <= most }
}

pub spec fn may_go_by(carton: Carton, service: Service) -> Bool {
  carton.owner == service.id or (carton.owner is none and not service.takes_only_its_own)
}

// A side that's rounded up exceeds a whole number of inches just when the side itself does.
pub spec fn is_short_enough(carton: Carton, service: Service) -> Bool {
  if service.longest_side is some(inches) {
    room = inches * 100 - 2 * carton.wall.units
    inside = carton.inside
    inside.length.units <= room and inside.width.units <= room and inside.height.units <= room
  }
}

pub spec fn Service.carries(self, carton: Carton) -> Bool {
  may_go_by(carton, self) and is_short_enough(carton, self)
}

// In tenths of an ounce, as `real` is.
spec fn Service.billed(self, carton: Carton, real: Int) -> Int {
  max(real, size_weight(carton.outside(), @divisor).units)
}

pub spec fn Service.takes(self, carton: Carton, real: Int, delivery: Delivery) -> Bool {
  delivery.allows(self)
    and @carries(carton)
    and any rate in @rates { @billed(carton, real) * 10 <= rate.up_to.units * 16 }
}

// The service takes the parcel, and this is its own price for it.
pub spec fn Quote.is_from(
  self,
  service: Service,
  carton: Carton,
  real: Ounces,
  delivery: Delivery,
) -> Bool {
  delivery.allows(service)
    and service.carries(carton)
    and @service_id == service.id
    and @service_name == service.name
    and @divisor == service.divisor
    and @size_weight == size_weight(carton.outside(), service.divisor)
    and is_rate_for(@rate, service.rates, max(real, @size_weight))
    and @price == @rate.to(delivery.zone)
    and is_surcharge_on(@price, @surcharge, service)
    and @postage.units == @price.units + @surcharge.units
}

// It's to the nearest cent, and half a cent goes up.
spec fn is_surcharge_on(price: Price, surcharge: Usd, service: Service) -> Bool {
  match service.surcharge {
    some(percent) => -5000 < surcharge.units * 10_000 - price.units * percent.units <= 5000
    none => surcharge == 0.0
  }
}

pub fn Delivery.objection_to(self, service: Service) -> Objection? {
  claim (result is none) == @allows(service)
  claim result is none | some(:not_chosen | :has_no_days | :too_slow(_))

  if @send_by is some(id) and id != service.id { return :not_chosen }
  most = try @within
  days = service.days else return :has_no_days
  if days > most { :too_slow(days) } else { none }
}

// What stops this service from taking the box, whatever is in it.
pub fn Service.objection_to(self, carton: Carton) -> Objection? {
  claim (result is none) == @carries(carton)
  claim (result is some(:anothers_box | :not_its_own_box)) == not may_go_by(carton, self)
  claim result is none | some(:anothers_box | :not_its_own_box | :too_long(_))

  if carton.owner is some(id) and id != @id { return :anothers_box }
  if carton.owner is none and @takes_only_its_own { return :not_its_own_box }
  inches = try @longest_side
  outside = carton.outside()
  longest = max(outside.length, max(outside.width, outside.height))
  if whole_inches(longest) > inches { :too_long(inches) } else { none }
}

// `real` is what the packed box weighs.
pub fn Service.answer(self, carton: Carton, real: Ounces, delivery: Delivery) -> Answer {
  claim (result is :takes(_)) == @takes(carton, real.units, delivery)
  claim if result is :takes(quote) { quote.is_from(self, carton, real, delivery) }

  // A surcharge never lowers the price, and at most doubles it.
  claim if result is :takes(quote) {
    quote.price.units <= quote.postage.units <= 2 * quote.price.units
  }

  // The reason that's given is the first: the order, the box's owner, its sides, and then the
  // rates.
  claim (result is :objects(:not_chosen | :has_no_days | :too_slow(_))) == not delivery.allows(self)
  claim (result is :objects(:anothers_box | :not_its_own_box))
    == (delivery.allows(self) and not may_go_by(carton, self))
  claim (result is :objects(:too_long(_)))
    == (delivery.allows(self) and may_go_by(carton, self) and not is_short_enough(carton, self))

  if delivery.objection_to(self) is some(objection) { return :objects(objection) }
  if @objection_to(carton) is some(objection) { return :objects(objection) }
  by_size = size_weight(carton.outside(), @divisor)
  rate = rate_for(@rates, max(real, by_size)) else return :objects(:beyond_rates)
  price = rate.to(delivery.zone)
  surcharge = Usd.units((price.units * (@surcharge?.units else 0) + 5000) / 10_000)

  :takes(Quote {
    service_id: @id,
    service_name: @name,
    divisor: @divisor,
    size_weight: by_size,
    rate,
    price,
    surcharge,
    postage: price + surcharge,
  })
}

// The quote is from the service at `chosen`. Every other that takes the parcel is dearer, or else
// slower, or else was added later.
pub spec fn Quote.wins(
  self,
  chosen: Int,
  services: [Service],
  carton: Carton,
  real: Ounces,
  delivery: Delivery,
) -> Bool {
  0 <= chosen < services.size
    and @is_from(services[chosen], carton, real, delivery)
    and every at, other in services {
      every rival: Quote {
        if has_no_repeats(other.rates) and rival.is_from(other, carton, real, delivery) {
          @postage < rival.postage
            or (@postage == rival.postage and wins_a_tie(services[chosen], other, chosen <= at))
        }
      }
    }
}

spec fn wins_a_tie(service: Service, other: Service, is_earlier: Bool) -> Bool {
  if service.days == other.days { return is_earlier }
  service.days is some(days) and if other.days is some(others) { days < others }
}

// The services are in the order that they were added.
pub fn best_quote(services: [Service], carton: Carton, real: Ounces, delivery: Delivery) -> Quote? {
  claim (result is none)
    == every service in services { not service.takes(carton, real.units, delivery) }
  claim if result is some(quote) {
    any chosen in 0..services.size { quote.wins(chosen, services, carton, real, delivery) }
  }

  var best: Quote? = none, chosen = 0
  for at, service in services {
    invariant (best is none)
      == every done in services[..at] { not done.takes(carton, real.units, delivery) }
    invariant if best is some(leader) {
      leader.wins(chosen, services[..at], carton, real, delivery)
    }

    :takes(quote) = service.answer(carton, real, delivery) else continue
    if best is some(rival)
        and (rival.postage.units, services[chosen].slowness())
          <= (quote.postage.units, service.slowness()) {
      continue
    }

    best = quote
    chosen = at
  }

  best
}

fn Service.slowness(self) -> Int {
  if @days is some(days) { days } else { Int.max_value() }
}
