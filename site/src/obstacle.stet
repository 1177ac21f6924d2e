// Why an order has no plan, so that the seller knows what to change.
import ./arranging { arrange }
import ./goods { Carton, Item }
import ./packing { Packing }
import ./parcel { Parcel, any_packing_will_do, is_priced_by, is_turned_down, seal }
import ./services { Service }
import ./shop { Shop }

pub type Obstacle =
  | nothing_ordered
  | no_boxes
  | no_service
  | no_rates
  | too_big(Item)
  | beyond_rates(Item)
  | too_heavy_together
  | too_much_together
  | limited(Item, Limits)
  | limited_together(Limits)

// A longest side or a box's owner keeps some of these boxes from a service that the order allows.
pub data Limits { boxes: List<Carton>, may_a_rate_help: Bool }

pub fn obstacle_for(shop: Shop) -> Obstacle {
  claim (result is :nothing_ordered) == (shop.pieces_wanted() == 0)
  claim if result is :no_boxes {
    every carton in shop.cartons { carton.on_hand == 0 }
  }

  claim if result is :no_service {
    every service in shop.services { not shop.terms().delivery.allows(service) }
  }

  claim if result is :no_rates {
    every service in shop.services {
      if shop.terms().delivery.allows(service) { service.rates.is_empty() }
    }
  }

  // An item is only blamed if it was ordered, and there's no way at all to box it or to send it.
  claim if result is :too_big(item) | :beyond_rates(item) | :limited(item, _) {
    shop.ordered().has(item)
  }

  claim if result is :too_big(item) {
    every packing: Packing { not is_alone_in(item, packing, shop) }
  }

  claim if result is :beyond_rates(item) | :limited(item, _) {
    every parcel: Parcel {
      not (is_alone_in(item, parcel.packing, shop) and is_priced_by(parcel, shop.terms()))
    }
  }

  // The rates only get the blame if no longest side or owner stands in the way of any box that
  // fits.
  claim if result is :beyond_rates(item) { meets_no_limit(item, shop) }
  claim if result is :too_heavy_together | :too_much_together {
    every item in shop.ordered() { meets_no_limit(item, shop) }
  }

  // Otherwise a heavier rate is only suggested for an item if some service could then take it.
  claim if result is :limited(item, limits) and limits.may_a_rate_help {
    any packing: Packing {
      is_alone_in(item, packing, shop) and any service in shop.services {
        shop.terms().delivery.allows(service) and service.carries(packing.carton)
      }
    }
  }

  items = shop.ordered()
  if items.is_empty() { return :nothing_ordered }
  if shop.cartons.all(carton => carton.on_hand == 0) { return :no_boxes }
  services = allowed_services(shop)
  if services.is_empty() { return :no_service }
  if services.all(service => service.rates.is_empty()) { return :no_rates }

  for item in items {
    alone = packings_of([item], shop)
    if alone.is_empty() { return :too_big(item) }
    prove every parcel: Parcel {
      every found in alone {
        if is_alone_in(item, parcel.packing, shop)
            and is_priced_by(parcel, shop.terms())
            and found.carton == parcel.packing.carton {
          not is_turned_down(found, shop.terms())
        }
      }
    } by {
      any_packing_will_do(parcel, found, shop.terms())
    }

    if alone.any(packing => seal(packing, shop.terms()) is not none) { continue }
    boxes = alone.map(packing => packing.carton)
    if not has_limits(boxes, shop) { return :beyond_rates(item) }
    return :limited(item, Limits {
      boxes,
      may_a_rate_help: boxes.any(it => is_carried(it, services)),
    })
  }

  together = packings_of(items, shop)
  usable = boxes_for_any(items, shop)
  if not has_limits(usable, shop) {
    return if together.is_empty() { :too_much_together } else { :too_heavy_together }
  }

  // It would take another whole search to tell what stopped each pair of boxes. So while there's a
  // box that no service carries, a rate is only suggested if it's sure to help.
  may_a_rate_help = together.any(packing => is_carried(packing.carton, services))
    or usable.all(carton => is_carried(carton, services))
  :limited_together(Limits { boxes: usable, may_a_rate_help })
}

// The boxes on hand that at least one of the items goes in.
fn boxes_for_any(items: [Item], shop: Shop) -> List<Carton> {
  claim every item in items {
    every packing: Packing {
      if is_alone_in(item, packing, shop) { result.has(packing.carton) }
    }
  }

  var boxes = List<Carton>()
  for item in items {
    boxes.append(packings_of([item], shop).map(packing => packing.carton))
  }

  shop.cartons.filter(carton => boxes.has(carton))
}

pub fn allowed_services(shop: Shop) -> List<Service> {
  delivery = shop.terms().delivery
  shop.services.filter(service => delivery.objection_to(service) is none)
}

pub fn has_limits(boxes: [Carton], shop: Shop) -> Bool {
  claim result == any carton in boxes { not is_carried_by_all(carton, shop) }

  allowed_services(shop).any(service => boxes.any(it => service.objection_to(it) is not none))
}

fn is_carried(carton: Carton, services: [Service]) -> Bool {
  services.any(service => service.objection_to(carton) is none)
}

spec fn is_carried_by_all(carton: Carton, shop: Shop) -> Bool {
  every service in shop.services {
    if shop.terms().delivery.allows(service) { service.carries(carton) }
  }
}

spec fn meets_no_limit(item: Item, shop: Shop) -> Bool {
  every packing: Packing {
    if is_alone_in(item, packing, shop) { is_carried_by_all(packing.carton, shop) }
  }
}

spec fn is_alone_in(item: Item, packing: Packing, shop: Shop) -> Bool {
  is_from_shelf(packing, [item], shop)
}

spec fn is_from_shelf(packing: Packing, items: [Item], shop: Shop) -> Bool {
  carton = packing.carton
  shop.cartons.has(carton)
    and carton.on_hand > 0
    and packing.is_of(items, carton, shop.supplies.padding)
}

fn packings_of(items: [Item], shop: Shop) -> List<Packing> {
  claim every packing in result { is_from_shelf(packing, items, shop) }
  claim every other: Packing {
    if items.size <= 5 and is_from_shelf(other, items, shop) {
      any packing in result { packing.carton == other.carton }
    }
  }

  on_hand = shop.cartons.filter(carton => carton.on_hand > 0)
  on_hand.filter_map(carton => arrange(items, carton, shop.supplies.padding))
}
