// Why an order has no plan, so that the seller knows what to change.
import ./arranging { arrange }
import ./goods { Carton, Item }
import ./packing { Packing }
import ./parcel { Parcel, any_packing_will_do, is_priced_by, is_turned_down, seal }
import ./services { Service }
import ./shop { Shop }

// The shop lacks something, or one item can't go even by itself, or the pieces can't go together.
pub type Obstacle = lack(Lack) | item(Item, Cause) | order(Cause)

pub type Lack = nothing_ordered | no_boxes | no_service | no_rates

// What's too big was fitted in no single box.
pub type Cause = too_big | beyond_rates | restricted(Restrictions)

// A longest side or a box's owner keeps some of these boxes from a service that the order allows.
pub data Restrictions { boxes: List<Carton>, may_a_rate_help: Bool }

pub fn obstacle_for(shop: Shop) -> Obstacle {
  claim (result is :lack(:nothing_ordered)) == (shop.pieces_wanted() == 0)
  claim if result is :lack(:no_boxes) {
    every carton in shop.cartons { carton.on_hand == 0 }
  }

  claim if result is :lack(:no_service) {
    every service in shop.services { not shop.terms().delivery.allows(service) }
  }

  claim if result is :lack(:no_rates) {
    every service in shop.services {
      if shop.terms().delivery.allows(service) { service.rates.is_empty() }
    }
  }

  // An item is only blamed if it was ordered, and there's no way at all to box it or to send it.
  claim if result is :item(item, _) { shop.ordered().has(item) }
  claim if result is :item(item, :too_big) {
    every packing: Packing { not is_alone_in(item, packing, shop) }
  }

  claim if result is :item(item, :beyond_rates | :restricted(_)) { cannot_go_alone(item, shop) }

  // The rates only get the blame if no longest side or owner stands in the way of any box that
  // fits.
  claim if result is :item(item, :beyond_rates) { meets_no_restriction(item, shop) }
  claim if result is :order(:beyond_rates | :too_big) {
    every item in shop.ordered() { meets_no_restriction(item, shop) }
  }

  // Otherwise a heavier rate is only suggested for an item if some service could then take it.
  claim if result is :item(item, :restricted(restrictions)) and restrictions.may_a_rate_help {
    any packing: Packing {
      is_alone_in(item, packing, shop) and any service in shop.services {
        shop.terms().delivery.allows(service) and service.carries(packing.carton)
      }
    }
  }

  if lack_in(shop) is some(lack) { return :lack(lack) }
  items = shop.ordered()
  for item in items {
    if cause_for_item(item, shop) is some(cause) { return :item(item, cause) }
  }

  :order(cause_for_order(items, shop))
}

fn lack_in(shop: Shop) -> Lack? {
  if shop.piece_count() == 0 { return :nothing_ordered }
  if shop.cartons.all(carton => carton.on_hand == 0) { return :no_boxes }
  services = allowed_services(shop)
  if services.is_empty() { return :no_service }
  if services.all(service => service.rates.is_empty()) { :no_rates } else { none }
}

// Returns none if the item could be sent by itself.
fn cause_for_item(item: Item, shop: Shop) -> Cause? {
  claim if result is some(:beyond_rates | :restricted(_)) { cannot_go_alone(item, shop) }

  alone = packings_of([item], shop)
  if alone.is_empty() { return :too_big }
  prove every parcel: Parcel {
    every found in alone {
      if is_alone_in(item, parcel.packing, shop)
          and is_priced_by(parcel, shop.terms())
          and found.carton == parcel.packing.carton {
        not is_turned_down(found, shop.terms())
      }
    }
  } by {
    any_packing_will_do(parcel, found, shop.terms())
  }

  if alone.any(packing => seal(packing, shop.terms()) is not none) { return none }
  boxes = alone.map(packing => packing.carton)
  if not has_restrictions(boxes, shop) { return :beyond_rates }
  services = allowed_services(shop)
  :restricted(Restrictions { boxes, may_a_rate_help: boxes.any(it => is_carried(it, services)) })
}

// Each of the items could be sent by itself.
fn cause_for_order(items: [Item], shop: Shop) -> Cause {
  together = packings_of(items, shop)
  boxes = boxes_for_any(items, shop)
  if not has_restrictions(boxes, shop) {
    return if together.is_empty() { :too_big } else { :beyond_rates }
  }

  // It would take another whole search to tell what stopped each pair of boxes. So while there's a
  // box that no service carries, a rate is only suggested if it's sure to help.
  services = allowed_services(shop)
  may_a_rate_help = together.any(packing => is_carried(packing.carton, services))
    or boxes.all(carton => is_carried(carton, services))
  :restricted(Restrictions { boxes, may_a_rate_help })
}

// The boxes on hand that at least one of the items goes in.
fn boxes_for_any(items: [Item], shop: Shop) -> List<Carton> {
  claim every item in items {
    every packing: Packing {
      if is_alone_in(item, packing, shop) { result.has(packing.carton) }
    }
  }

  var boxes = List<Carton>()
  for item in items {
    boxes.append(packings_of([item], shop).map(packing => packing.carton))
  }

  shop.cartons.filter(carton => boxes.has(carton))
}

pub fn allowed_services(shop: Shop) -> List<Service> {
  delivery = shop.terms().delivery
  shop.services.filter(service => delivery.objection_to(service) is none)
}

pub fn has_restrictions(boxes: [Carton], shop: Shop) -> Bool {
  claim result == any carton in boxes { not is_carried_by_all(carton, shop) }

  allowed_services(shop).any(service => boxes.any(it => service.objection_to(it) is not none))
}

fn is_carried(carton: Carton, services: [Service]) -> Bool {
  services.any(service => service.objection_to(carton) is none)
}

spec fn is_carried_by_all(carton: Carton, shop: Shop) -> Bool {
  every service in shop.services {
    if shop.terms().delivery.allows(service) { service.carries(carton) }
  }
}

spec fn meets_no_restriction(item: Item, shop: Shop) -> Bool {
  every packing: Packing {
    if is_alone_in(item, packing, shop) { is_carried_by_all(packing.carton, shop) }
  }
}

spec fn cannot_go_alone(item: Item, shop: Shop) -> Bool {
  every parcel: Parcel {
    not (is_alone_in(item, parcel.packing, shop) and is_priced_by(parcel, shop.terms()))
  }
}

spec fn is_alone_in(item: Item, packing: Packing, shop: Shop) -> Bool {
  is_from_shelf(packing, [item], shop)
}

spec fn is_from_shelf(packing: Packing, items: [Item], shop: Shop) -> Bool {
  carton = packing.carton
  shop.cartons.has(carton)
    and carton.on_hand > 0
    and packing.is_of(items, carton, shop.supplies.padding)
}

fn packings_of(items: [Item], shop: Shop) -> List<Packing> {
  claim every packing in result { is_from_shelf(packing, items, shop) }
  claim every other: Packing {
    if items.size <= 5 and is_from_shelf(other, items, shop) {
      any packing in result { packing.carton == other.carton }
    }
  }

  on_hand = shop.cartons.filter(carton => carton.on_hand > 0)
  on_hand.filter_map(carton => arrange(items, carton, shop.supplies.padding))
}
