// Why an order has no plan, so that the seller knows what to change.
import ./arranging { arrange }
import ./goods { Item }
import ./packing { Packing }
import ./parcel { Parcel, any_packing_will_do, is_priced_by, is_turned_down, seal }
import ./shop { Shop }

pub type Obstacle =
  | nothing_ordered
  | no_boxes
  | no_rates
  | too_big(Item)
  | beyond_rates(Item)
  | too_heavy_together
  | too_much_together

pub fn obstacle_for(shop: Shop) -> Obstacle {
  claim (result is :nothing_ordered) == (shop.pieces_wanted() == 0)
  claim if result is :no_boxes {
    every carton in shop.cartons { carton.on_hand == 0 }
  }

  claim if result is :no_rates {
    every service in shop.services { service.rates.is_empty() }
  }

  // An item is only blamed if it was ordered, and there's no way at all to box it or to send it.
  claim if result is :too_big(item) | :beyond_rates(item) { shop.ordered().has(item) }
  claim if result is :too_big(item) {
    every packing: Packing { not is_alone_in(item, packing, shop) }
  }

  claim if result is :beyond_rates(item) {
    every parcel: Parcel {
      not (is_alone_in(item, parcel.packing, shop) and is_priced_by(parcel, shop.terms()))
    }
  }

  items = shop.ordered()
  if items.is_empty() { return :nothing_ordered }
  if shop.cartons.all(carton => carton.on_hand == 0) { return :no_boxes }
  if shop.services.all(service => service.rates.is_empty()) { return :no_rates }

  for item in items {
    alone = packings_of([item], shop)
    if alone.is_empty() { return :too_big(item) }
    prove every parcel: Parcel {
      every found in alone {
        if is_alone_in(item, parcel.packing, shop)
            and is_priced_by(parcel, shop.terms())
            and found.carton == parcel.packing.carton {
          not is_turned_down(found, shop.terms())
        }
      }
    } by {
      any_packing_will_do(parcel, found, shop.terms())
    }

    if alone.all(packing => seal(packing, shop.terms()) is none) { return :beyond_rates(item) }
  }

  if packings_of(items, shop).is_empty() { :too_much_together } else { :too_heavy_together }
}

spec fn is_alone_in(item: Item, packing: Packing, shop: Shop) -> Bool {
  is_from_shelf(packing, [item], shop)
}

spec fn is_from_shelf(packing: Packing, items: [Item], shop: Shop) -> Bool {
  carton = packing.carton
  shop.cartons.has(carton)
    and carton.on_hand > 0
    and packing.is_of(items, carton, shop.supplies.padding)
}

fn packings_of(items: [Item], shop: Shop) -> List<Packing> {
  claim every packing in result { is_from_shelf(packing, items, shop) }
  claim every other: Packing {
    if items.size <= 5 and is_from_shelf(other, items, shop) {
      any packing in result { packing.carton == other.carton }
    }
  }

  on_hand = shop.cartons.filter(carton => carton.on_hand > 0)
  on_hand.filter_map(carton => arrange(items, carton, shop.supplies.padding))
}
