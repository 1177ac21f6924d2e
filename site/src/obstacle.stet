// Why an order has no plan, so that the seller knows what to change.
import ./arranging { arrange }
import ./goods { Item }
import ./packing { Packing }
import ./parcel { seal }
import ./shop { Shop }

pub type Obstacle =
  | nothing_ordered
  | no_boxes
  | no_rates
  | too_big(Item)
  | beyond_rates(Item)
  | too_heavy_together
  | too_much_together

pub fn obstacle_for(shop: Shop) -> Obstacle {
  items = shop.ordered()
  if items.is_empty() { return :nothing_ordered }
  if shop.cartons.all(carton => carton.on_hand == 0) { return :no_boxes }
  if shop.rates.is_empty() { return :no_rates }

  for item in items {
    alone = packings_of([item], shop)
    if alone.is_empty() { return :too_big(item) }
    if alone.all(packing => seal(packing, shop.terms()) is none) { return :beyond_rates(item) }
  }

  if packings_of(items, shop).is_empty() { :too_much_together } else { :too_heavy_together }
}

fn packings_of(items: [Item], shop: Shop) -> List<Packing> {
  on_hand = shop.cartons.filter(carton => carton.on_hand > 0)
  on_hand.filter_map(carton => arrange(items, carton, shop.supplies.padding))
}
