// All that the seller has entered: the forms that it's saved in, and what makes one well formed.
import json { Json }
import unicode
import ./goods { Carton, Item }
import ./measures { Price }
import ./parcel { Supplies, Terms }
import ./pasted_table { PastedTable }
import ./plans {
  Plan, boxes_add_up, boxes_used, can_be_sent, find_plans, has_no_empty_box, is_in_reach,
  is_matched, is_ranked, pieces_add_up, times_packed, uses_the_best_services,
}
import ./postage { Divisor, Rate, Zone, has_no_repeats }
import ./profit { Fees }
import ./services { Days, Delivery, Service, usual_divisor }

part shop/plans_and_marks, shop/goods_and_order, shop/services_and_rates

// The search for a packing gets slow beyond this, and the drawing gets hard to follow.
pub const max_pieces = 40

const max_id = (1 << 32) - 1

pub type Quantity = Int where 0 <= it <= max_pieces, "An order can have from 0 to 40 pieces."

// `quantities` goes by the items' ids, and `shipping` is what the buyer is charged for it.
// `send_by` is a service's id, or none for any.
pub data Order {
  buyer: Text = "",
  quantities: Map<Int, Quantity> = Map(),
  zone: Zone = :mid,
  shipping: Price = 0.0,
  send_by: Int? = none,
  within: Days? = none,
}

// The services are in the order that they were added.
pub data Shop {
  items: List<Item>,
  cartons: List<Carton>,
  services: List<Service>,
  supplies: Supplies,
  fees: Fees,
  order: Order,
}

pub Shop is Json {
  is_saved = true
  version = 2

  fn upgrade(take was: ShopV1) -> Shop {
    // It loses nothing, and its one service has no rule that a table and a divisor didn't have.
    claim result.items == was.items and result.cartons == was.cartons
    claim result.supplies == was.supplies and result.fees == was.fees and result.order == was.order
    claim result.services.size == 1 and every only in result.services {
      only.name == "Standard"
        and only.rates == was.rates
        and only.divisor == was.divisor
        and only.longest_side is none
        and only.surcharge is none
        and not only.takes_only_its_own
    }

    Shop {
      items: was.items,
      cartons: was.cartons,
      services: [Service { id: 1, name: "Standard", rates: was.rates, divisor: was.divisor }],
      supplies: was.supplies,
      fees: was.fees,
      order: was.order,
    }
  }
}

// A save or a backup from before there were services.
data ShopV1 {
  items: List<Item>,
  cartons: List<Carton>,
  rates: List<Rate>,
  divisor: Divisor,
  supplies: Supplies,
  fees: Fees,
  order: Order,
}

pub ShopV1 is Json

// A shop that isn't well formed can't be read back once it's saved.
pub spec fn Shop.is_well_formed(self) -> Bool {
  are_ids(@items.map(it => it.id))
    and are_ids(@cartons.map(it => it.id))
    and are_services(@services)
    and (every carton in @cartons { is_none_or_in(carton.owner, @services) })
    and is_none_or_in(@order.send_by, @services)
    and @pieces_wanted() <= max_pieces
}

spec fn are_services(services: [Service]) -> Bool {
  not services.is_empty()
    and are_ids(services.map(it => it.id))
    and services.all_distinct(it => unicode.name_key(it.name))
    and every service in services { is_table(service.rates) }
}

spec fn is_table(rates: [Rate]) -> Bool {
  are_ids(rates.map(it => it.id)) and has_no_repeats(rates)
}

spec fn is_none_or_in(id: Int?, services: [Service]) -> Bool {
  id is none or any service in services { id == service.id }
}

spec fn are_ids(ids: [Int]) -> Bool {
  ids.all_distinct(id => id) and every id in ids { 1 <= id <= max_id }
}

pub spec fn Shop.pieces_wanted(self) -> Int { @items.sum(item => @quantity(item.id)) }

// Reads a saved shop. Returns none for one that this page couldn't have written.
pub fn Shop.read(text: Str) -> Shop? {
  claim if result is some(shop) { shop.is_well_formed() }
  claim if json.try_decode<Shop>(text) returns some(shop) and shop.is_well_formed() {
    result == shop
  }

  shop = try json.try_decode<Shop>(text)
  if shop.is_readable() { shop } else { none }
}

pub fn Shop.is_readable(self) -> Bool {
  claim result == @is_well_formed()

  ids = [@items.map(it => it.id), @cartons.map(it => it.id), @services.map(it => it.id)]
  ids.all(list => are_sound(list))
    and @piece_count() <= max_pieces
    and not @services.is_empty()
    and are_distinct(@services.map(it => unicode.name_key(it.name)))
    and @services.all(service => is_sound_table(service.rates))
    and @cartons.all(carton => @has_service_if_any(carton.owner))
    and @has_service_if_any(@order.send_by)
}

fn is_sound_table(rates: [Rate]) -> Bool {
  claim result == is_table(rates)

  are_sound(rates.map(it => it.id)) and are_distinct(rates.map(it => it.up_to.units))
}

fn Shop.has_service_if_any(self, id: Int?) -> Bool {
  id is none or @services.any(service => id == service.id)
}

fn are_sound(ids: [Int]) -> Bool { are_distinct(ids) and ids.all(id => 1 <= id <= max_id) }

fn are_distinct<T: Key + Copy>(keys: [T]) -> Bool {
  claim result == keys.all_distinct(it => it)

  Set.of(keys).size == keys.size
}

// Only a backup could have the last id, and then this goes round to the first one that's free.
fn id_after(ids: [Int]) -> Int {
  claim 1 <= result <= max_id and not ids.has(result)

  var id = (ids.max() else 0).floor_mod(max_id) + 1
  while ids.has(id) { id = id % max_id + 1 }
  id
}

pub fn Shop.quantity(self, id: Int) -> Quantity { @order.quantities.get(id) else 0 }

pub fn Shop.piece_count(self) -> Int { @items.sum(item => @quantity(item.id)) }
