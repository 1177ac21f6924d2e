// All that the seller has entered, and the changes that he can make to it.
import json { Json }
import ./goods { Carton, Item }
import ./measures { Price }
import ./parcel { Supplies, Terms }
import ./plans { Plan, boxes_used, can_be_sent, find_plans, times_packed }
import ./postage { Divisor, Rate, Zone }
import ./profit { Fees }

// The search for a packing gets slow beyond this, and the drawing gets hard to follow.
pub const max_pieces = 40

const max_id = (1 << 32) - 1

pub type Quantity = Int where 0 <= it <= max_pieces

// `quantities` goes by the items' ids, and `shipping` is what the buyer is charged for it.
pub data Order {
  buyer: Text = "",
  quantities: Map<Int, Quantity> = Map(),
  zone: Zone = :mid,
  shipping: Price = 0.0,
}

pub data Shop {
  items: List<Item>,
  cartons: List<Carton>,
  rates: List<Rate>,
  divisor: Divisor,
  supplies: Supplies,
  fees: Fees,
  order: Order,
}

pub Shop is Json

// Reads a saved shop. Returns none for one that this page couldn't have written.
pub fn Shop.read(text: Str) -> Shop? {
  shop = try json.try_decode<Shop>(text)
  ids = [shop.items.map(it => it.id), shop.cartons.map(it => it.id), shop.rates.map(it => it.id)]
  if not ids.all(list => are_sound(list)) or shop.piece_count() > max_pieces { return none }
  if not are_distinct(shop.rates.map(rate => rate.up_to.units)) { return none }
  shop
}

fn are_sound(ids: [Int]) -> Bool { are_distinct(ids) and ids.all(id => 1 <= id <= max_id) }

fn are_distinct(numbers: [Int]) -> Bool { Set.of(numbers).size == numbers.size }

// Only a backup could have the last id, and then this goes round to the first one that's free.
fn id_after(ids: [Int]) -> Int {
  var id = (ids.max() else 0).floor_mod(max_id) + 1
  while ids.has(id) { id = id % max_id + 1 }
  id
}

pub fn Shop.quantity(self, id: Int) -> Quantity { @order.quantities.get(id) else 0 }

pub fn Shop.piece_count(self) -> Int { @items.sum(item => @quantity(item.id)) }

// Each item, as many times as it was ordered.
pub fn Shop.ordered(self) -> List<Item> {
  claim every item: Item {
    result.count_of(item) == @items.count_of(item) * @quantity(item.id)
  }

  var pieces = List<Item>()
  for item in @items { pieces.append(List.filled(@quantity(item.id), item)) }
  pieces
}

pub fn Shop.terms(self) -> Terms {
  Terms { supplies: @supplies, rates: @rates, divisor: @divisor, zone: @order.zone }
}

pub fn Shop.plans(self) -> List<Plan> {
  claim every plan in result {
    every item: Item {
      times_packed(plan, item) == @items.count_of(item) * @quantity(item.id)
    }
  }

  claim every plan in result { can_be_sent(plan, @cartons, @terms()) }

  find_plans(@ordered(), @cartons, @terms())
}

// Returns false, and changes nothing, if the order would have too many pieces.
pub fn Shop.set_quantity(edit self, id: Int, wanted: Int) -> Bool {
  quantity = Quantity.of(wanted) else return false
  if @piece_count() - @quantity(id) + quantity > max_pieces { return false }
  @order.quantities[id] = quantity
  true
}

// Each of these replaces the one with the same id, or else adds it under a new id.
pub fn Shop.save_item(edit self, item: Item) {
  match @items.find_where(it => it.id == item.id) {
    some(at) => @items[at] = item
    none => {
      id = id_after(@items.map(it => it.id))
      @items.push(Item { ..item, id })

      // A backup may have a quantity for an item that it doesn't have.
      @order.quantities.retain((ordered, _) => ordered != id)
    }
  }
}

pub fn Shop.save_carton(edit self, carton: Carton) {
  match @cartons.find_where(it => it.id == carton.id) {
    some(at) => @cartons[at] = carton
    none => @cartons.push(Carton { ..carton, id: id_after(@cartons.map(it => it.id)) })
  }
}

// A paste changes several rows at once. Returns false, and changes none, if two rows would end up
// with the same limit.
pub fn Shop.save_rates(edit self, changed: [Rate]) -> Bool {
  var rates = @rates
  for rate in changed {
    match rates.find_where(it => it.id == rate.id) {
      some(at) => rates[at] = rate
      none => rates.push(Rate { ..rate, id: id_after(rates.map(it => it.id)) })
    }
  }

  if not are_distinct(rates.map(rate => rate.up_to.units)) { return false }
  @rates = rates
  true
}

// It leaves the order too, since a later item may be given its id.
pub fn Shop.remove_item(edit self, id: Int) {
  @items.retain(item => item.id != id)
  @order.quantities.retain((ordered, _) => ordered != id)
}

// Takes the plan's boxes off the shelf, and clears the sheet for the next order.
pub fn Shop.ship(edit self, plan: Plan) {
  spec shelf = old @cartons
  claim @cartons.size == shelf.size and every at, was in shelf {
    @cartons[at] == Carton { ..was, on_hand: @cartons[at].on_hand }
      and @cartons[at].on_hand == max(0, was.on_hand - boxes_used(plan, was.id))
  }

  // The next buyer gets nothing of this order but its zone, and nothing else in the shop changes.
  claim @order.quantities.is_empty() and @order.buyer == "" and @order.shipping == 0.0
  claim @order.zone == old @order.zone
  claim identical(self, Shop { ..old self, cartons: @cartons, order: @order })

  // One of the shop's own plans takes off just one box for each parcel.
  claim if shelf.all_distinct(it => it.id) and can_be_sent(plan, shelf, (old self).terms()) {
    @cartons.sum(it => it.on_hand) == shelf.sum(it => it.on_hand) - plan.parcels().size
  }

  parcels = plan.parcels()
  for edit carton in @cartons {
    used = parcels.count(parcel => parcel.packing.carton.id == carton.id)

    // Another tab may have just used the last one.
    carton.on_hand = max(0, carton.on_hand - used)
  }

  @order = Order { zone: @order.zone }
}
