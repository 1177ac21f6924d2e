// All that the seller has entered, and the changes that he can make to it.
import json { Json }
import unicode
import ./goods { Carton, Item }
import ./measures { Price }
import ./parcel { Supplies, Terms }
import ./pasted_table { PastedTable }
import ./plans {
  Plan, boxes_add_up, boxes_used, can_be_sent, find_plans, has_no_empty_box, is_in_reach,
  is_matched, is_ranked, is_rival, pieces_add_up, times_packed, uses_the_best_services,
}
import ./postage { Divisor, Rate, Zone, has_no_repeats }
import ./profit { Fees }
import ./services { Days, Delivery, Service, usual_divisor }

// The search for a packing gets slow beyond this, and the drawing gets hard to follow.
pub const max_pieces = 40

const max_id = (1 << 32) - 1

pub type Quantity = Int where 0 <= it <= max_pieces, "An order can have from 0 to 40 pieces."

// `quantities` goes by the items' ids, and `shipping` is what the buyer is charged for it.
// `send_by` is a service's id, or none for any.
pub data Order {
  buyer: Text = "",
  quantities: Map<Int, Quantity> = Map(),
  zone: Zone = :mid,
  shipping: Price = 0.0,
  send_by: Int? = none,
  within: Days? = none,
}

// The services are in the order that they were added.
pub data Shop {
  items: List<Item>,
  cartons: List<Carton>,
  services: List<Service>,
  supplies: Supplies,
  fees: Fees,
  order: Order,
}

pub Shop is Json {
  is_saved = true
  version = 2

  fn upgrade(take was: ShopV1) -> Shop {
    // It loses nothing, and its one service has no rule that a table and a divisor didn't have.
    claim result.items == was.items and result.cartons == was.cartons
    claim result.supplies == was.supplies and result.fees == was.fees and result.order == was.order
    claim result.services.size == 1 and every only in result.services {
      only.name == "Standard"
        and only.rates == was.rates
        and only.divisor == was.divisor
        and only.longest_side is none
        and only.surcharge is none
        and not only.takes_only_its_own
    }

    Shop {
      items: was.items,
      cartons: was.cartons,
      services: [Service { id: 1, name: "Standard", rates: was.rates, divisor: was.divisor }],
      supplies: was.supplies,
      fees: was.fees,
      order: was.order,
    }
  }
}

// A save or a backup from before there were services.
data ShopV1 {
  items: List<Item>,
  cartons: List<Carton>,
  rates: List<Rate>,
  divisor: Divisor,
  supplies: Supplies,
  fees: Fees,
  order: Order,
}

pub ShopV1 is Json

// A shop that isn't well formed can't be read back once it's saved.
pub spec fn Shop.is_well_formed(self) -> Bool {
  are_ids(@items.map(it => it.id))
    and are_ids(@cartons.map(it => it.id))
    and are_services(@services)
    and (every carton in @cartons { is_none_or_in(carton.owner, @services) })
    and is_none_or_in(@order.send_by, @services)
    and @pieces_wanted() <= max_pieces
}

spec fn are_services(services: [Service]) -> Bool {
  not services.is_empty()
    and are_ids(services.map(it => it.id))
    and services.all_distinct(it => unicode.name_key(it.name))
    and every service in services { is_table(service.rates) }
}

spec fn is_table(rates: [Rate]) -> Bool {
  are_ids(rates.map(it => it.id)) and has_no_repeats(rates)
}

spec fn is_none_or_in(id: Int?, services: [Service]) -> Bool {
  id is none or any service in services { id == service.id }
}

spec fn are_ids(ids: [Int]) -> Bool {
  ids.all_distinct(id => id) and every id in ids { 1 <= id <= max_id }
}

pub spec fn Shop.pieces_wanted(self) -> Int { @items.sum(item => @quantity(item.id)) }

// Reads a saved shop. Returns none for one that this page couldn't have written.
pub fn Shop.read(text: Str) -> Shop? {
  claim if result is some(shop) { shop.is_well_formed() }
  claim if json.try_decode<Shop>(text) returns some(shop) and shop.is_well_formed() {
    result == shop
  }

  shop = try json.try_decode<Shop>(text)
  if shop.is_readable() { shop } else { none }
}

pub fn Shop.is_readable(self) -> Bool {
  claim result == @is_well_formed()

  ids = [@items.map(it => it.id), @cartons.map(it => it.id), @services.map(it => it.id)]
  ids.all(list => are_sound(list))
    and @piece_count() <= max_pieces
    and not @services.is_empty()
    and are_distinct(@services.map(it => unicode.name_key(it.name)))
    and @services.all(service => is_sound_table(service.rates))
    and @cartons.all(carton => @has_service_if_any(carton.owner))
    and @has_service_if_any(@order.send_by)
}

fn is_sound_table(rates: [Rate]) -> Bool {
  claim result == is_table(rates)

  are_sound(rates.map(it => it.id)) and are_distinct(rates.map(it => it.up_to.units))
}

fn Shop.has_service_if_any(self, id: Int?) -> Bool {
  id is none or @services.any(service => id == service.id)
}

fn are_sound(ids: [Int]) -> Bool { are_distinct(ids) and ids.all(id => 1 <= id <= max_id) }

fn are_distinct<T: Key + Copy>(keys: [T]) -> Bool {
  claim result == keys.all_distinct(it => it)

  Set.of(keys).size == keys.size
}

// Only a backup could have the last id, and then this goes round to the first one that's free.
fn id_after(ids: [Int]) -> Int {
  claim 1 <= result <= max_id and not ids.has(result)

  var id = (ids.max() else 0).floor_mod(max_id) + 1
  while ids.has(id) { id = id % max_id + 1 }
  id
}

pub fn Shop.quantity(self, id: Int) -> Quantity { @order.quantities.get(id) else 0 }

pub fn Shop.piece_count(self) -> Int { @items.sum(item => @quantity(item.id)) }

// Each item, as many times as it was ordered.
pub fn Shop.ordered(self) -> List<Item> {
  claim result.size == @pieces_wanted()
  claim every item: Item {
    result.count_of(item) == @items.count_of(item) * @quantity(item.id)
  }

  var pieces = List<Item>()
  for item in @items { pieces.append(List.filled(@quantity(item.id), item)) }
  pieces
}

pub fn Shop.terms(self) -> Terms {
  claim result.supplies == @supplies and result.services == @services
  claim result.delivery.zone == @order.zone and result.delivery.send_by == @order.send_by
  claim result.delivery.within == @order.within

  delivery = Delivery { zone: @order.zone, send_by: @order.send_by, within: @order.within }
  Terms { supplies: @supplies, services: @services, delivery }
}

// The plan keeps every rule, whether or not a search would find it.
spec fn Shop.could_send(self, plan: Plan) -> Bool {
  can_be_sent(plan, @cartons, @terms()) and has_no_empty_box(plan) and every item: Item {
    times_packed(plan, item) == @items.count_of(item) * @quantity(item.id)
  }
}

pub fn Shop.plans(self) -> List<Plan> {
  claim terminates
  claim every plan in result {
    every item: Item {
      times_packed(plan, item) == @items.count_of(item) * @quantity(item.id)
    }
  }

  claim every plan in result { can_be_sent(plan, @cartons, @terms()) }
  claim every plan in result { uses_the_best_services(plan, @terms()) }
  claim is_ranked(result) and every plan in result { has_no_empty_box(plan) }
  claim if @is_well_formed() { result.all_distinct(plan => plan.id()) }
  claim every rival: Plan {
    if @is_well_formed() and @could_send(rival) and is_in_reach(rival) { is_matched(rival, result) }
  }

  // With five pieces or fewer, the seller is never refused if there's a way, and never overpays.
  claim every rival: Plan {
    if @is_well_formed() and @could_send(rival) and @pieces_wanted() <= 5 {
      result.first() is some(best) and best.cents() <= rival.cents()
    }
  }

  items = @ordered()
  prove every rival: Plan {
    if @could_send(rival) and @pieces_wanted() <= 5 { is_in_reach(rival) }
  } by {
    pieces_add_up(rival, items)
  }

  find_plans(items, @cartons, @terms())
}

// Whether the order is too large for the search to be sure of finding its cheapest plan.
pub fn Shop.may_miss_a_plan(self) -> Bool {
  claim result == (@pieces_wanted() > 5)

  @piece_count() > 5
}

pub table Mark   | label: Str {
  cheapest       | "Cheapest"
  cheapest_found | "Cheapest found"
}

// What a plan may be called, given all the plans that were found for this shop.
pub fn Shop.mark_for(self, plan: Plan, found: [Plan]) -> Mark? {
  claim (result is not none) == (found.first() is some(best) and best.cents() == plan.cents())
  claim if result is some(mark) { (mark == :cheapest_found) == (@pieces_wanted() > 5) }

  // The seller is never told that a plan is the cheapest if he could pay less.
  claim if result == :cheapest and @is_well_formed() and @plans() returns plans and plans == found {
    every rival: Plan {
      if @could_send(rival) { plan.cents() <= rival.cents() }
    }
  }

  if found.first()?.cost() != plan.cost() { return none }
  if @may_miss_a_plan() { :cheapest_found } else { :cheapest }
}

// Returns false, and changes nothing, if the order would have too many pieces.
pub fn Shop.set_quantity(edit self, id: Int, wanted: Int) -> Bool {
  claim if (old self).is_well_formed() { @is_well_formed() }
  claim result == (0 <= wanted <= 40 and old @pieces_wanted() - old @quantity(id) + wanted <= 40)
  claim if result { @quantity(id) == wanted } else { identical(self, old self) }
  claim every other: Int { other == id or @quantity(other) == old @quantity(other) }
  claim identical(self, Shop {
    ..old self,
    order: Order { ..old @order, quantities: @order.quantities },
  })

  quantity = Quantity.of(wanted) else return false
  if @piece_count() - @quantity(id) + quantity > max_pieces { return false }
  @order.quantities[id] = quantity
  true
}

// Does nothing if another tab has removed the service.
pub fn Shop.set_send_by(edit self, id: Int?) {
  claim if (old self).is_well_formed() { @is_well_formed() }
  claim @order.send_by == if is_none_or_in(id, @services) { id } else { old @order.send_by }
  claim identical(self, Shop { ..old self, order: Order { ..old @order, send_by: @order.send_by } })

  if @has_service_if_any(id) { @order.send_by = id }
}

// Each of these replaces the one with the same id, or else adds it under a new id.
pub fn Shop.save_item(edit self, item: Item) {
  claim if (old self).is_well_formed() { @is_well_formed() }
  claim any saved in @items { saved == Item { ..item, id: saved.id } }
  claim @items.size == old @items.size + Int(not (old @items).any(it => it.id == item.id))
  claim every at, was in old @items {
    @items[at] == was or (was.id == item.id and @items[at] == item)
  }

  claim every was in old @items { @quantity(was.id) == old @quantity(was.id) }
  claim identical(self, Shop {
    ..old self,
    items: @items,
    order: Order { ..old @order, quantities: @order.quantities },
  })

  match @items.find_where(it => it.id == item.id) {
    some(at) => @items[at] = item
    none => {
      id = id_after(@items.map(it => it.id))
      @items.push(Item { ..item, id })

      // A backup may have a quantity for an item that it doesn't have.
      @order.quantities.retain((ordered, _) => ordered != id)
    }
  }
}

// Returns false, and changes nothing, if its service has gone.
pub fn Shop.save_carton(edit self, carton: Carton) -> Bool {
  claim if (old self).is_well_formed() { @is_well_formed() }
  claim result == is_none_or_in(carton.owner, @services)
  claim result or identical(self, old self)
  claim if result {
    any saved in @cartons { saved == Carton { ..carton, id: saved.id } }
  }

  claim if result {
    @cartons.size == old @cartons.size + Int(not (old @cartons).any(it => it.id == carton.id))
  }

  claim every at, was in old @cartons {
    @cartons[at] == was or (was.id == carton.id and @cartons[at] == carton)
  }

  claim identical(self, Shop { ..old self, cartons: @cartons })

  if not @has_service_if_any(carton.owner) { return false }
  match @cartons.find_where(it => it.id == carton.id) {
    some(at) => @cartons[at] = carton
    none => @cartons.push(Carton { ..carton, id: id_after(@cartons.map(it => it.id)) })
  }

  true
}

// This leaves a service's table and divisor alone. Returns false, and changes nothing, if another
// service has the name.
pub fn Shop.save_service(edit self, service: Service) -> Bool {
  spec before = old @services
  claim if (old self).is_well_formed() { @is_well_formed() }
  claim result == every other in before {
    other.id == service.id or unicode.name_key(other.name) != unicode.name_key(service.name)
  }

  claim result or identical(self, old self)
  claim if result {
    any saved in @services {
      saved == Service { ..service, id: saved.id, rates: saved.rates, divisor: saved.divisor }
    }
  }

  claim @services.size == before.size + Int(result and not is_none_or_in(service.id, before))
  claim every at, was in before {
    @services[at] == was
      or (was.id == service.id
        and @services[at] == Service { ..service, rates: was.rates, divisor: was.divisor })
  }

  claim every added in @services[before.size..] { added.rates.is_empty() and added.divisor == 166 }
  claim identical(self, Shop { ..old self, services: @services })

  name = unicode.name_key(service.name)
  if @services.any(it => it.id != service.id and unicode.name_key(it.name) == name) { return false }
  match @services.find_where(it => it.id == service.id) {
    some(at) => {
      @services[at] = Service {
        ..service,
        rates: copy @services[at].rates,
        divisor: @services[at].divisor,
      }
    }
    none => {
      id = id_after(@services.map(it => it.id))
      @services.push(Service { ..service, id, rates: [], divisor: usual_divisor })
    }
  }

  true
}

pub fn Shop.service(self, id: Int?) -> read Service? { @services.first_where(it => it.id == id) }

pub fn Shop.boxes_of(self, service_id: Int) -> List<Carton> {
  @cartons.filter(carton => carton.owner == service_id)
}

pub fn Shop.can_remove_service(self, id: Int) -> Bool {
  claim result
    == ((any other in @services { other.id != id })
      and every carton in @cartons { carton.owner != id })

  @services.any(other => other.id != id) and @boxes_of(id).is_empty()
}

// Does nothing to the last service, or to one that has boxes.
pub fn Shop.remove_service(edit self, id: Int) {
  claim if (old self).is_well_formed() { @is_well_formed() }
  claim if old @can_remove_service(id) {
    @services == (old @services).filter(it => it.id != id)
      and @order.send_by == if old @order.send_by == id { none } else { old @order.send_by }
  } else {
    identical(self, old self)
  }

  claim identical(self, Shop {
    ..old self,
    services: @services,
    order: Order { ..old @order, send_by: @order.send_by },
  })

  if not @can_remove_service(id) { return }
  @services.retain(service => service.id != id)
  if @order.send_by == id { @order.send_by = none }
}

// There are none if another tab has removed the service.
pub fn Shop.rates_of(self, service_id: Int) -> List<Rate> {
  at = @services.find_where(it => it.id == service_id) else return []
  @services[at].rates
}

spec fn Shop.differs_only_in_rates(self, was: Shop, service_id: Int) -> Bool {
  identical(self, Shop { ..was, services: @services })
    and @services.size == was.services.size
    and every at, before in was.services {
      @services[at] == before
        or (before.id == service_id
          and @services[at] == Service { ..before, rates: @services[at].rates })
    }
}

fn Shop.set_rates(edit self, service_id: Int, rates: List<Rate>) {
  claim if (old self).is_well_formed() and is_table(rates) { @is_well_formed() }
  claim @differs_only_in_rates(old self, service_id)
  claim if is_none_or_in(service_id, old @services) {
    @rates_of(service_id) == rates
  } else {
    identical(self, old self)
  }

  at = @services.find_where(it => it.id == service_id) else return
  @services[at].rates = rates
}

pub fn Shop.set_divisor(edit self, service_id: Int, divisor: Divisor) {
  claim if (old self).is_well_formed() { @is_well_formed() }
  claim identical(self, Shop { ..old self, services: @services })
  claim @services.size == old @services.size and every at, was in old @services {
    @services[at] == if was.id == service_id { Service { ..was, divisor } } else { was }
  }

  for edit service in @services {
    if service.id == service_id { service.divisor = divisor }
  }
}

// A paste changes several rows at once. Returns false, and changes none, if two rows would end up
// with the same limit.
pub fn Shop.save_rates(edit self, service_id: Int, changed: [Rate]) -> Bool {
  spec before = old @rates_of(service_id)
  claim if (old self).is_well_formed() { @is_well_formed() }
  claim result or identical(self, old self)
  claim @rates_of(service_id).size >= before.size and every at, was in before {
    now = @rates_of(service_id)[at]
    now == was or (now.id == was.id and changed.has(now))
  }

  claim @differs_only_in_rates(old self, service_id)

  var rates = @rates_of(service_id)
  for rate in changed {
    invariant if @is_well_formed() { are_ids(rates.map(it => it.id)) }

    match rates.find_where(it => it.id == rate.id) {
      some(at) => rates[at] = rate
      none => rates.push(Rate { ..rate, id: id_after(rates.map(it => it.id)) })
    }
  }

  if not are_distinct(rates.map(rate => rate.up_to.units)) { return false }
  @set_rates(service_id, rates)
  true
}

// A row keeps the id that its weight had, and no other weight gets that id. So an edit that's under
// way in another tab can't land on the wrong weight.
pub fn Shop.replace_rates(edit self, service_id: Int, pasted: PastedTable) {
  claim if (old self).is_well_formed() { @is_well_formed() }
  claim if (old self).is_well_formed() {
    keeps_ids(@rates_of(service_id), old @rates_of(service_id))
  }

  claim if is_none_or_in(service_id, old @services) {
    now = @rates_of(service_id)
    now.size == pasted.rates.size
      and every at, rate in pasted.rates { now[at] == Rate { ..rate, id: now[at].id } }
  }

  claim @differs_only_in_rates(old self, service_id)

  before = @rates_of(service_id)
  var rates = List<Rate>(), ids = before.map(it => it.id)
  for at, rate in pasted.rates {
    invariant rates.size == at and every done in 0..at {
      rates[done] == Rate { ..pasted.rates[done], id: rates[done].id }
    }

    invariant every was in before { ids.has(was.id) } and every row in rates { ids.has(row.id) }
    invariant if @is_well_formed() { are_ids(rates.map(it => it.id)) and keeps_ids(rates, before) }

    id = before.first_where(it => it.up_to == rate.up_to)?.id else id_after(ids)
    ids.push(id)
    rates.push(Rate { ..rate, id })
  }

  @set_rates(service_id, rates)
}

spec fn keeps_ids(rates: [Rate], before: [Rate]) -> Bool {
  every rate in rates {
    every was in before { (rate.id == was.id) == (rate.up_to == was.up_to) }
  }
}

// It leaves the order too, since a later item may be given its id.
pub fn Shop.remove_item(edit self, id: Int) {
  claim if (old self).is_well_formed() { @is_well_formed() }
  claim every item: Item {
    @items.has(item) == ((old @items).has(item) and item.id != id)
  }

  claim every other: Int {
    @quantity(other) == if other == id { 0 } else { old @quantity(other) }
  }

  claim identical(self, Shop {
    ..old self,
    items: @items,
    order: Order { ..old @order, quantities: @order.quantities },
  })

  spec was = self
  @items.retain(item => item.id != id)
  prove @items.sum(item => was.quantity(item.id)) <= was.pieces_wanted()
  @order.quantities.retain((ordered, _) => ordered != id)
  prove every item in @items { @quantity(item.id) == was.quantity(item.id) }
}

pub fn Shop.remove_carton(edit self, id: Int) {
  claim if (old self).is_well_formed() { @is_well_formed() }
  claim every carton: Carton {
    @cartons.has(carton) == ((old @cartons).has(carton) and carton.id != id)
  }

  claim identical(self, Shop { ..old self, cartons: @cartons })

  @cartons.retain(carton => carton.id != id)
}

pub fn Shop.remove_rate(edit self, service_id: Int, id: Int) {
  claim if (old self).is_well_formed() { @is_well_formed() }
  claim every rate: Rate {
    @rates_of(service_id).has(rate) == ((old @rates_of(service_id)).has(rate) and rate.id != id)
  }

  claim @differs_only_in_rates(old self, service_id)

  @set_rates(service_id, @rates_of(service_id).filter(rate => rate.id != id))
}

// Takes the plan's boxes off the shelf, and clears the sheet for the next order.
pub fn Shop.ship(edit self, plan: Plan) {
  spec shelf = old @cartons
  claim @cartons.size == shelf.size and every at, was in shelf {
    @cartons[at] == Carton { ..was, on_hand: @cartons[at].on_hand }
      and @cartons[at].on_hand == max(0, was.on_hand - boxes_used(plan, was.id))
  }

  // The next buyer gets nothing of this order but its zone, and nothing else in the shop changes.
  claim @order.quantities.is_empty() and @order.buyer == "" and @order.shipping == 0.0
  claim @order.send_by is none and @order.within is none
  claim @order.zone == old @order.zone
  claim identical(self, Shop { ..old self, cartons: @cartons, order: @order })
  claim if (old self).is_well_formed() { @is_well_formed() }

  // One of the shop's own plans takes off just one box for each parcel.
  claim if shelf.all_distinct(it => it.id) and can_be_sent(plan, shelf, (old self).terms()) {
    @cartons.sum(it => it.on_hand) == shelf.sum(it => it.on_hand) - plan.parcels().size
  }

  parcels = plan.parcels()
  for edit carton in @cartons {
    used = parcels.count(parcel => parcel.packing.carton.id == carton.id)

    // Another tab may have just used the last one.
    carton.on_hand = max(0, carton.on_hand - used)
  }

  prove @cartons.size == shelf.size and every at, was in shelf {
    @cartons[at].on_hand == max(0, was.on_hand - boxes_used(plan, was.id))
  }

  proof if shelf.all_distinct(it => it.id) and can_be_sent(plan, shelf, (old self).terms()) {
    boxes_add_up(plan, shelf, @cartons, (old self).terms())
  }

  @order = Order { zone: @order.zone }
}
