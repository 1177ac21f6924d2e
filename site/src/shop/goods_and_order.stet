// The changes that the seller can make to his items, his boxes and the order.
part of shop

// Replaces the item with the same id, or else adds it under a new id.
pub fn Shop.save_item(edit self, item: Item) {
  claim if (old self).is_well_formed() { @is_well_formed() }
  claim any saved in @items { saved == Item { ..item, id: saved.id } }
  claim @items.size == old @items.size + Int(not (old @items).any(it => it.id == item.id))
  claim every at, was in old @items {
    @items[at] == was or (was.id == item.id and @items[at] == item)
  }

  claim every was in old @items { @quantity(was.id) == old @quantity(was.id) }
  claim identical(self, Shop {
    ..old self,
    items: @items,
    order: Order { ..old @order, quantities: @order.quantities },
  })

  match @items.find_where(it => it.id == item.id) {
    some(at) => @items[at] = item
    none => {
      id = id_after(@items.map(it => it.id))
      @items.push(Item { ..item, id })

      // A backup may have a quantity for an item that it doesn't have.
      @order.quantities.retain((ordered, _) => ordered != id)
    }
  }
}

// It leaves the order too, since a later item may be given its id.
pub fn Shop.remove_item(edit self, id: Int) {
  claim if (old self).is_well_formed() { @is_well_formed() }
  claim every item: Item {
    @items.has(item) == ((old @items).has(item) and item.id != id)
  }

  claim every other: Int {
    @quantity(other) == if other == id { 0 } else { old @quantity(other) }
  }

  claim identical(self, Shop {
    ..old self,
    items: @items,
    order: Order { ..old @order, quantities: @order.quantities },
  })

  spec was = self
  @items.retain(item => item.id != id)
  prove @items.sum(item => was.quantity(item.id)) <= was.pieces_wanted()
  @order.quantities.retain((ordered, _) => ordered != id)
  prove every item in @items { @quantity(item.id) == was.quantity(item.id) }
}

// Replaces the box with the same id, or else adds it under a new id. Returns false, and changes
// nothing, if its service has gone.
pub fn Shop.save_carton(edit self, carton: Carton) -> Bool {
  claim if (old self).is_well_formed() { @is_well_formed() }
  claim result == is_none_or_in(carton.owner, @services)
  claim result or identical(self, old self)
  claim if result {
    any saved in @cartons { saved == Carton { ..carton, id: saved.id } }
  }

  claim if result {
    @cartons.size == old @cartons.size + Int(not (old @cartons).any(it => it.id == carton.id))
  }

  claim every at, was in old @cartons {
    @cartons[at] == was or (was.id == carton.id and @cartons[at] == carton)
  }

  claim identical(self, Shop { ..old self, cartons: @cartons })

  if not @has_service_if_any(carton.owner) { return false }
  match @cartons.find_where(it => it.id == carton.id) {
    some(at) => @cartons[at] = carton
    none => @cartons.push(Carton { ..carton, id: id_after(@cartons.map(it => it.id)) })
  }

  true
}

pub fn Shop.remove_carton(edit self, id: Int) {
  claim if (old self).is_well_formed() { @is_well_formed() }
  claim every carton: Carton {
    @cartons.has(carton) == ((old @cartons).has(carton) and carton.id != id)
  }

  claim identical(self, Shop { ..old self, cartons: @cartons })

  @cartons.retain(carton => carton.id != id)
}

// Returns false, and changes nothing, if the order would have too many pieces.
pub fn Shop.set_quantity(edit self, id: Int, wanted: Int) -> Bool {
  claim if (old self).is_well_formed() { @is_well_formed() }
  claim result == (0 <= wanted <= 40 and old @pieces_wanted() - old @quantity(id) + wanted <= 40)
  claim if result { @quantity(id) == wanted } else { identical(self, old self) }
  claim every other: Int { other == id or @quantity(other) == old @quantity(other) }
  claim identical(self, Shop {
    ..old self,
    order: Order { ..old @order, quantities: @order.quantities },
  })

  quantity = Quantity.of(wanted) else return false
  if @piece_count() - @quantity(id) + quantity > max_pieces { return false }
  @order.quantities[id] = quantity
  true
}

// Does nothing if another tab has removed the service.
pub fn Shop.set_send_by(edit self, id: Int?) {
  claim if (old self).is_well_formed() { @is_well_formed() }
  claim @order.send_by == if is_none_or_in(id, @services) { id } else { old @order.send_by }
  claim identical(self, Shop { ..old self, order: Order { ..old @order, send_by: @order.send_by } })

  if @has_service_if_any(id) { @order.send_by = id }
}

// Takes the plan's boxes off the shelf, and clears the sheet for the next order.
pub fn Shop.ship(edit self, plan: Plan) {
  spec shelf = old @cartons
  claim @cartons.size == shelf.size and every at, was in shelf {
    @cartons[at] == Carton { ..was, on_hand: @cartons[at].on_hand }
      and @cartons[at].on_hand == max(0, was.on_hand - boxes_used(plan, was.id))
  }

  // The next buyer gets nothing of this order but its zone, and nothing else in the shop changes.
  claim @order.quantities.is_empty() and @order.buyer == "" and @order.shipping == 0.0
  claim @order.send_by is none and @order.within is none
  claim @order.zone == old @order.zone
  claim identical(self, Shop { ..old self, cartons: @cartons, order: @order })
  claim if (old self).is_well_formed() { @is_well_formed() }

  // One of the shop's own plans takes off just one box for each parcel.
  claim if shelf.all_distinct(it => it.id) and can_be_sent(plan, shelf, (old self).terms()) {
    @cartons.sum(it => it.on_hand) == shelf.sum(it => it.on_hand) - plan.parcels().size
  }

  parcels = plan.parcels()
  for edit carton in @cartons {
    used = parcels.count(parcel => parcel.packing.carton.id == carton.id)

    // Another tab may have just used the last one.
    carton.on_hand = max(0, carton.on_hand - used)
  }

  prove @cartons.size == shelf.size and every at, was in shelf {
    @cartons[at].on_hand == max(0, was.on_hand - boxes_used(plan, was.id))
  }

  proof if shelf.all_distinct(it => it.id) and can_be_sent(plan, shelf, (old self).terms()) {
    boxes_add_up(plan, shelf, @cartons, (old self).terms())
  }

  @order = Order { zone: @order.zone }
}
