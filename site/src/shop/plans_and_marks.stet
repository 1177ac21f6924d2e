// The plans for the shop's order, and which of them may be called the cheapest.
part of shop

// Each item, as many times as it was ordered.
pub fn Shop.ordered(self) -> List<Item> {
  claim result.size == @pieces_wanted()
  claim every item: Item {
    result.count_of(item) == @items.count_of(item) * @quantity(item.id)
  }

  var pieces = List<Item>()
  for item in @items { pieces.append(List.filled(@quantity(item.id), item)) }
  pieces
}

pub fn Shop.terms(self) -> Terms {
  claim result.supplies == @supplies and result.services == @services
  claim result.delivery.zone == @order.zone and result.delivery.send_by == @order.send_by
  claim result.delivery.within == @order.within

  delivery = Delivery { zone: @order.zone, send_by: @order.send_by, within: @order.within }
  Terms { supplies: @supplies, services: @services, delivery }
}

// The plan keeps every rule, whether or not a search would find it.
spec fn Shop.could_send(self, plan: Plan) -> Bool {
  can_be_sent(plan, @cartons, @terms()) and has_no_empty_box(plan) and every item: Item {
    times_packed(plan, item) == @items.count_of(item) * @quantity(item.id)
  }
}

pub fn Shop.plans(self) -> List<Plan> {
  claim terminates
  claim every plan in result {
    every item: Item {
      times_packed(plan, item) == @items.count_of(item) * @quantity(item.id)
    }
  }

  claim every plan in result { can_be_sent(plan, @cartons, @terms()) }
  claim every plan in result { uses_the_best_services(plan, @terms()) }
  claim is_ranked(result) and every plan in result { has_no_empty_box(plan) }
  claim if @is_well_formed() { result.all_distinct(plan => plan.id()) }
  claim every rival: Plan {
    if @is_well_formed() and @could_send(rival) and is_in_reach(rival) { is_matched(rival, result) }
  }

  // With five pieces or fewer, the seller is never refused if there's a way, and never overpays.
  claim every rival: Plan {
    if @is_well_formed() and @could_send(rival) and @pieces_wanted() <= 5 {
      result.first() is some(best) and best.cents() <= rival.cents()
    }
  }

  items = @ordered()
  prove every rival: Plan {
    if @could_send(rival) and @pieces_wanted() <= 5 { is_in_reach(rival) }
  } by {
    pieces_add_up(rival, items)
  }

  find_plans(items, @cartons, @terms())
}

// Whether the order is too large for the search to be sure of finding its cheapest plan.
pub fn Shop.may_miss_a_plan(self) -> Bool {
  claim result == (@pieces_wanted() > 5)

  @piece_count() > 5
}

pub table Mark   | label: Str {
  cheapest       | "Cheapest"
  cheapest_found | "Cheapest found"
}

// What a plan may be called, given all the plans that were found for this shop.
pub fn Shop.mark_for(self, plan: Plan, found: [Plan]) -> Mark? {
  claim (result is not none) == (found.first() is some(best) and best.cents() == plan.cents())
  claim if result is some(mark) { (mark == :cheapest_found) == (@pieces_wanted() > 5) }

  // The seller is never told that a plan is the cheapest if he could pay less.
  claim if result == :cheapest and @is_well_formed() and @plans() returns plans and plans == found {
    every rival: Plan {
      if @could_send(rival) { plan.cents() <= rival.cents() }
    }
  }

  if found.first()?.cost() != plan.cost() { return none }
  if @may_miss_a_plan() { :cheapest_found } else { :cheapest }
}
