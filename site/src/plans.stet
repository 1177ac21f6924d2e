// Every way that's found to send an order, in one box or in two.
import ./arranging { arrange }
import ./goods { Carton, Item }
import ./measures { Usd }
import ./parcel {
  Parcel, Terms, any_packing_will_do, goes_by_the_best, is_priced_by, is_turned_down, seal,
}
import ./services { have_no_repeats }
import ./splits { Split, has_every_split, shares_out, splits_of }

part proofs/plans

pub type Plan = one(Parcel) | two(Parcel, Parcel)

// The ids of a plan's boxes. No two plans for an order have the same boxes, so this names a plan.
pub type PlanId = (Int, Int?)

pub fn Plan.parcels(self) -> List<Parcel> {
  match self {
    :one(only) => [only]
    :two(first, second) => [first, second]
  }
}

pub fn Plan.id(self) -> PlanId {
  match self {
    :one(only) => (only.packing.carton.id, none)
    :two(first, second) => pair_id(first, second)
  }
}

// The postage and the materials.
pub fn Plan.cost(self) -> Usd {
  claim result.units == @cents()

  match self {
    :one(only) => only.cost()
    :two(first, second) => first.cost() + second.cost()
  }
}

pub spec fn Plan.cents(self) -> Int {
  match self {
    :one(only) => only.cents()
    :two(first, second) => first.cents() + second.cents()
  }
}

pub fn Plan.title(self) -> Text {
  @parcels().map(parcel => parcel.packing.carton.name).join(" + ")
}

// The services, in the same order as the title's boxes. One that takes both is named once.
pub fn Plan.service_names(self) -> Text {
  match self {
    :two(first, second) if first.quote.service_id != second.quote.service_id =>
      "{first.quote.service_name} + {second.quote.service_name}"
    :one(first) | :two(first, _) => first.quote.service_name
  }
}

pub spec fn times_packed(plan: Plan, item: Item) -> Int {
  match plan {
    :one(only) => only.packing.contents().count_of(item)
    :two(first, second) =>
      first.packing.contents().count_of(item) + second.packing.contents().count_of(item)
  }
}

pub spec fn boxes_used(plan: Plan, id: Int) -> Int {
  match plan {
    :one(only) => Int(only.packing.carton.id == id)
    :two(first, second) => Int(first.packing.carton.id == id) + Int(second.packing.carton.id == id)
  }
}

// The parcel is in a box that's on hand, with the seller's own padding, and goes by any
// service that takes it.
spec fn is_made_from(parcel: Parcel, cartons: [Carton], terms: Terms) -> Bool {
  cartons.has(parcel.packing.carton)
    and parcel.packing.carton.on_hand >= 1
    and parcel.packing.padding == terms.supplies.padding
    and is_priced_by(parcel, terms)
}

pub spec fn can_be_sent(plan: Plan, cartons: [Carton], terms: Terms) -> Bool {
  match plan {
    :one(only) => is_made_from(only, cartons, terms)
    :two(first, second) => {
      is_made_from(first, cartons, terms)
        and is_made_from(second, cartons, terms)
        and (first.packing.carton != second.packing.carton or first.packing.carton.on_hand >= 2)
    }
  }
}

pub spec fn uses_the_best_services(plan: Plan, terms: Terms) -> Bool {
  match plan {
    :one(only) => goes_by_the_best(only, terms)
    :two(first, second) => goes_by_the_best(first, terms) and goes_by_the_best(second, terms)
  }
}

pub spec fn has_no_empty_box(plan: Plan) -> Bool {
  match plan {
    :one(only) => only.packing.pieces.size > 0
    :two(first, second) => first.packing.pieces.size > 0 and second.packing.pieces.size > 0
  }
}

// The plans that the search never misses: from one to five pieces in a box, and eight in all.
pub spec fn is_in_reach(plan: Plan) -> Bool {
  match plan {
    :one(only) => 1 <= only.packing.pieces.size <= 5
    :two(first, second) => {
      (a, b) = (first.packing.pieces.size, second.packing.pieces.size)
      1 <= a <= 5 and 1 <= b <= 5 and a + b <= 8
    }
  }
}

// A way to send the order that the search has to match, if the boxes and rates can be told apart.
pub spec fn is_rival(plan: Plan, items: [Item], cartons: [Carton], terms: Terms) -> Bool {
  cartons.all_distinct(carton => carton.id)
    and have_no_repeats(terms.services)
    and is_in_reach(plan)
    and can_be_sent(plan, cartons, terms)
    and every item: Item { times_packed(plan, item) == items.count_of(item) }
}

// The cheapest comes first, and one box wins a tie with two.
pub spec fn is_ranked(plans: [Plan]) -> Bool {
  every at, later in plans {
    every earlier in plans[..at] {
      if earlier is :two(_, _) and later is :one(_) {
        earlier.cents() < later.cents()
      } else {
        earlier.cents() <= later.cents()
      }
    }
  }
}

// One of the plans has the rival's boxes, and costs no more.
pub spec fn is_matched(rival: Plan, plans: [Plan]) -> Bool {
  any plan in plans { plan.id() == rival.id() and plan.cents() <= rival.cents() }
}

pub proof fn an_id_names_the_boxes(a: Plan, b: Plan) {
  claim (a.id() == b.id()) == every id: Int { boxes_used(a, id) == boxes_used(b, id) }

  prove a.id() == b.id() or any id in [a.id().0, b.id().0, a.id().1 else 0, b.id().1 else 0] {
    boxes_used(a, id) != boxes_used(b, id)
  }
}

// `items` has an entry for each piece that was ordered. The cheapest plan comes first, and one box
// comes before two that cost the same.
pub fn find_plans(items: [Item], cartons: [Carton], terms: Terms) -> List<Plan> {
  claim every plan in result {
    every item: Item { times_packed(plan, item) == items.count_of(item) }
  }

  claim every plan in result { can_be_sent(plan, cartons, terms) }
  claim every plan in result { uses_the_best_services(plan, terms) }
  claim is_ranked(result) and every plan in result { has_no_empty_box(plan) }
  claim if cartons.all_distinct(carton => carton.id) { result.all_distinct(plan => plan.id()) }

  // The rival is any plan at all that keeps the rules, wherever it puts the pieces and
  // whichever services it uses.
  claim every rival: Plan {
    if is_rival(rival, items, cartons, terms) { is_matched(rival, result) }
  }

  // However large the order, no plan that's found is dropped.
  claim if not items.is_empty() and parcels_for(items, cartons, terms) returns parcels {
    every parcel in parcels { result.has(:one(parcel)) }
  }

  claim if not items.is_empty() and two_box_plans(items, cartons, terms) returns pairs {
    every plan in pairs { result.has(plan) }
  }

  prove every rival: Plan {
    if is_rival(rival, items, cartons, terms) {
      not items.is_empty()
        and if rival is :one(only) { is_small_rival(only, items, cartons, terms) }
    }
  } by {
    rival_has_the_items(rival, items, cartons, terms)
  }

  if items.is_empty() { return [] }
  var plans = parcels_for(items, cartons, terms).map(parcel => Plan.one(parcel))
  prove every only: Parcel {
    if is_small_rival(only, items, cartons, terms) { is_matched(:one(only), plans) }
  }

  plans.append(two_box_plans(items, cartons, terms))
  prove every at, later in plans {
    every earlier in plans[..at] { earlier is :one(_) or later is :two(_, _) }
  }

  prove every rival: Plan {
    if is_rival(rival, items, cartons, terms) { is_matched(rival, plans) }
  }

  plans.sort_by(plan => plan.cost().units)
  prove every at, later in plans {
    every earlier in plans[..at] { earlier.cents() <= later.cents() }
  }

  plans
}

// A parcel for each box on hand that the items go into.
fn parcels_for(items: [Item], cartons: [Carton], terms: Terms) -> List<Parcel> {
  claim every parcel in result { is_permutation(parcel.packing.items(), items) }
  claim every parcel in result { is_made_from(parcel, cartons, terms) }
  claim every parcel in result { goes_by_the_best(parcel, terms) }
  claim if cartons.all_distinct(carton => carton.id) {
    result.all_distinct(parcel => parcel.packing.carton.id)
  }

  claim every rival: Parcel {
    if is_small_rival(rival, items, cartons, terms) {
      any parcel in result { is_as_good(parcel, rival) }
    }
  }

  claim every carton in cartons {
    if carton.on_hand > 0 and arrange(items, carton, terms.supplies.padding) returns some(packing) {
      is_turned_down(packing, terms) or any parcel in result { parcel.packing == packing }
    }
  }

  var parcels = List<Parcel>()
  for at, carton in cartons {
    invariant every parcel in parcels { cartons[..at].has(parcel.packing.carton) }
    invariant if cartons.all_distinct(it => it.id) {
      parcels.all_distinct(it => it.packing.carton.id)
    }

    invariant every rival: Parcel {
      if is_small_rival(rival, items, cartons, terms) and cartons[..at].has(rival.packing.carton) {
        any parcel in parcels { is_as_good(parcel, rival) }
      }
    }

    if carton.on_hand == 0 { continue }
    packing = arrange(items, carton, terms.supplies.padding) else continue
    prove every rival: Parcel {
      if is_small_rival(rival, items, cartons, terms) and rival.packing.carton == carton {
        not is_turned_down(packing, terms) and every parcel: Parcel {
          if parcel.packing == packing
              and is_priced_by(parcel, terms)
              and goes_by_the_best(parcel, terms) {
            is_as_good(parcel, rival)
          }
        }
      }
    } by {
      any_packing_will_do(rival, packing, terms)
    }

    parcels.push(seal(packing, terms) else continue)
  }

  parcels
}

// The cheapest plan for each pair of boxes.
fn two_box_plans(items: [Item], cartons: [Carton], terms: Terms) -> List<Plan> {
  claim every plan in result {
    every item: Item { times_packed(plan, item) == items.count_of(item) }
  }

  claim every plan in result { can_be_sent(plan, cartons, terms) }
  claim every plan in result { uses_the_best_services(plan, terms) }
  claim result.all_distinct(plan => plan.id())
    and every plan in result { plan is :two(_, _) and has_no_empty_box(plan) }
  claim every rival: Plan {
    if rival is :two(_, _) and is_rival(rival, items, cartons, terms) { is_matched(rival, result) }
  }

  // However large the order, no split that's tried is cheaper than the one that's kept.
  claim if splits_of(items) returns tried {
    every split in tried {
      if parcels_for(split.first, cartons, terms) returns firsts
          and parcels_for(split.second, cartons, terms) returns seconds {
        every second in seconds {
          every first in firsts {
            if are_on_hand(first, second) { is_matched(:two(first, second), result) }
          }
        }
      }
    }
  }

  var cheapest = Map<PlanId, Plan>()
  splits = splits_of(items)
  for at, split in splits {
    invariant every id, plan in cheapest {
      plan.id() == id and plan is :two(_, _) and sends(plan, items, cartons, terms)
    }

    invariant every done in splits[..at] { is_beaten(done, cartons, terms, cheapest) }
    invariant every done in splits[..at] {
      if parcels_for(done.first, cartons, terms) returns lefts
          and parcels_for(done.second, cartons, terms) returns rights {
        has_matches(cheapest, lefts, rights)
      }
    }

    firsts = parcels_for(split.first, cartons, terms)
    if firsts.is_empty() { continue }
    keep_cheapest(edit cheapest, firsts, parcels_for(split.second, cartons, terms))
  }

  prove every rival: Plan {
    if rival is :two(first, second) and is_rival(rival, items, cartons, terms) {
      has_match(cheapest, first, second)
    }
  } by {
    rival_is_a_split(rival, items, cartons, terms, splits, cheapest)
  }

  plans = cheapest.values()
  prove every first: Parcel {
    every second: Parcel {
      if has_match(cheapest, first, second) { is_matched(:two(first, second), plans) }
    }
  }

  prove if splits_of(items) returns tried { tried == splits }

  plans
}

// Pairs each of the first parcels with each of the second.
fn keep_cheapest(edit cheapest: Map<PlanId, Plan>, firsts: [Parcel], seconds: [Parcel]) {
  claim has_only_gained(cheapest, old cheapest, firsts, seconds)
  claim has_matches(cheapest, firsts, seconds)

  for row, second in seconds {
    invariant has_only_gained(cheapest, old cheapest, firsts, seconds)
    invariant has_matches(cheapest, firsts, seconds[..row])

    for column, first in firsts {
      invariant has_only_gained(cheapest, old cheapest, firsts, seconds)
      invariant has_matches(cheapest, firsts, seconds[..row])
      invariant has_matches(cheapest, firsts[..column], [second])

      if is_improvement(first, second, cheapest) {
        cheapest[pair_id(first, second)] = :two(first, second)
      }
    }
  }
}

fn is_improvement(first: Parcel, second: Parcel, cheapest: Map<PlanId, Plan>) -> Bool {
  carton = first.packing.carton
  if carton.id == second.packing.carton.id and carton.on_hand < 2 { return false }
  rival = cheapest.get(pair_id(first, second)) else return true
  first.cost() + second.cost() < rival.cost()
}

fn pair_id(first: Parcel, second: Parcel) -> PlanId {
  (a, b) = (first.packing.carton.id, second.packing.carton.id)
  (min(a, b), max(a, b))
}
