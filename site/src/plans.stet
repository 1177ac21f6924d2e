// Every way that's found to send an order, in one box or in two.
import ./arranging { arrange }
import ./goods { Carton, Item }
import ./measures { Usd }
import ./parcel { Parcel, Terms, any_packing_will_do, is_beyond_rates, is_priced_by, seal }
import ./postage { has_no_repeats }
import ./splits { Split, shares_out, splits_of }

part proofs/plans

pub type Plan = one(Parcel) | two(Parcel, Parcel)

// The ids of a plan's boxes. No two plans for an order have the same boxes, so this names a plan.
pub type PlanId = (Int, Int?)

pub fn Plan.parcels(self) -> List<Parcel> {
  match self {
    :one(only) => [only]
    :two(first, second) => [first, second]
  }
}

pub fn Plan.id(self) -> PlanId {
  match self {
    :one(only) => (only.packing.carton.id, none)
    :two(first, second) => pair_id(first, second)
  }
}

// The postage and the materials.
pub fn Plan.cost(self) -> Usd {
  match self {
    :one(only) => only.cost()
    :two(first, second) => first.cost() + second.cost()
  }
}

pub fn Plan.title(self) -> Text {
  @parcels().map(parcel => parcel.packing.carton.name).join(" + ")
}

pub spec fn times_packed(plan: Plan, item: Item) -> Int {
  match plan {
    :one(only) => only.packing.items().count_of(item)
    :two(first, second) =>
      first.packing.items().count_of(item) + second.packing.items().count_of(item)
  }
}

pub spec fn boxes_used(plan: Plan, id: Int) -> Int {
  match plan {
    :one(only) => Int(only.packing.carton.id == id)
    :two(first, second) => Int(first.packing.carton.id == id) + Int(second.packing.carton.id == id)
  }
}

// The parcel is in a box that's on hand, with the seller's own padding and rates.
spec fn is_made_from(parcel: Parcel, cartons: [Carton], terms: Terms) -> Bool {
  cartons.has(parcel.packing.carton)
    and parcel.packing.carton.on_hand >= 1
    and parcel.packing.padding == terms.supplies.padding
    and is_priced_by(parcel, terms)
}

pub spec fn can_be_sent(plan: Plan, cartons: [Carton], terms: Terms) -> Bool {
  match plan {
    :one(only) => is_made_from(only, cartons, terms)
    :two(first, second) => {
      is_made_from(first, cartons, terms)
        and is_made_from(second, cartons, terms)
        and (first.packing.carton != second.packing.carton or first.packing.carton.on_hand >= 2)
    }
  }
}

// `items` has an entry for each piece that was ordered. The cheapest plan comes first, and one box
// comes before two that cost the same.
pub fn find_plans(items: [Item], cartons: [Carton], terms: Terms) -> List<Plan> {
  claim every plan in result {
    every item: Item { times_packed(plan, item) == items.count_of(item) }
  }

  claim every plan in result { can_be_sent(plan, cartons, terms) }
  claim every at in 1..result.size { result[at - 1].cost() <= result[at].cost() }

  if items.is_empty() { return [] }
  var plans = parcels_for(items, cartons, terms).map(parcel => Plan.one(parcel))
  plans.append(two_box_plans(items, cartons, terms))
  plans.sort_by(plan => plan.cost().units)
  plans
}

// A parcel for each box on hand that the items go into.
fn parcels_for(items: [Item], cartons: [Carton], terms: Terms) -> List<Parcel> {
  claim every parcel in result { is_permutation(parcel.packing.items(), items) }
  claim every parcel in result { is_made_from(parcel, cartons, terms) }
  claim every rival: Parcel {
    if is_small_rival(rival, items, cartons, terms) {
      any parcel in result { is_as_good(parcel, rival) }
    }
  }

  var parcels = List<Parcel>()
  for at, carton in cartons {
    invariant every rival: Parcel {
      if is_small_rival(rival, items, cartons, terms) and cartons[..at].has(rival.packing.carton) {
        any parcel in parcels { is_as_good(parcel, rival) }
      }
    }

    if carton.on_hand == 0 { continue }
    packing = arrange(items, carton, terms.supplies.padding) else continue
    prove every rival: Parcel {
      if is_small_rival(rival, items, cartons, terms) and rival.packing.carton == carton {
        not is_beyond_rates(packing, terms) and every parcel: Parcel {
          if parcel.packing == packing and is_priced_by(parcel, terms) { is_as_good(parcel, rival) }
        }
      }
    } by {
      any_packing_will_do(rival, packing, terms)
    }

    parcels.push(seal(packing, terms) else continue)
  }

  parcels
}

// The cheapest plan for each pair of boxes.
fn two_box_plans(items: [Item], cartons: [Carton], terms: Terms) -> List<Plan> {
  claim every plan in result {
    every item: Item { times_packed(plan, item) == items.count_of(item) }
  }

  claim every plan in result { can_be_sent(plan, cartons, terms) }

  var cheapest = Map<PlanId, Plan>()
  for split in splits_of(items) {
    firsts = parcels_for(split.first, cartons, terms)
    if firsts.is_empty() { continue }

    for second in parcels_for(split.second, cartons, terms) {
      for first in firsts {
        if is_improvement(first, second, cheapest) {
          cheapest[pair_id(first, second)] = :two(first, second)
        }
      }
    }
  }

  cheapest.values()
}

fn is_improvement(first: Parcel, second: Parcel, cheapest: Map<PlanId, Plan>) -> Bool {
  carton = first.packing.carton
  if carton.id == second.packing.carton.id and carton.on_hand < 2 { return false }
  rival = cheapest.get(pair_id(first, second)) else return true
  first.cost() + second.cost() < rival.cost()
}

fn pair_id(first: Parcel, second: Parcel) -> PlanId {
  (a, b) = (first.packing.carton.id, second.packing.carton.id)
  (min(a, b), max(a, b))
}
