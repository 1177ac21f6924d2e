// The definitions and lemmas that only plans.stet's proofs use.
part of plans

// Any parcel of these items, if they're few enough that the search has to match it.
spec fn is_small_rival(rival: Parcel, items: [Item], cartons: [Carton], terms: Terms) -> Bool {
  items.size <= 5
    and have_no_repeats(terms.services)
    and is_permutation(rival.packing.contents(), items)
    and is_made_from(rival, cartons, terms)
}

spec fn is_as_good(parcel: Parcel, rival: Parcel) -> Bool {
  parcel.packing.carton == rival.packing.carton and parcel.cents() <= rival.cents()
}

spec fn sends(plan: Plan, items: [Item], cartons: [Carton], terms: Terms) -> Bool {
  can_be_sent(plan, cartons, terms)
    and uses_the_best_services(plan, terms)
    and has_no_empty_box(plan)
    and every item: Item { times_packed(plan, item) == items.count_of(item) }
}

spec fn are_on_hand(first: Parcel, second: Parcel) -> Bool {
  first.packing.carton.id != second.packing.carton.id or first.packing.carton.on_hand >= 2
}

spec fn has_match(cheapest: Map<PlanId, Plan>, first: Parcel, second: Parcel) -> Bool {
  cheapest.get(pair_id(first, second)) is some(plan)
    and plan.cents() <= first.cents() + second.cents()
}

spec fn has_matches(cheapest: Map<PlanId, Plan>, firsts: [Parcel], seconds: [Parcel]) -> Bool {
  every second in seconds {
    every first in firsts {
      if are_on_hand(first, second) { has_match(cheapest, first, second) }
    }
  }
}

// No pair of boxes has lost its plan or got a dearer one, and each new plan pairs these parcels.
spec fn has_only_gained(
  now: Map<PlanId, Plan>,
  was: Map<PlanId, Plan>,
  firsts: [Parcel],
  seconds: [Parcel],
) -> Bool {
  (every id, before in was { now.get(id) is some(plan) and plan.cents() <= before.cents() })
    and every id, plan in now {
      was.get(id) == plan
        or (plan is :two(first, second)
          and id == plan.id()
          and firsts.has(first)
          and seconds.has(second)
          and are_on_hand(first, second))
    }
}

// Every way to box this split has its match, if each side is small.
spec fn is_beaten(
  split: Split,
  cartons: [Carton],
  terms: Terms,
  cheapest: Map<PlanId, Plan>,
) -> Bool {
  every first: Parcel {
    every second: Parcel {
      if is_small_rival(first, split.first, cartons, terms)
          and is_small_rival(second, split.second, cartons, terms)
          and are_on_hand(first, second) {
        has_match(cheapest, first, second)
      }
    }
  }
}

proof fn rival_is_a_split(
  rival: Plan,
  items: [Item],
  cartons: [Carton],
  terms: Terms,
  splits: [Split],
  cheapest: Map<PlanId, Plan>,
) {
  require is_rival(rival, items, cartons, terms), has_every_split(splits, items)
  require every split in splits { is_beaten(split, cartons, terms, cheapest) }
  claim if rival is :two(first, second) { has_match(cheapest, first, second) }

  if rival is :two(first, second) {
    wanted = Split { first: first.packing.contents(), second: second.packing.contents() }
    prove shares_out(wanted, items)
    prove is_permutation(wanted.first + wanted.second, items)
    prove are_on_hand(first, second) and are_on_hand(second, first)
    prove every split in splits {
      if split.has(wanted.first, wanted.second) {
        is_small_rival(first, split.first, cartons, terms)
          and is_small_rival(second, split.second, cartons, terms)
      }
    }

    prove every split in splits {
      if split.has(wanted.second, wanted.first) {
        is_small_rival(second, split.first, cartons, terms)
          and is_small_rival(first, split.second, cartons, terms)
      }
    }

    prove has_match(cheapest, first, second) or has_match(cheapest, second, first)
  }
}

proof fn rival_has_the_items(rival: Plan, items: [Item], cartons: [Carton], terms: Terms) {
  require is_rival(rival, items, cartons, terms)
  claim not items.is_empty()
  claim if rival is :one(only) { is_small_rival(only, items, cartons, terms) }

  parcel = match rival {
    :one(first) | :two(first, _) => first
  }

  prove times_packed(rival, parcel.packing.contents()[0]) > 0
  if rival is :one(only) { prove is_permutation(only.packing.contents(), items) }
}

pub proof fn pieces_add_up(plan: Plan, items: [Item]) {
  require every item: Item { times_packed(plan, item) == items.count_of(item) }
  claim items.size == match plan {
    :one(only) => only.packing.pieces.size
    :two(first, second) => first.packing.pieces.size + second.packing.pieces.size
  }

  packed = match plan {
    :one(only) => only.packing.contents()
    :two(first, second) => first.packing.contents() + second.packing.contents()
  }

  prove is_permutation(packed, items)
}

pub proof fn boxes_add_up(plan: Plan, shelf: [Carton], left: [Carton], terms: Terms) {
  require shelf.all_distinct(it => it.id), can_be_sent(plan, shelf, terms), left.size == shelf.size
  require every at, was in shelf {
    left[at].on_hand == max(0, was.on_hand - boxes_used(plan, was.id))
  }

  claim left.sum(it => it.on_hand)
    == shelf.sum(it => it.on_hand) - (if plan is :one(_) { 1 } else { 2 })

  prove every at, was in shelf { left[at].on_hand == was.on_hand - boxes_used(plan, was.id) }
  prove shelf.sum(it => boxes_used(plan, it.id)) == if plan is :one(_) { 1 } else { 2 }
}
