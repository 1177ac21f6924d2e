// The definitions and lemmas that only plans.stet's proofs use.
part of plans

// Any parcel of these items, if they're few enough that the search has to match it.
spec fn is_small_rival(rival: Parcel, items: [Item], cartons: [Carton], terms: Terms) -> Bool {
  items.size <= 5
    and has_no_repeats(terms.rates)
    and is_permutation(rival.packing.contents(), items)
    and is_made_from(rival, cartons, terms)
}

spec fn is_as_good(parcel: Parcel, rival: Parcel) -> Bool {
  parcel.packing.carton == rival.packing.carton and parcel.cents() <= rival.cents()
}
