import ./helpers { carton, item }
import ./parcel { Material, Supplies }

// With these, a plan costs only its postage and a dollar a box.
const free = Material { cost: 0.0, weight: 0.0 }

const terms = Terms {
  ..helpers.terms,
  supplies: Supplies { padding: helpers.padding, wrap: free, fill: free, tape: free },
}

const small = Carton { ..carton(1, 7.0, 7.0, 7.0), name: "Small" }
const long = Carton { ..carton(2, 14.0, 7.0, 7.0), name: "Long" }
const big = Carton { ..carton(3, 14.0, 14.0, 14.0), name: "Big" }
const two_cubes = List.filled(2, item(1, 7.0, 7.0, 7.0))

fn summaries(items: [Item], cartons: [Carton]) -> List<Text> {
  find_plans(items, cartons, terms).map(plan => "{plan.title()} {plan.cost()}")
}

test "two small boxes beat a big one that's charged by size" {
  expect summaries(two_cubes, [small, big])
    == ["Small + Small 14.00", "Big 36.00", "Big + Small 43.00", "Big + Big 72.00"]
}

test "one snug box beats two" {
  expect summaries(two_cubes, [small, long])[..2] == ["Long 10.00", "Small + Small 14.00"]
}

test "a plan uses no more boxes than are on hand" {
  expect summaries(two_cubes, [small]) == ["Small + Small 14.00"]
  expect summaries(two_cubes, [Carton { ..small, on_hand: 1 }]).is_empty()
  expect summaries(two_cubes, [Carton { ..long, on_hand: 0 }]).is_empty()
}

test "the weight is shared out to keep both parcels in the cheapest row" {
  // Only 10 + 18 and 12 + 16 leave each parcel, with its 4 oz box, at exactly 2 lb.
  items = [100, 120, 160, 180].map(tenths => Item {
    ..item(tenths, 1.0, 1.0, 1.0),
    weight: measures.Ounces.units(tenths),
  })

  expect summaries(items, [small]) == ["Small 10.00", "Small + Small 14.00"]
}

test "an order that's too heavy for one parcel can go in two" {
  weights = List.filled(2, Item { ..item(1, 2.0, 2.0, 2.0), weight: 200.0 })
  expect summaries(weights, [small]) == ["Small + Small 72.00"]
}

test "one box wins a tie" {
  expect summaries(two_cubes, [small, Carton { ..long, cost: 5.0 }])[..2]
    == ["Long 14.00", "Small + Small 14.00"]
}

test "there's no plan without items, or without boxes" {
  expect summaries([], [small]).is_empty()
  expect summaries(two_cubes, []).is_empty()
}
