import random
import ./helpers { carton, inches, item, item_to_fill, snug_blocks }
import ./measures { Percent, Pounds }
import ./parcel { Material, Supplies }
import ./postage { Rate }
import ./services { Days, Delivery, LongestSide, Service, Surcharge }

// With these, a plan costs only its postage and a dollar a box.
const free = Material { cost: 0.0, weight: 0.0 }

const terms = Terms {
  ..helpers.terms,
  supplies: Supplies { padding: helpers.padding, wrap: free, fill: free, tape: free },
}

const small = Carton { ..carton(1, 7.0, 7.0, 7.0), name: "Small" }
const long = Carton { ..carton(2, 14.0, 7.0, 7.0), name: "Long" }
const big = Carton { ..carton(3, 14.0, 14.0, 14.0), name: "Big" }
const two_cubes = List.filled(2, item(1, 7.0, 7.0, 7.0))

fn summaries(items: [Item], cartons: [Carton]) -> List<Text> {
  find_plans(items, cartons, terms).map(plan => "{plan.title()} {plan.cost()}")
}

test "two small boxes beat a big one that's charged by size" {
  expect summaries(two_cubes, [small, big])
    == ["Small + Small 14.00", "Big 36.00", "Big + Small 43.00", "Big + Big 72.00"]
}

test "one snug box beats two" {
  expect summaries(two_cubes, [small, long])[..2] == ["Long 10.00", "Small + Small 14.00"]
}

test "a plan uses no more boxes than are on hand" {
  expect summaries(two_cubes, [small]) == ["Small + Small 14.00"]
  expect summaries(two_cubes, [Carton { ..small, on_hand: 1 }]).is_empty()
  expect summaries(two_cubes, [Carton { ..long, on_hand: 0 }]).is_empty()
}

test "the weight is shared out to keep both parcels in the cheapest row" {
  // Only 10 + 18 and 12 + 16 leave each parcel, with its 4 oz box, at exactly 2 lb.
  items = [100, 120, 160, 180].map(tenths => Item {
    ..item(tenths, 1.0, 1.0, 1.0),
    weight: measures.Ounces.units(tenths),
  })

  expect summaries(items, [small]) == ["Small 10.00", "Small + Small 14.00"]
}

test "an order that's too heavy for one parcel can go in two" {
  weights = List.filled(2, Item { ..item(1, 2.0, 2.0, 2.0), weight: 200.0 })
  expect summaries(weights, [small]) == ["Small + Small 72.00"]
}

test "an order with too many splits to try can still fill two boxes" {
  tiles = List.filled_by(14, at => item(at + 1, 7.0, 7.0, 1.0))
  expect summaries(tiles, [small]) == ["Small + Small 72.00"]
}

test "one box wins a tie" {
  expect summaries(two_cubes, [small, Carton { ..long, cost: 5.0 }])[..2]
    == ["Long 14.00", "Small + Small 14.00"]
}

test "there's no plan without items, or without boxes" {
  expect summaries([], [small]).is_empty()
  expect summaries(two_cubes, []).is_empty()
}

// A slow model of the cheapest plan, in cents. It's for whole inches, and boxes of up to 64 cubic
// inches, so that a space can be a bit for each inch that it takes.
fn least_cost(items: [Item], cartons: [Carton], offered: Terms) -> Int? {
  var costs = List<Int>()
  for share in 0..1 << items.size {
    var first = List<Item>(), second = List<Item>()
    for at, it in items {
      if (share >> at) & 1 == 0 { first.push(it) } else { second.push(it) }
    }

    for one in cartons {
      if one.on_hand == 0 or first.is_empty() { continue }
      cost = cost_in(one, first, offered) else continue
      if second.is_empty() { costs.push(cost) }
      for other in cartons {
        if second.is_empty() or other.on_hand < (if other == one { 2 } else { 1 }) { continue }
        costs.push(cost + (cost_in(other, second, offered) else continue))
      }
    }
  }

  costs.min()
}

fn cost_in(box: Carton, items: [Item], offered: Terms) -> Int? {
  if not can_all_go(items.map(it => spaces_for(it, box))) { return none }
  postages = offered.services.filter_map(it => postage_by(it, box, items, offered.delivery))
  box.cost.units + try postages.min()
}

// The box has no walls, and its packaging weighs nothing.
fn postage_by(service: Service, box: Carton, items: [Item], asked: Delivery) -> Int? {
  sides = [box.inside.length, box.inside.width, box.inside.height].map(it => it.units / 100)
  if asked.send_by is not none and asked.send_by != service.id { return none }
  if asked.within is some(most) and (try service.days) > most { return none }
  if box.owner != service.id and (box.owner is not none or service.takes_only_its_own) {
    return none
  }

  if service.longest_side is some(most) and sides.any(side => side > most) { return none }

  real = box.weight.units + items.sum(it => it.weight.units)
  by_size = (sides[0] * sides[1] * sides[2] * 160).ceil_div(service.divisor)
  rows = service.rates.sorted_by(it => it.up_to.units)
  row = try rows.first_where(it => it.up_to.units * 16 >= max(real, by_size) * 10)
  exact = row.mid.units * (10_000 + (service.surcharge?.units else 0))
  exact / 10_000 + Int(exact % 10_000 >= 5000)
}

// Tries every space for every item, beginning with the item that has the fewest.
fn can_all_go(spaces: [List<u64>]) -> Bool {
  sorted = spaces.sorted_by(it => it.size)
  fewest = sorted.first() else return true
  fewest.any(taken => can_all_go(sorted[1..].map(it => it.filter(space => space & taken == 0))))
}

fn spaces_for(thing: Item, box: Carton) -> List<u64> {
  room = [box.inside.length, box.inside.width, box.inside.height].map(it => it.units / 100)
  bare = [thing.size.length, thing.size.width, thing.size.height]
  sides = bare.map(it => it.units / 100 + Int(thing.fragility))
  var spaces = List<u64>()
  for turn in [[0, 1, 2], [1, 0, 2], [0, 2, 1], [2, 0, 1], [1, 2, 0], [2, 1, 0]] {
    if thing.is_upright and turn[2] != 2 { continue }
    (length, width, height) = (sides[turn[0]], sides[turn[1]], sides[turn[2]])
    for corner in cells(room, room[0] - length + 1, room[1] - width + 1, room[2] - height + 1) {
      var space: u64 = 0
      for cell in cells(room, length, width, height) { space |= u64(1) << (corner + cell) }
      if not spaces.has(space) { spaces.push(space) }
    }
  }

  spaces
}

// The numbers of the cubic inches in a block that's in the room's first corner.
fn cells(room: [Int], length: Int, width: Int, height: Int) -> List<Int> {
  var found = List<Int>()
  for z in 0..height {
    for y in 0..width {
      for x in 0..length { found.push((z * room[1] + y) * room[0] + x) }
    }
  }

  found
}

test "an order of up to five pieces gets the cheapest plan that exists" (seed: u32) {
  var rng = random.new(seed)
  for count in [rng.between(1, 4), 5, 5] {
    var rooms = [[4, 4, 4], [5, 4, 3], [3, 4, 5], [6, 5, 2], [8, 8, 1], [7, 1, 9], [3, 3, 3]]
    rng.shuffle(edit rooms)
    var cartons = List<Carton>(), items = List<Item>()
    for at, room in rooms[..3] {
      box = carton(at + 1, inches(room[0]), inches(room[1]), inches(room[2]))
      cartons.push(Carton { ..box, cost: Usd.units(rng.below(900)), on_hand: rng.below(4) })
    }

    // They fit the first box, unless one gives way to a copy of another.
    for at, block in snug_blocks(count, rooms[0], edit rng) {
      is_copy = at > 0 and rng.chance(0.15)
      items.push(if is_copy { items[at - 1] } else { item_to_fill(at + 1, block, edit rng) })
    }

    expect find_plans(items, cartons, terms).first()?.cost().units
      == least_cost(items, cartons, terms)
  }
}

// Prices are from a short list, so that services often tie.
fn any_service(id: Int, edit rng: random.Rng) -> Service {
  var rates = List<Rate>()
  for pounds in [9, 1, 30, 4] {
    if rng.chance(0.3) { continue }
    mid = Usd.units(404 * rng.between(1, 4))
    rates.push(Rate { id: pounds, up_to: Pounds.units(pounds * 100), near: 0.0, mid, far: 0.0 })
  }

  Service {
    id,
    name: "Service {id}",
    rates,
    divisor: [5, 20, 166][rng.below(3)],
    days: Days.of(rng.below(4)),
    longest_side: if rng.chance(0.4) { LongestSide.of(rng.between(3, 8)) } else { none },
    surcharge: if rng.chance(0.4) { Surcharge.of(Percent.units(1250)) } else { none },
    takes_only_its_own: rng.chance(0.2),
  }
}

test "a small order gets the cheapest plan over any services, each parcel by the best" (seed: u32) {
  var rng = random.new(seed)
  var services = List<Service>(), cartons = List<Carton>(), items = List<Item>()
  for id in [3, 1, 4, 2] { services.push(any_service(id, edit rng)) }
  rooms = [[4, 4, 4], [3, 5, 4], [2, 5, 6], [8, 8, 1]]
  for at, room in rooms {
    box = carton(at + 1, inches(room[0]), inches(room[1]), inches(room[2]))
    cartons.push(Carton { ..box, owner: if rng.chance(0.3) { 1 + rng.below(4) } else { none } })
  }

  for at, block in snug_blocks(1 + rng.below(5), rooms[rng.below(3)], edit rng) {
    items.push(item_to_fill(at + 1, block, edit rng))
  }

  delivery = Delivery {
    zone: :mid,
    send_by: if rng.chance(0.2) { 1 + rng.below(4) } else { none },
    within: if rng.chance(0.3) { Days.of(1 + rng.below(3)) } else { none },
  }

  offered = Terms { ..terms, services, delivery }
  plans = find_plans(items, cartons, offered)
  expect plans.first()?.cost().units == least_cost(items, cartons, offered)
  for parcel in plans.flat_map(plan => plan.parcels()) {
    (box, inside) = (parcel.packing.carton, parcel.packing.items())
    takers = services.filter_map(it => (try postage_by(it, box, inside, delivery), it))
    (postage, best) = takers.sorted_by(it => (it.0, it.1.days.map(days => Int(days)) else 61))[0]
    expect parcel.quote.service_id == best.id and parcel.quote.postage.units == postage
  }
}
