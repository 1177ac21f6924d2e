// Plain items, boxes and shops for the tests.
import random { Rng }
import ./example { example_shop }
import ./goods { Carton, Fragility, Item, Padding }
import ./measures { Inches, Measured, Ounces, Side }
import ./parcel { Material, Supplies, Terms }
import ./postage { Rate, Zone }
import ./profit { Fees }
import ./services { Delivery, Service }
import ./shop { Order, Shop }

pub const padding = Padding { sturdy: 0.0, delicate: 0.5, fragile: 1.0 }

pub fn item(id: Int, length: Side, width: Side, height: Side) -> Item {
  size = Measured { length, width, height }
  Item { id, name: "Item", size, weight: 16.0, price: 10.0, cost: 2.0 }
}

pub fn carton(id: Int, length: Side, width: Side, height: Side) -> Carton {
  inside = Measured { length, width, height }
  Carton { id, name: "Box", inside, wall: 0.0, weight: 4.0, cost: 1.0, on_hand: 2 }
}

data Lump { low: [Int; 3], high: [Int; 3] }

// The sides of `count` blocks that are known to go in a room, and only just. Each starts as a
// speck, and swells until every face meets a wall or another block. So they may interlock in any
// way.
pub fn snug_blocks(count: Int, room: [Int; 3], edit rng: Rng) -> List<[Int; 3]> {
  var lumps = List<Lump>()
  while lumps.size < count {
    low = [rng.below(room[0]), rng.below(room[1]), rng.below(room[2])]
    speck = Lump { low, high: [low[0] + 1, low[1] + 1, low[2] + 1] }
    if not lumps.has(speck) { lumps.push(speck) }
  }

  var faces = List.filled_by(lumps.size * 6, face => face)
  while not faces.is_empty() {
    pick = rng.below(faces.size)
    (at, axis, is_low) = (faces[pick] / 6, faces[pick] % 3, faces[pick] % 2 == 0)
    step = 1 + rng.below(room[axis].ceil_div(4))
    var grown = lumps[at]
    if is_low { grown.low[axis] -= step } else { grown.high[axis] += step }
    met = lumps.count(
      it => [0, 1, 2].all(a => it.low[a] < grown.high[a] and grown.low[a] < it.high[a])
    )
    if met == 1 and grown.low[axis] >= 0 and grown.high[axis] <= room[axis] {
      lumps[at] = grown
    } else if step == 1 {
      faces.swap_remove(pick)
    }
  }

  lumps.map(it => [it.high[0] - it.low[0], it.high[1] - it.low[1], it.high[2] - it.low[2]])
}

// An item of any weight and fragility that has these sides, in whole inches, once it's padded and
// turned the right way.
pub fn item_to_fill(id: Int, block: [Int; 3], edit rng: Rng) -> Item {
  wrap = rng.below(min(3, block.sorted()[0]))
  is_upright = rng.chance(0.3)
  var sides = block.map(side => inches(side - wrap))
  rng.shuffle(edit sides[..if is_upright { 2 } else { 3 }])
  Item {
    ..item(id, sides[0], sides[1], sides[2]),
    weight: Ounces.units(100 * rng.below(12)),
    fragility: Fragility.all[wrap],
    is_upright,
  }
}

pub fn inches(whole: Int) -> Inches { Inches.units(whole * 100) }

// The rows are out of order on purpose.
pub const rates: List<Rate> = [
  Rate { id: 1, up_to: 5.0, near: 8.0, mid: 9.0, far: 10.0 },
  Rate { id: 2, up_to: 20.0, near: 30.0, mid: 35.0, far: 40.0 },
  Rate { id: 3, up_to: 2.0, near: 5.0, mid: 6.0, far: 7.0 },
]

// A cubic inch of wrap costs a cent and weighs a tenth of an ounce. Fill is about a tenth of that.
pub const supplies = Supplies {
  padding,
  wrap: Material { cost: 17.28, weight: 172.8 },
  fill: Material { cost: 1.72, weight: 17.2 },
  tape: Material { cost: 0.25, weight: 1.0 },
}

pub const post = Service { id: 1, name: "Post", rates, divisor: 200 }

pub const terms = Terms { supplies, services: [post], delivery: Delivery { zone: :mid } }

// A shop that's small enough to work out by hand. Its order is a vase and two books.
pub fn small_shop() -> Shop {
  vase = Item {
    ..item(1, 4.0, 4.0, 6.0),
    name: "Vase",
    weight: 20.0,
    fragility: :fragile,
    is_upright: true,
    price: 40.0,
    cost: 7.0,
  }

  book = Item { ..item(2, 8.0, 5.0, 1.0), name: "Book", weight: 12.0 }

  Shop {
    items: [vase, book],
    cartons: [
      Carton { ..carton(1, 6.0, 6.0, 8.0), name: "Tall", on_hand: 1 },
      Carton { ..carton(2, 8.0, 5.0, 3.0), name: "Flat", cost: 0.6 },
      Carton { ..carton(3, 16.0, 12.0, 10.0), name: "Big", cost: 2.0, weight: 10.0, on_hand: 1 },
    ],
    services: [post],
    supplies,
    fees: Fees { share: 10.0, flat: 0.3 },
    order: Order { quantities: Map.of([1, 2], id => (id, id)), shipping: 12.0 },
  }
}

pub const courier = Service {
  id: 2,
  name: "Courier",
  rates: [
    Rate { id: 1, up_to: 8.0, near: 10.0, mid: 11.0, far: 15.0 },
    Rate { id: 2, up_to: 15.0, near: 13.0, mid: 15.0, far: 20.0 },
    Rate { id: 3, up_to: 30.0, near: 18.0, mid: 22.0, far: 30.0 },
  ],
  divisor: 139,
  days: 2,
  longest_side: 17,
  surcharge: 12.5,
}

pub fn example_with(service: Service) -> Shop {
  var shop = example_shop()
  shop.services.push(service)
  shop
}

pub const flat_rate = Service {
  id: 2,
  name: "Flat rate",
  rates: [Rate { id: 1, up_to: 70.0, near: 17.0, mid: 17.0, far: 17.0 }],
  takes_only_its_own: true,
}

pub const mailer = Carton {
  id: 7,
  name: "Mailer",
  inside: Measured { length: 11.0, width: 8.5, height: 5.5 },
  weight: 6.0,
  cost: 0.0,
  owner: flat_rate.id,
}

pub fn example_with_mailer() -> Shop {
  var shop = example_with(flat_rate)
  shop.cartons.push(mailer)
  shop
}

// The names of the example's items.
pub const mug = "Stoneware mug"
pub const honey = "Jar of honey"
pub const cookbook = "Cookbook"
pub const lampshade = "Linen lampshade"
pub const candlestick = "Candlestick"
pub const cactus = "Potted cactus"
pub const skillet = "Iron skillet"
pub const blanket = "Wool blanket"

// The shop, with just these on order. Each entry is an item's name and its quantity.
pub fn ordering(wanted: [(Str, Int)], take shop: Shop = example_shop(), zone: Zone = :mid) -> Shop {
  shop.order.quantities.clear()
  shop.order.zone = zone
  for (name, count) in wanted {
    id = shop.items.first_where(it => it.name == name)?.id else panic("there's no such item")
    expect shop.set_quantity(id, count)
  }

  shop
}

pub fn one_each(names: [Str]) -> List<(Str, Int)> { names.map(name => (name, 1)) }

pub const prop_it_up = "Less than half of its base is supported. Prop it up with fill."

// The example, as the page saved it before there were services.
pub const older_save: Str = embed "example_v1.json"
