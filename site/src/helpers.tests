// Plain items, boxes and shops for the tests.
import json
import test_tabs { BrowserTab, open_tab, wait }
import ./goods { Carton, Item, Padding }
import ./measures { Measured, Side }
import ./parcel { Material, Supplies, Terms }
import ./postage { Rate }
import ./profit { Fees }
import ./shop { Order, Shop }

pub const padding = Padding { sturdy: 0.0, delicate: 0.5, fragile: 1.0 }

pub fn item(id: Int, length: Side, width: Side, height: Side) -> Item {
  size = Measured { length, width, height }
  Item { id, name: "Item", size, weight: 16.0, price: 10.0, cost: 2.0 }
}

pub fn carton(id: Int, length: Side, width: Side, height: Side) -> Carton {
  inside = Measured { length, width, height }
  Carton { id, name: "Box", inside, wall: 0.0, weight: 4.0, cost: 1.0, on_hand: 2 }
}

// The rows are out of order on purpose.
pub const rates: List<Rate> = [
  Rate { id: 1, up_to: 5.0, near: 8.0, mid: 9.0, far: 10.0 },
  Rate { id: 2, up_to: 20.0, near: 30.0, mid: 35.0, far: 40.0 },
  Rate { id: 3, up_to: 2.0, near: 5.0, mid: 6.0, far: 7.0 },
]

// A cubic inch of wrap costs a cent and weighs a tenth of an ounce. Fill is about a tenth of that.
pub const supplies = Supplies {
  padding,
  wrap: Material { cost: 17.28, weight: 172.8 },
  fill: Material { cost: 1.72, weight: 17.2 },
  tape: Material { cost: 0.25, weight: 1.0 },
}

pub const terms = Terms { supplies, rates, divisor: 200, zone: :mid }

// A shop that's small enough to work out by hand. Its order is a vase and two books.
pub fn small_shop() -> Shop {
  vase = Item {
    ..item(1, 4.0, 4.0, 6.0),
    name: "Vase",
    weight: 20.0,
    fragility: :fragile,
    is_upright: true,
    price: 40.0,
    cost: 7.0,
  }

  book = Item { ..item(2, 8.0, 5.0, 1.0), name: "Book", weight: 12.0 }

  Shop {
    items: [vase, book],
    cartons: [
      Carton { ..carton(1, 6.0, 6.0, 8.0), name: "Tall", on_hand: 1 },
      Carton { ..carton(2, 8.0, 5.0, 3.0), name: "Flat", cost: 0.6 },
      Carton { ..carton(3, 16.0, 12.0, 10.0), name: "Big", cost: 2.0, weight: 10.0, on_hand: 1 },
    ],
    rates,
    divisor: 200,
    supplies,
    fees: Fees { share: 10.0, flat: 0.3 },
    order: Order { quantities: Map.of([1, 2], id => (id, id)), shipping: 12.0 },
  }
}

pub fn finish_search() { wait(50ms) }

pub fn open_shop(shop: Shop = small_shop()) -> BrowserTab {
  tab = open_tab("/")
  tab.store(:local, "shop", json.encode(shop))
  tab.reload()
  finish_search()
  tab
}

// Each entry is a field's label and what to type in it.
pub fn fill_in(tab: BrowserTab, entries: [(Str, Str)]) {
  for (label, text) in entries { tab.type(label, text) }
}
