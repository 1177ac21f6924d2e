// The shop that a first visit starts with, so that there's something to see. Its rates are made up.
import ./goods { Carton, Fragility, Item, Padding, Stock }
import ./measures { Measured, Price, Side, Weight }
import ./parcel { Material, Supplies }
import ./postage { Rate, Zone }
import ./profit { Fees }
import ./services { Service }
import ./shop { Order, Shop }

table Ware | title: Str | size: Measured | weight: Weight | care: Fragility | price: Price
    | cost: Price {
  mug    | "Stoneware mug"   | sides(4.75, 3.5, 4.0)   | 14.0 | :fragile  | 24.0 | 6.0
  honey  | "Jar of honey"    | sides(3.0, 3.0, 5.0)    | 22.0 | :delicate | 14.0 | 5.0
  book   | "Cookbook"        | sides(10.0, 8.0, 1.25)  | 34.0 | :sturdy   | 18.0 | 3.0
  shade  | "Linen lampshade" | sides(10.0, 10.0, 7.0)  | 9.0  | :delicate | 38.0 | 9.0
  brass  | "Candlestick"     | sides(3.0, 3.0, 9.0)    | 19.0 | :delicate | 22.0 | 4.0
  cactus | "Potted cactus"   | sides(4.0, 4.0, 6.0)    | 17.0 | :fragile  | 16.0 | 4.5
  pan    | "Iron skillet"    | sides(15.5, 10.25, 2.0) | 82.0 | :sturdy   | 45.0 | 12.0
  throw  | "Wool blanket"    | sides(13.0, 11.0, 4.0)  | 40.0 | :sturdy   | 60.0 | 20.0
}

table Shelf | title: Str | inside: Measured           | weight: Weight | cost: Price | on_hand: Stock {
  cube      | "Cube"     | sides(6.75, 6.75, 6.75)    | 4.0            | 0.55        | 12
  book      | "Book box" | sides(11.75, 8.75, 3.75)   | 5.5            | 0.7         | 8
  small     | "Small"    | sides(11.75, 10.75, 7.75)  | 8.0            | 0.9         | 6
  medium    | "Medium"   | sides(11.75, 11.75, 8.75)  | 11.0           | 1.15        | 5
  flat      | "Flat"     | sides(16.75, 12.75, 6.75)  | 14.0           | 1.4         | 3
  large     | "Large"    | sides(17.75, 14.75, 12.75) | 22.0           | 2.1         | 2
}

fn sides(length: Side, width: Side, height: Side) -> Measured { Measured { length, width, height } }

fn Ware.item(self) -> Item {
  Item {
    id: Int(self) + 1,
    name: @title,
    size: @size,
    weight: @weight,
    fragility: @care,
    is_upright: self is :honey | :cactus,
    price: @price,
    cost: @cost,
  }
}

fn Shelf.carton(self) -> Carton {
  Carton {
    id: Int(self) + 1,
    name: @title,
    inside: @inside,
    weight: @weight,
    cost: @cost,
    on_hand: @on_hand,
  }
}

pub const rates: List<Rate> = [
  Rate { id: 1, up_to: 0.5, near: 5.1, mid: 5.5, far: 6.1 },
  Rate { id: 2, up_to: 1.0, near: 6.4, mid: 7.1, far: 8.2 },
  Rate { id: 3, up_to: 2.0, near: 7.2, mid: 8.3, far: 10.4 },
  Rate { id: 4, up_to: 3.0, near: 7.9, mid: 9.4, far: 12.3 },
  Rate { id: 5, up_to: 5.0, near: 8.9, mid: 11.2, far: 15.1 },
  Rate { id: 6, up_to: 8.0, near: 10.3, mid: 13.4, far: 19.2 },
  Rate { id: 7, up_to: 12.0, near: 12.6, mid: 17.9, far: 25.8 },
  Rate { id: 8, up_to: 16.0, near: 14.9, mid: 23.5, far: 33.6 },
  Rate { id: 9, up_to: 20.0, near: 16.8, mid: 28.7, far: 41.5 },
  Rate { id: 10, up_to: 30.0, near: 19.4, mid: 36.2, far: 56.9 },
  Rate { id: 11, up_to: 50.0, near: 34.5, mid: 58.4, far: 88.0 },
]

const standard_id = 1

// Whether this row still has the price that it came with. Standard's rows are known by their ids,
// which is why one whose weight was changed keeps the warning. A copy in another service has an id
// of its own, so there it's known by its weight.
pub fn is_made_up(rate: Rate, service_id: Int, zone: Zone) -> Bool {
  rates.any(it => {
    is_same_row = if service_id == standard_id { it.id == rate.id } else { it.up_to == rate.up_to }
    is_same_row and it.to(zone) == rate.to(zone)
  })
}

pub fn example_shop() -> Shop {
  Shop {
    items: Ware.all.map(ware => ware.item()),
    cartons: Shelf.all.map(shelf => shelf.carton()),
    services: [Service { id: standard_id, name: "Standard", rates }],
    supplies: Supplies {
      padding: Padding { sturdy: 0.1, delicate: 0.5, fragile: 1.0 },
      wrap: Material { cost: 2.4, weight: 8.0 },
      fill: Material { cost: 0.6, weight: 10.0 },
      tape: Material { cost: 0.25, weight: 0.5 },
    },
    fees: Fees { share: 9.5, flat: 0.45 },
    order: example_order(),
  }
}

fn example_order() -> Order {
  var order = Order { buyer: "Dana Whitlock", shipping: 25.0 }
  for ware in [Ware.mug, :mug, :honey, :book, :shade] {
    order.quantities.get_or_insert(ware.item().id, 0) += 1
  }

  order
}
