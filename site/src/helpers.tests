// Plain items and boxes for the tests of the rules.
import ./goods { Carton, Item, Padding }
import ./measures { Measured, Side }
import ./parcel { Material, Supplies, Terms }
import ./postage { Rate }

pub const padding = Padding { sturdy: 0.0, delicate: 0.5, fragile: 1.0 }

pub fn item(id: Int, length: Side, width: Side, height: Side) -> Item {
  size = Measured { length, width, height }
  Item { id, name: "Item", size, weight: 16.0, price: 10.0, cost: 2.0 }
}

pub fn carton(id: Int, length: Side, width: Side, height: Side) -> Carton {
  inside = Measured { length, width, height }
  Carton { id, name: "Box", inside, wall: 0.0, weight: 4.0, cost: 1.0, on_hand: 2 }
}

// The rows are out of order on purpose.
pub const rates: List<Rate> = [
  Rate { id: 1, up_to: 5.0, near: 8.0, mid: 9.0, far: 10.0 },
  Rate { id: 2, up_to: 20.0, near: 30.0, mid: 35.0, far: 40.0 },
  Rate { id: 3, up_to: 2.0, near: 5.0, mid: 6.0, far: 7.0 },
]

// A cubic inch of wrap costs a cent and weighs a tenth of an ounce. Fill is about a tenth of that.
pub const supplies = Supplies {
  padding,
  wrap: Material { cost: 17.28, weight: 172.8 },
  fill: Material { cost: 1.72, weight: 17.2 },
  tape: Material { cost: 0.25, weight: 1.0 },
}

pub const terms = Terms { supplies, rates, divisor: 200, zone: :mid }
