// Plain items and boxes for the tests of the rules.
import ./goods { Carton, Item, Padding }
import ./measures { Measured, Side }

pub const padding = Padding { sturdy: 0.0, delicate: 0.5, fragile: 1.0 }

pub fn item(id: Int, length: Side, width: Side, height: Side) -> Item {
  size = Measured { length, width, height }
  Item { id, name: "Item", size, weight: 16.0, price: 10.0, cost: 2.0 }
}

pub fn carton(id: Int, length: Side, width: Side, height: Side) -> Carton {
  inside = Measured { length, width, height }
  Carton { id, name: "Box", inside, wall: 0.0, weight: 4.0, cost: 1.0, on_hand: 2 }
}
