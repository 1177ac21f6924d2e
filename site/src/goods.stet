// The things that the seller sells, and what he has to pack them with.
import fields { Fields }
import json { Json }
import ./measures { Dimensions, Inches, Measured, Price, Weight }

pub type Name = Text where not it.is_blank(), "Enter a name."
pub type Thickness = Inches where 0.0 <= it <= 12.0, "Enter from 0 to 12 inches."
pub type Stock = Int where it >= 0, "Enter 0 or more."

pub table Fragility | label: Str {
  sturdy            | "Sturdy"
  delicate          | "Delicate"
  fragile           | "Fragile"
}

// `cost` is what the seller paid for it. An id of 0 means that it hasn't been saved yet.
pub data Item {
  key id: Int = 0,
  name: Name,
  size: Measured,
  weight: Weight,
  fragility: Fragility = :sturdy,
  is_upright: Bool = false,
  price: Price,
  cost: Price = 0.0,
}

pub Item is Json
pub Item is Fields

pub fn Item.volume(self) -> Int { @size.dimensions().volume() }

// One size of box. The page calls it a box, but that name is taken in Stet. `owner` is the id of
// the service that it belongs to.
pub data Carton {
  key id: Int = 0,
  name: Name,
  inside: Measured,
  wall: Thickness = 0.12,
  weight: Weight,
  cost: Price,
  on_hand: Stock = 1,
  owner: Int? = none,
}

pub Carton is Json
pub Carton is Fields

pub fn Carton.outside(self) -> Dimensions {
  claim result.length.units == @inside.length.units + 2 * @wall.units
  claim result.width.units == @inside.width.units + 2 * @wall.units
  claim result.height.units == @inside.height.units + 2 * @wall.units

  @inside.dimensions().grown_by(@wall)
}

// How thickly an item is wrapped on every side.
pub data Padding { sturdy: Thickness, delicate: Thickness, fragile: Thickness }

pub fn Padding.around(self, item: Item) -> Thickness {
  claim if item.fragility == :sturdy { result == @sturdy }
  claim if item.fragility == :delicate { result == @delicate }
  claim if item.fragility == :fragile { result == @fragile }

  match item.fragility {
    :sturdy => @sturdy
    :delicate => @delicate
    :fragile => @fragile
  }
}

pub fn Item.padded(self, padding: Padding) -> Dimensions {
  @size.dimensions().grown_by(padding.around(self))
}

pub spec fn bare_bulk(items: [Item]) -> Int { items.sum(item => item.size.bulk(0.0)) }

pub spec fn padded_bulk(items: [Item], padding: Padding) -> Int {
  items.sum(item => item.size.bulk(padding.around(item)))
}

pub proof fn padding_adds_bulk(items: [Item], padding: Padding) {
  claim bare_bulk(items) <= padded_bulk(items, padding)
}
