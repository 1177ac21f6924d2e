// Boxes that are filled by hand or at random, without the search, for the tests of what describes
// and draws a packing.
import random { Rng }
import ./goods { Carton, Item }
import ./helpers { carton, inches, item_to_fill, padding }
import ./measures { Inches }
import ./packing { Move, Packing, Turn }

pub const as_it_is = Turn { face: :base, is_crosswise: false }

// Lowers each item against the back wall, at its distance from the left one.
pub fn lowered(row: [(Item, Turn, Inches)]) -> Packing {
  var packing = Packing(carton(1, 60.0, 30.0, 30.0), padding)
  for (item, turn, left) in row { expect packing.lower(item, Move { left, back: 0.0, turn }) }

  packing
}

// Items of any weight and fragility, which all have the same name. Padded, their sides are from 3
// to 5 inches.
pub fn random_kinds(count: Size, edit rng: Rng) -> List<Item> {
  List.filled_by(count, id => item_to_fill(id, [3 + rng.below(3), 4, 3 + id % 2], edit rng))
}

// Drops `count` pieces from `draw`, each less than `reach` inches from the left and back walls.
// They all have to go in, unless `may_miss`. Then another is drawn, until the box seems full.
pub fn random_heap(
  box: Carton,
  edit rng: Rng,
  draw: fn(edit Rng) -> (Item, Turn),
  count: Int = 40,
  reach: Int = 20,
  may_miss: Bool = false,
) -> Packing {
  var packing = Packing(box, padding)
  while packing.pieces.size < count {
    (item, turn) = draw(edit rng)
    move = Move { left: inches(rng.below(reach)), back: inches(rng.below(reach)), turn }
    if packing.lower(item, move) { continue }
    expect may_miss
    if rng.chance(0.001) { break }
  }

  packing
}
