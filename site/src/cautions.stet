// What the seller has to watch out for as he puts a piece on others.
import ./goods { Item }
import ./packing { Block, Piece }

// `could_crush` has the fragile items that a piece rests on and outweighs.
pub data Cautions { could_crush: List<Item>, could_topple: Bool }

// `pieces` are all those in the box.
pub fn cautions_for(piece: Piece, pieces: [Piece]) -> Cautions {
  claim are_called_for(result, piece, pieces)

  var could_crush = List<Item>(), supported = 0
  for lower in pieces {
    area = resting_area(piece.space, lower.space)
    supported += area
    is_weaker = lower.item.fragility == :fragile and lower.item.weight < piece.item.weight
    if area > 0 and is_weaker and not could_crush.has(lower.item) { could_crush.push(lower.item) }
  }

  size = piece.space.size()
  is_overhanging = 2 * supported < size.length.units * size.width.units
  could_topple = piece.item.is_upright and piece.space.bottom > 0.0 and is_overhanging
  Cautions { could_crush, could_topple }
}

// In ten-thousandths of a square inch. Pieces never overlap, so no part of a base rests on two.
fn resting_area(upper: Block, lower: Block) -> Int {
  claim result == contact(upper, lower)

  if lower.top != upper.bottom { return 0 }
  length = min(lower.right, upper.right) - max(lower.left, upper.left)
  width = min(lower.front, upper.front) - max(lower.back, upper.back)
  max(length.units, 0) * max(width.units, 0)
}

pub fn Cautions.sentences(self) -> List<Text> {
  claim result.size == Int(not @could_crush.is_empty()) + Int(@could_topple)

  var sentences = List<Text>()
  if not @could_crush.is_empty() {
    names = @could_crush.map(item => item.name).join(", ")
    sentences.push("It rests on something lighter and fragile: {names}. Add padding between them.")
  }

  if @could_topple {
    sentences.push("Less than half of its base is supported. Prop it up with fill.")
  }

  sentences
}

// Each item that's at risk is named once, and no other is. Exactly half of a base is enough.
pub spec fn are_called_for(cautions: Cautions, piece: Piece, pieces: [Piece]) -> Bool {
  space = piece.space
  base = (space.right.units - space.left.units) * (space.front.units - space.back.units)
  supported = pieces.sum(lower => contact(space, lower.space))
  cautions.could_topple == (piece.item.is_upright and space.bottom > 0.0 and 2 * supported < base)
    and every item: Item {
      is_under = any lower in pieces { lower.item == item and contact(space, lower.space) > 0 }
      is_at_risk = is_under and item.fragility == :fragile and item.weight < piece.item.weight
      cautions.could_crush.count_of(item) == Int(is_at_risk)
    }
}

// The area over which the bottom of one space meets the top of another.
spec fn contact(upper: Block, lower: Block) -> Int {
  along = min(upper.right.units, lower.right.units) - max(upper.left.units, lower.left.units)
  across = min(upper.front.units, lower.front.units) - max(upper.back.units, lower.back.units)
  if upper.bottom == lower.top and along > 0 and across > 0 { along * across } else { 0 }
}
