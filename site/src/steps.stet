// A packing as a person follows it: numbered steps, a layer at a time.
import ./cautions { Cautions, are_called_for, cautions_for }
import ./goods { Item }
import ./measures { Inches, plain }
import ./packing { Block, Packing, Piece }

pub data Step { key number: Int, piece: Piece, padding: Inches, cautions: Cautions }

// Each layer is read like a page, from the back left corner.
pub fn steps_of(packing: Packing) -> List<Step> {
  claim is_permutation(result.map(step => step.piece), packing.pieces)
  claim every at, step in result { step.number == at + 1 }
  claim every step in result { step.padding == packing.padding.around(step.piece.item) }
  claim every step in result { is_true_to_size(step.bare(), step.piece.item) }
  claim every step in result { are_called_for(step.cautions, step.piece, packing.pieces) }

  // Following the numbers never means sliding a piece under one that's already in.
  claim every later in 0..result.size {
    every earlier in 0..later { can_follow(result[later].piece, result[earlier].piece) }
  }

  pieces = packing.pieces.sorted_by(it => (it.layer, it.space.back, it.space.left))
  var steps = List<Step>()
  for at, piece in pieces {
    padding = packing.padding.around(piece.item)
    cautions = cautions_for(piece, packing.pieces)
    steps.push(Step { number: at + 1, piece, padding, cautions })
  }

  steps
}

// The block has the item's own three sides, and an upright item's height is still its height.
spec fn is_true_to_size(block: Block, item: Item) -> Bool {
  x = block.right.units - block.left.units
  y = block.front.units - block.back.units
  z = block.top.units - block.bottom.units
  sides = (item.size.length.units, item.size.width.units, item.size.height.units)
  is_tipped = sides == (x, z, y) or sides == (y, z, x) or sides == (z, x, y) or sides == (z, y, x)
  sides == (x, y, z) or sides == (y, x, z) or (is_tipped and not item.is_upright)
}

spec fn can_follow(later: Piece, earlier: Piece) -> Bool {
  if later.space.shares_floor(earlier.space) {
    earlier.space.top <= later.space.bottom and earlier.layer < later.layer
  }
}

// Where the item itself is, inside its padding.
pub fn Step.bare(self) -> Block {
  spec outer = @piece.space
  claim result.left - outer.left == @padding and outer.right - result.right == @padding
  claim result.back - outer.back == @padding and outer.front - result.front == @padding
  claim result.bottom - outer.bottom == @padding and outer.top - result.top == @padding

  space = @piece.space
  Block {
    left: space.left + @padding,
    right: space.right - @padding,
    back: space.back + @padding,
    front: space.front - @padding,
    bottom: space.bottom + @padding,
    top: space.top - @padding,
  }
}

pub fn Step.instruction(self) -> Text {
  wrap = if @padding == 0.0 { "no wrap" } else { "{plain(@padding)} in of wrap" }
  "{@pose()}, {plain(@bare().size().height)} in tall, {wrap}"
}

// Whether they're pieces of one item that go in the same way, though they may be spun differently.
pub fn Step.is_like(self, other: Step) -> Bool {
  @piece.item == other.piece.item
    and @pose() == other.pose()
    and @bare().size().height == other.bare().size().height
    and @padding == other.padding
}

// An item that's been tipped over is described by how it looks, since that depends on its shape.
pub fn Step.pose(self) -> Str {
  if @piece.item.is_upright { return "Keep upright" }
  if @piece.turn.face == :base { return "Right way up" }

  size = @bare().size()
  if size.height <= min(size.length, size.width) { return "Lying down" }
  if size.height > max(size.length, size.width) { "On its end" } else { "On its side" }
}
