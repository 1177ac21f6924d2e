// A packing as a person follows it: numbered steps, a layer at a time.
import ./measures { Inches, plain }
import ./packing { Block, Packing, Piece }

pub data Step { key number: Int, piece: Piece, padding: Inches }

// Each layer is read like a page, from the back left corner.
pub fn steps_of(packing: Packing) -> List<Step> {
  claim is_permutation(result.map(step => step.piece), packing.pieces)

  pieces = packing.pieces.sorted_by(it => (it.layer, it.space.back, it.space.left))
  var steps = List<Step>()
  for at, piece in pieces {
    steps.push(Step { number: at + 1, piece, padding: packing.padding.around(piece.item) })
  }

  steps
}

// Where the item itself is, inside its padding.
pub fn Step.bare(self) -> Block {
  space = @piece.space
  Block {
    left: space.left + @padding,
    right: space.right - @padding,
    back: space.back + @padding,
    front: space.front - @padding,
    bottom: space.bottom + @padding,
    top: space.top - @padding,
  }
}

pub fn Step.instruction(self) -> Text {
  wrap = if @padding == 0.0 { "no wrap" } else { "{plain(@padding)} in of wrap" }
  "{@pose()}, {plain(@bare().size().height)} in tall, {wrap}"
}

// An item that's been tipped over is described by how it looks, since that depends on its shape.
fn Step.pose(self) -> Str {
  if @piece.item.is_upright { return "Keep upright" }
  if @piece.turn.face == :base { return "Right way up" }

  size = @bare().size()
  if size.height <= min(size.length, size.width) { return "Lying down" }
  if size.height > max(size.length, size.width) { "On its end" } else { "On its side" }
}
