// The rules of an arrangement. A piece gets into a box in only one way: it's lowered from above
// until it lands. The search that chooses where to lower it can't break any rule here.
import ./goods { Carton, Item, Padding, padded_bulk }
import ./measures { Dimensions, Inches, Measured }

// Which of an item's faces is down.
pub type Face = base | side | end

// One of the six ways to set an item down square to the box.
pub data Turn { face: Face, is_crosswise: Bool }

pub fn Turn.apply(self, size: Dimensions) -> Dimensions {
  (along, across, height) = match @face {
    :base => (size.length, size.width, size.height)
    :side => (size.length, size.height, size.width)
    :end => (size.height, size.width, size.length)
  }

  if @is_crosswise { return Dimensions { length: across, width: along, height } }
  Dimensions { length: along, width: across, height }
}

pub spec fn Turn.suits(self, item: Item) -> Bool { @face == :base or not item.is_upright }

// A space in a box, measured from the left back corner of its floor.
pub data Block {
  left: Inches,
  right: Inches,
  back: Inches,
  front: Inches,
  bottom: Inches,
  top: Inches,
}

pub fn Block.size(self) -> Dimensions {
  Dimensions { length: @right - @left, width: @front - @back, height: @top - @bottom }
}

pub spec fn Block.bulk(self) -> Int {
  (@right.units - @left.units) * (@front.units - @back.units) * (@top.units - @bottom.units)
}

// Whether one would cover part of the other, seen from above.
pub fn Block.shares_floor(self, other: Block) -> Bool {
  @left < other.right and other.left < @right and @back < other.front and other.back < @front
}

// An item in its place. `space` includes its padding. A piece on the floor is in layer 1, and any
// other is in the layer after the last one that it lies over.
pub data Piece { item: Item, turn: Turn, space: Block, layer: Int }

// These claims also say what the search has to find, so one that rules out a real way to pack would
// weaken that proof. The claims on layers don't, since any packing can be listed from the bottom
// up.
pub type Packing {
  pub readonly carton: Carton,
  pub readonly padding: Padding,
  pub readonly pieces: List<Piece>,
}
  claim every piece in @pieces { has_room_for_padding(piece, @padding) }
  claim every piece in @pieces { is_inside(piece.space, @carton.inside) }
  claim every piece in @pieces {
    if piece.item.is_upright { stands_upright(piece, @padding) }
  }
  claim every later in 0..@pieces.size {
    every earlier in 0..later { are_apart(@pieces[earlier].space, @pieces[later].space) }
  }
  // Packing by layers never puts a piece under one that's already in, and no piece hides another
  // in the drawing of their layer.
  claim every later in 0..@pieces.size {
    every earlier in 0..later { is_layered(@pieces[earlier], @pieces[later]) }
  }
  claim every piece in @pieces { piece.layer >= 1 }
  // No layer is skipped.
  claim every piece in @pieces {
    piece.layer == 1 or any lower in @pieces { lower.layer == piece.layer - 1 }
  }

// The space has the item's three sides in some order, each with padding at both ends.
spec fn has_room_for_padding(piece: Piece, padding: Padding) -> Bool {
  (space, size, pad) = (piece.space, piece.item.size, 2 * padding.around(piece.item).units)
  x = space.right.units - space.left.units - pad
  y = space.front.units - space.back.units - pad
  z = space.top.units - space.bottom.units - pad
  sides = (size.length.units, size.width.units, size.height.units)
  sides == (x, y, z)
    or sides == (x, z, y)
    or sides == (y, x, z)
    or sides == (y, z, x)
    or sides == (z, x, y)
    or sides == (z, y, x)
}

spec fn is_inside(space: Block, inside: Measured) -> Bool {
  space.left >= 0.0
    and space.right <= inside.length
    and space.back >= 0.0
    and space.front <= inside.width
    and space.bottom >= 0.0
    and space.top <= inside.height
}

spec fn stands_upright(piece: Piece, padding: Padding) -> Bool {
  padded_height = piece.item.size.height.units + 2 * padding.around(piece.item).units
  piece.turn.face == :base and piece.space.top.units - piece.space.bottom.units == padded_height
}

pub spec fn are_apart(a: Block, b: Block) -> Bool {
  a.right <= b.left
    or b.right <= a.left
    or a.front <= b.back
    or b.front <= a.back
    or a.top <= b.bottom
    or b.top <= a.bottom
}

spec fn is_layered(earlier: Piece, later: Piece) -> Bool {
  (a, b) = (earlier.space, later.space)
  a.right <= b.left
    or b.right <= a.left
    or a.front <= b.back
    or b.front <= a.back
    or (a.top <= b.bottom and earlier.layer < later.layer)
}

pub fn Packing.new(carton: Carton, padding: Padding) -> Packing {
  Packing { carton, padding, pieces: [] }
}

pub fn Packing.items(self) -> List<Item> { @pieces.map(piece => piece.item) }

// The same for a spec function, which shouldn't call code that builds a list.
pub spec fn Packing.contents(self) -> List<Item> { @pieces.map(piece => piece.item) }

// A claim about `every packing: Packing` covers all that keep the rules above, even with pieces in
// midair, and not just those that `lower` could build. So this is what it means for items to fit.
pub spec fn Packing.is_of(self, items: [Item], carton: Carton, padding: Padding) -> Bool {
  is_permutation(@contents(), items) and @carton == carton and @padding == padding
}

pub fn Packing.layer_count(self) -> Int {
  // Drawing the layers from 1 to this leaves out no piece, and doesn't end on an empty one.
  claim every piece in @pieces { 1 <= piece.layer <= result }
  claim if @pieces.is_empty() {
    result == 0
  } else {
    any piece in @pieces { piece.layer == result }
  }

  @pieces.map(piece => piece.layer).max() else 0
}

// Where to lower an item, and which way round.
pub data Move { left: Inches, back: Inches, turn: Turn }

// Lowered here, something of this size would be within the walls, and stop below the rim.
pub spec fn Packing.can_take(self, size: Dimensions, left: Inches, back: Inches) -> Bool {
  (right, front) = (left + size.length, back + size.width)
  inside = @carton.inside
  0.0 <= left
    and right <= inside.length
    and 0.0 <= back
    and front <= inside.width
    and size.height <= inside.height
    and every piece in @pieces {
      under = piece.space
      if under.left < right and left < under.right and under.back < front and back < under.front {
        under.top + size.height <= inside.height
      }
    }
}

// The space is on the floor, or on a piece.
pub spec fn Packing.supports(self, space: Block) -> Bool {
  space.bottom == 0.0 or any piece in @pieces {
    piece.space.shares_floor(space) and piece.space.top == space.bottom
  }
}

// The space that something of this size comes to rest in, or none if it would stick out of the box.
pub fn Packing.landing(self, size: Dimensions, left: Inches, back: Inches) -> Block? {
  claim (result is not none) == @can_take(size, left, back)
  claim if result is some(space) {
    space.left == left and space.back == back and @supports(space)
  }

  claim if result is some(space) { space.size() == size and is_inside(space, @carton.inside) }
  claim if result is some(space) {
    every piece in @pieces {
      if piece.space.shares_floor(space) { piece.space.top <= space.bottom }
    }
  }

  inside = @carton.inside
  (right, front) = (left + size.length, back + size.width)
  if left < 0.0 or back < 0.0 or right > inside.length or front > inside.width { return none }

  shadow = Block { left, right, back, front, bottom: 0.0, top: 0.0 }
  var bottom: Inches = 0.0
  for piece in @pieces {
    if piece.space.shares_floor(shadow) { bottom = max(bottom, piece.space.top) }
  }

  top = bottom + size.height
  if top > inside.height { return none }
  Block { ..shadow, bottom, top }
}

// Wraps the item and lowers it in. Returns false, and changes nothing, if that would break a rule.
pub fn Packing.lower(edit self, item: Item, move: Move) -> Bool {
  spec size = move.turn.apply(item.padded(old @padding))
  claim result == (move.turn.suits(item) and (old self).can_take(size, move.left, move.back))
  claim if result {
    @pieces.size == old @pieces.size + 1
      and @pieces[..@pieces.size - 1] == old @pieces
      and @pieces.last() is some(Piece { space, .. })
      and space.left == move.left
      and space.back == move.back
      and space.size() == size
      and (old self).supports(space)
  } else {
    identical(self, old self)
  }

  claim @items() == if result { old @items() + [item] } else { old @items() }
  claim @carton == old @carton and @padding == old @padding

  if item.is_upright and move.turn.face != :base { return false }
  space = @landing(move.turn.apply(item.padded(@padding)), move.left, move.back) else return false
  @pieces.push(Piece { item, turn: move.turn, space, layer: @last_layer_under(space) + 1 })
  true
}

fn Packing.last_layer_under(self, space: Block) -> Int {
  claim result == 0 or any piece in @pieces { piece.layer == result }
  claim every piece in @pieces {
    if piece.space.shares_floor(space) { piece.layer <= result }
  }

  var layer = 0
  for piece in @pieces {
    if piece.space.shares_floor(space) { layer = max(layer, piece.layer) }
  }

  layer
}

// The pieces take up the same volume however they're arranged.
pub proof fn spaces_add_up(packing: Packing) {
  claim packing.pieces.sum(piece => piece.space.bulk())
    == padded_bulk(packing.contents(), packing.padding)

  prove every piece in packing.pieces {
    piece.space.bulk() == piece.item.size.bulk(packing.padding.around(piece.item))
  }
}
