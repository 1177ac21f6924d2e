// The definitions and lemmas that only arranging.stet's proofs use.
part of arranging

// The space that an item would have at its spot. A claim's numbers have no limits, as a Block's do.
spec data Berth { left: Int, right: Int, back: Int, front: Int, bottom: Int, top: Int }

spec fn berth_of(placed: (Item, Spot), padding: Padding) -> Berth {
  (item, spot) = placed
  size = spot.move.turn.apply(item.padded(padding))
  (left, back, bottom) = (spot.move.left.units, spot.move.back.units, spot.bottom.units)
  Berth {
    left,
    right: left + size.length.units,
    back,
    front: back + size.width.units,
    bottom,
    top: bottom + size.height.units,
  }
}

spec fn is_in_box(placed: (Item, Spot), carton: Carton, padding: Padding) -> Bool {
  (it, inside) = (berth_of(placed, padding), carton.inside)
  placed.1.move.turn.suits(placed.0)
    and 0 <= it.left < it.right <= inside.length.units
    and 0 <= it.back < it.front <= inside.width.units
    and 0 <= it.bottom < it.top <= inside.height.units
}

spec fn are_clear(placed: [(Item, Spot)], padding: Padding) -> Bool {
  every later in 0..placed.size {
    every earlier in 0..later {
      berth_of(placed[later], padding).is_clear_of(berth_of(placed[earlier], padding))
    }
  }
}

spec fn Berth.is_clear_of(self, other: Berth) -> Bool {
  @right <= other.left
    or other.right <= @left
    or @front <= other.back
    or other.front <= @back
    or @top <= other.bottom
    or other.top <= @bottom
}

spec fn is_at_or_under(space: Block, placed: (Item, Spot), padding: Padding) -> Bool {
  it = berth_of(placed, padding)
  space.left.units == it.left
    and space.right.units == it.right
    and space.back.units == it.back
    and space.front.units == it.front
    and space.top.units <= it.top
}

spec fn fits_turned(item: Item, turn: Turn, carton: Carton, padding: Padding) -> Bool {
  (size, inside) = (turn.apply(item.padded(padding)), carton.inside)
  size.length <= inside.length and size.width <= inside.width and size.height <= inside.height
}

spec fn fits_alone(item: Item, carton: Carton, padding: Padding) -> Bool {
  any turn: Turn {
    turn.suits(item) and fits_turned(item, turn, carton, padding)
  }
}

spec fn has_a_turn(piece: Piece, padding: Padding) -> Bool {
  any turn: Turn { gives(turn, piece, padding) }
}

spec fn gives(turn: Turn, piece: Piece, padding: Padding) -> Bool {
  turn.suits(piece.item) and turn.apply(piece.item.padded(padding)) == piece.space.size()
}

// However the rules let a piece lie, one of the six turns lays it that way.
proof fn turns_are_enough(packing: Packing, piece: Piece) {
  require packing.pieces.has(piece)
  claim has_a_turn(piece, packing.padding)

  prove gives(Turn { face: :base, is_crosswise: false }, piece, packing.padding)
    or gives(Turn { face: :base, is_crosswise: true }, piece, packing.padding)
    or gives(Turn { face: :side, is_crosswise: false }, piece, packing.padding)
    or gives(Turn { face: :side, is_crosswise: true }, piece, packing.padding)
    or gives(Turn { face: :end, is_crosswise: false }, piece, packing.padding)
    or gives(Turn { face: :end, is_crosswise: true }, piece, packing.padding)
}

proof fn each_fits_alone(packing: Packing) {
  claim every item in packing.contents() { fits_alone(item, packing.carton, packing.padding) }

  prove every piece in packing.pieces {
    fits_alone(piece.item, packing.carton, packing.padding)
  } by {
    turns_are_enough(packing, piece)
  }
}

// The same pieces, in the order of their items.
spec fn lined_up(pieces: [Piece], items: [Item]) -> List<Piece> {
  require is_permutation(pieces.map(piece => piece.item), items)
  decreases items.size
  claim is_permutation(result, pieces)
  claim result.size == items.size and every at, piece in result { piece.item == items[at] }

  last = items.last() else return []
  at = pieces.find_where(piece => piece.item == last) else never
  lined_up(pieces.without(at), items[..items.size - 1]) + [pieces[at]]
}

spec fn place_of(space: Block) -> Place {
  size = space.size()
  Place {
    from: [space.left.units, space.back.units, space.bottom.units],
    size: [size.length.units, size.width.units, size.height.units],
  }
}

// Whatever packing.stet accepts, fitting.stet counts as a fit.
proof fn packing_is_a_layout(packing: Packing, items: [Item], shapes: [Shape]) {
  require is_permutation(packing.contents(), items), shapes.size == items.size
  require every at, shape in shapes {
    shape.size == items[at].padded(packing.padding) and every turn: Turn {
      if turn.suits(items[at]) { shape.turns.has(turn) }
    }
  }

  claim any layout: Layout { layout.fits(shapes, packing.carton.inside.dimensions()) }

  pieces = lined_up(packing.pieces, items)
  prove every piece in pieces { packing.pieces.has(piece) }
  prove every piece in pieces { has_a_turn(piece, packing.padding) } by {
    turns_are_enough(packing, piece)
  }

  layout = Layout { places: pieces.map(piece => place_of(piece.space)) }
  prove layout.fits(shapes, packing.carton.inside.dimensions())
}
