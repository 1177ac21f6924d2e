// A proof that blocks which are apart, and in a box, have no more volume than the box. Cut the box
// into cubes of a hundredth of an inch: no cube is in two blocks. None of this is ever run.
import ./goods { padded_bulk }
import ./packing { Block, Packing, spaces_add_up }

pub proof fn box_has_the_volume(packing: Packing) {
  claim padded_bulk(packing.contents(), packing.padding) <= packing.carton.inside.bulk(0.0)

  inside = packing.carton.inside
  x = Span { from: 0, to: inside.length.units }
  y = Span { from: 0, to: inside.width.units }
  z = Span { from: 0, to: inside.height.units }
  region_has_the_volume(packing, x, y, z)
  spaces_add_up(packing)
  prove every piece in packing.pieces {
    x.overlap(piece.space.left.units, piece.space.right.units)
        == piece.space.right.units - piece.space.left.units
      and y.overlap(piece.space.back.units, piece.space.front.units)
        == piece.space.front.units - piece.space.back.units
      and z.overlap(piece.space.bottom.units, piece.space.top.units)
        == piece.space.top.units - piece.space.bottom.units
  }

  prove every piece in packing.pieces { part_in(piece.space, x, y, z) == piece.space.bulk() }
}

spec data Span { from: Int, to: Int }

spec fn Span.length(self) -> Int { @to - @from }

spec fn Span.overlap(self, from: Int, to: Int) -> Int { max(0, min(to, @to) - max(from, @from)) }

// How much of the block is in the region that has these three spans.
spec fn part_in(block: Block, x: Span, y: Span, z: Span) -> Int {
  opaque
  x.overlap(block.left.units, block.right.units) * y.overlap(block.back.units, block.front.units)
    * z.overlap(block.bottom.units, block.top.units)
}

spec fn taken(packing: Packing, x: Span, y: Span, z: Span) -> Int {
  packing.pieces.sum(piece => part_in(piece.space, x, y, z))
}

spec fn Span.slice(self) -> Span { Span { from: @from, to: @from + 1 } }

spec fn Span.rest(self) -> Span { Span { from: @from + 1, to: @to } }

proof fn region_has_the_volume(packing: Packing, x: Span, y: Span, z: Span) {
  require x.length() >= 1, y.length() >= 1, z.length() >= 1
  decreases x.length() + y.length() + z.length()
  claim taken(packing, x, y, z) <= x.length() * y.length() * z.length()

  slices_add_up(packing, x, y, z)
  if x.length() > 1 {
    region_has_the_volume(packing, x.slice(), y, z)
    region_has_the_volume(packing, x.rest(), y, z)
  } else if y.length() > 1 {
    region_has_the_volume(packing, x, y.slice(), z)
    region_has_the_volume(packing, x, y.rest(), z)
  } else if z.length() > 1 {
    region_has_the_volume(packing, x, y, z.slice())
    region_has_the_volume(packing, x, y, z.rest())
  } else {
    cube_is_taken_once(packing, packing.pieces.size, x, y, z)
  }
}

proof fn slices_add_up(packing: Packing, x: Span, y: Span, z: Span) {
  require x.length() >= 1, y.length() >= 1, z.length() >= 1

  spec whole = taken(packing, x, y, z)
  claim whole == taken(packing, x.slice(), y, z) + taken(packing, x.rest(), y, z)
  claim whole == taken(packing, x, y.slice(), z) + taken(packing, x, y.rest(), z)
  claim whole == taken(packing, x, y, z.slice()) + taken(packing, x, y, z.rest())

  prove every piece in packing.pieces { is_cut_cleanly(piece.space, x, y, z) } by {
    block_is_cut_cleanly(piece.space, x, y, z)
  }
}

spec fn is_cut_cleanly(block: Block, x: Span, y: Span, z: Span) -> Bool {
  whole = part_in(block, x, y, z)
  whole == part_in(block, x.slice(), y, z) + part_in(block, x.rest(), y, z)
    and whole == part_in(block, x, y.slice(), z) + part_in(block, x, y.rest(), z)
    and whole == part_in(block, x, y, z.slice()) + part_in(block, x, y, z.rest())
}

proof fn block_is_cut_cleanly(block: Block, x: Span, y: Span, z: Span) {
  require x.length() >= 1, y.length() >= 1, z.length() >= 1
  claim is_cut_cleanly(block, x, y, z)

  // A cut along one axis splits that side of the block, and leaves the other two alone.
  span_is_cut_cleanly(z, block.bottom.units, block.top.units)

  // The same goes for its length and its width.
  span_is_cut_cleanly(x, block.left.units, block.right.units)
  span_is_cut_cleanly(y, block.back.units, block.front.units)
}

proof fn span_is_cut_cleanly(span: Span, from: Int, to: Int) {
  require span.length() >= 1
  claim span.overlap(from, to) == span.slice().overlap(from, to) + span.rest().overlap(from, to)
}

proof fn cube_is_taken_once(packing: Packing, count: Int, x: Span, y: Span, z: Span) {
  require x.length() == 1, y.length() == 1, z.length() == 1, 0 <= count <= packing.pieces.size
  decreases count

  spec total = packing.pieces[..count].sum(piece => part_in(piece.space, x, y, z))
  claim total == 0
    or (total == 1 and any at in 0..count { has_cube(packing.pieces[at].space, x, y, z) })

  if count > 0 { cube_is_taken_once(packing, count - 1, x, y, z) }
}

spec fn has_cube(block: Block, x: Span, y: Span, z: Span) -> Bool {
  block.left.units <= x.from < block.right.units
    and block.back.units <= y.from < block.front.units
    and block.bottom.units <= z.from < block.top.units
}
