import random
import ./heap_helpers { as_it_is, lowered, random_heap, random_kinds }
import ./helpers { carton, item }
import ./measures { Inches }
import ./steps { steps_of }

// Lowers each item at its distance from the left wall, and gives the last one's cautions.
fn on_top_of(stack: [(Item, Inches)]) -> Cautions {
  packing = lowered(stack.map(((piece, left)) => (piece, as_it_is, left)))
  cautions_for(packing.pieces[stack.size - 1], packing.pieces)
}

// Padded, each of these is a 4 inch cube.
const block = item(1, 4.0, 4.0, 4.0)
const glass = Item { ..item(2, 2.0, 2.0, 2.0), fragility: :fragile, weight: 15.9 }
const jar = Item { ..item(3, 3.0, 3.0, 3.0), fragility: :delicate, weight: 1.0, is_upright: true }

test "only a fragile piece that's lighter is at risk" {
  expect on_top_of([(glass, 0.0), (block, 0.0)]).could_crush == [glass]
  expect on_top_of([(Item { ..glass, weight: 16.0 }, 0.0), (block, 0.0)]).could_crush.is_empty()
  expect on_top_of([(jar, 0.0), (block, 0.0)]).could_crush.is_empty()
}

test "a piece doesn't rest on what it meets at an edge, or what's further down" {
  expect on_top_of([(glass, 0.0), (block, 4.0), (block, 3.99)]).could_crush == [glass]
  expect on_top_of([(glass, 0.0), (block, 4.0), (block, 4.0)]).could_crush.is_empty()
  expect on_top_of([(glass, 0.0), (jar, 0.0), (block, 0.0)]).could_crush.is_empty()

  taller = item(4, 4.0, 4.0, 4.01)
  expect on_top_of([(glass, 0.0), (taller, 4.0), (block, 2.0)]).could_crush.is_empty()
}

test "each item under a piece is named once" {
  (other, plank) = (Item { ..glass, id: 4, name: "Other" }, item(5, 12.0, 4.0, 1.0))
  expect on_top_of([(glass, 0.0), (other, 4.0), (glass, 8.0), (plank, 0.0)]).could_crush
    == [glass, other]
}

test "an upright piece needs half of its padded base on others, unless it's on the floor" {
  expect not on_top_of([(jar, 0.0)]).could_topple
  expect not on_top_of([(block, 0.0), (jar, 2.0)]).could_topple
  expect on_top_of([(block, 0.0), (jar, 2.01)]).could_topple
  expect not on_top_of([(block, 0.0), (block, 6.0), (jar, 3.0)]).could_topple
  expect not on_top_of([(block, 0.0), (block, 3.5)]).could_topple
}

// A slow model, which looks just under each square inch of a piece's base.
fn under_each_square(piece: Piece, pieces: [Piece]) -> List<Piece?> {
  var found = List<Piece?>()
  for x in piece.space.left.units + 50..piece.space.right.units by 100 {
    for y in piece.space.back.units + 50..piece.space.front.units by 100 {
      z = piece.space.bottom.units - 50
      found.push(
        pieces.first_where(
          it => it.space.left.units < x < it.space.right.units
            and it.space.back.units < y < it.space.front.units
            and it.space.bottom.units < z < it.space.top.units
        )
      )
    }
  }

  found
}

test "every step of a random heap has the cautions that the slow model finds" (seed: u32) {
  var rng = random.new(seed)
  kinds = random_kinds(4, edit rng)

  // In so narrow a box, most pieces rest on others.
  box = carton(1, 9.0, 9.0, 60.0)
  packing = random_heap(box, edit rng, it => (kinds[it.below(4)], as_it_is), count: 10, reach: 5)

  for step in steps_of(packing) {
    top = step.piece
    squares = under_each_square(top, packing.pieces)
    below = squares.filter_map(it => it?.item)
    expect step.cautions.could_crush.sorted_by(it => it.id) == kinds.filter(
      it => below.has(it) and it.fragility == :fragile and it.weight < top.item.weight
    )
    expect step.cautions.could_topple
      == (top.item.is_upright and top.layer > 1 and below.size * 2 < squares.size)
  }
}

test "a step can have both cautions" {
  expect Cautions {
    could_crush: [Item { ..glass, name: "Vase" }, Item { ..glass, name: "Bowl" }],
    could_topple: true,
  }.sentences()
    == [
      "It rests on something lighter and fragile: Vase, Bowl. Add padding between them.",
      "Less than half of its base is supported. Prop it up with fill.",
    ]
}
