import random
import ./goods { Item }
import ./heap_helpers { as_it_is, random_heap }
import ./helpers { carton, inches, item, padding }
import ./packing { Move, Packing }
import ./steps { steps_of }

test "a tall piece in front is painted after a stack behind it, though it's in an earlier layer" {
  var packing = Packing(carton(1, 8.0, 8.0, 8.0), padding)
  expect packing.lower(item(1, 4.0, 4.0, 8.0), Move { left: 0.0, back: 4.0, turn: as_it_is })
  expect packing.lower(item(2, 4.0, 4.0, 4.0), Move { left: 0.0, back: 0.0, turn: as_it_is })
  expect packing.lower(item(3, 4.0, 4.0, 4.0), Move { left: 0.0, back: 0.0, turn: as_it_is })
  expect steps_of(packing).map(step => step.piece.item.id) == [2, 1, 3]
  expect back_to_front(steps_of(packing)).map(slice => slice.step.piece.item.id) == [2, 3, 1]
}

fn rod_or_slab(edit rng: random.Rng) -> Item {
  side =
    [0, 1, 2].map(_ => inches(if rng.chance(0.4) { 4 + rng.below(5) } else { 1 + rng.below(2) }))
  item(1, side[0], side[1], side[2])
}

// In a narrow box, these often hide each other in rings.
fn rods_and_slabs(seed: Int) -> Packing {
  var rng = random.new(seed)
  box = carton(1, 8.0, 8.0, 120.0)
  random_heap(box, edit rng, it => (rod_or_slab(edit it), as_it_is), reach: 8, may_miss: true)
}

test "any heap can be painted, with no slice that's empty" (seed: u32) {
  expect back_to_front(steps_of(rods_and_slabs(seed))).all(slice => slice.bottom < slice.top)
}

test "many random heaps have pieces that hide each other in a ring" {
  heaps = List.filled_by(100, seed => steps_of(rods_and_slabs(seed)))
  expect heaps.count(steps => back_to_front(steps).size > steps.size) >= 10
}

test "a cut has no edge across it" {
  block = Block { left: 0.0, right: 8.0, back: 0.0, front: 8.0, bottom: 0.0, top: 3.0 }
  expect edges(block, 1.0, 2.0) == "M-700,300 -700,200 M0,700 0,600 M700,300 700,200"
  expect edges(block, 0.0, 2.0).ends_with(" M-700,400 0,800 700,400")
  expect edges(block, 1.0, 3.0).ends_with(" M0,-300 700,100 0,500 -700,100Z")
}
