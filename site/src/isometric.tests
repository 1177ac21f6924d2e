import random
import ./helpers { carton, inches, item, padding }
import ./packing { Move, Packing, Turn }
import ./steps { steps_of }

test "a tall piece in front is painted after a stack behind it, though it's in an earlier layer" {
  turn = Turn { face: :base, is_crosswise: false }
  var packing = Packing(carton(1, 8.0, 8.0, 8.0), padding)
  expect packing.lower(item(1, 4.0, 4.0, 8.0), Move { left: 0.0, back: 4.0, turn })
  expect packing.lower(item(2, 4.0, 4.0, 4.0), Move { left: 0.0, back: 0.0, turn })
  expect packing.lower(item(3, 4.0, 4.0, 4.0), Move { left: 0.0, back: 0.0, turn })
  expect steps_of(packing).map(step => step.piece.item.id) == [2, 1, 3]
  expect back_to_front(steps_of(packing)).map(slice => slice.step.piece.item.id) == [2, 3, 1]
}

// Rods and slabs that are dropped anywhere, and so often hide each other in rings.
fn heap(seed: Int) -> Packing {
  var rng = random.new(seed), packing = Packing(carton(1, 8.0, 8.0, 120.0), padding)
  turn = Turn { face: :base, is_crosswise: false }
  while packing.pieces.size < 40 {
    side =
      [0, 1, 2].map(_ => inches(if rng.chance(0.4) { 4 + rng.below(5) } else { 1 + rng.below(2) }))
    move = Move { left: inches(rng.below(8)), back: inches(rng.below(8)), turn }
    if not packing.lower(item(1, side[0], side[1], side[2]), move) and rng.chance(0.001) { break }
  }

  packing
}

test "any heap can be painted, with no slice that's empty" (seed: u32) {
  expect back_to_front(steps_of(heap(seed))).all(slice => slice.bottom < slice.top)
}

test "many such heaps have a ring" {
  heaps = List.filled_by(100, seed => steps_of(heap(seed)))
  expect heaps.count(steps => back_to_front(steps).size > steps.size) >= 10
}

test "a cut has no edge across it" {
  block = Block { left: 0.0, right: 8.0, back: 0.0, front: 8.0, bottom: 0.0, top: 3.0 }
  expect edges(block, 1.0, 2.0) == "M-700,300 -700,200 M0,700 0,600 M700,300 700,200"
  expect edges(block, 0.0, 2.0).ends_with(" M-700,400 0,800 700,400")
  expect edges(block, 1.0, 3.0).ends_with(" M0,-300 700,100 0,500 -700,100Z")
}
