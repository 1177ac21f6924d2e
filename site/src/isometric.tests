import ./helpers { carton, item, padding }
import ./packing { Move, Packing, Turn }
import ./steps { steps_of }

test "a tall piece in front is painted after a stack behind it, though it's in an earlier layer" {
  turn = Turn { face: :base, is_crosswise: false }
  var packing = Packing(carton(1, 8.0, 8.0, 8.0), padding)
  expect packing.lower(item(1, 4.0, 4.0, 8.0), Move { left: 0.0, back: 4.0, turn })
  expect packing.lower(item(2, 4.0, 4.0, 4.0), Move { left: 0.0, back: 0.0, turn })
  expect packing.lower(item(3, 4.0, 4.0, 4.0), Move { left: 0.0, back: 0.0, turn })
  expect steps_of(packing).map(step => step.piece.item.id) == [2, 1, 3]
  expect back_to_front(steps_of(packing)).map(step => step.piece.item.id) == [2, 3, 1]
}
