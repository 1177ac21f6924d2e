import ./goods { Item }
import ./helpers { carton, item }
import ./packing { Face, Move, Turn }

fn pose_of(only: Item, face: Face) -> Text {
  var packing = Packing(carton(1, 20.0, 20.0, 20.0), helpers.padding)
  expect packing.lower(only, Move {
    left: 0.0,
    back: 0.0,
    turn: Turn { face, is_crosswise: false },
  })

  steps_of(packing)[0].pose()
}

test "tipping a book stands it up, but tipping a candle lays it down" {
  (book, candle) = (item(1, 8.0, 5.0, 1.0), item(2, 3.0, 3.0, 9.0))
  expect Face.all.map(face => pose_of(book, face)) == ["Right way up", "On its side", "On its end"]
  expect Face.all.map(face => pose_of(candle, face)) == ["Right way up", "Lying down", "Lying down"]
}
