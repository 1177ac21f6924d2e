import ./helpers { carton, item, padding }

fn at(left: Inches, back: Inches, face: Face = :base) -> Move {
  Move { left, back, turn: Turn { face, is_crosswise: false } }
}

test "a piece lands on the highest thing under it, and one that only touches doesn't count" {
  var packing = Packing(carton(1, 10.0, 4.0, 10.0), padding)
  expect packing.lower(item(1, 4.0, 4.0, 3.0), at(0.0, 0.0))
  expect packing.lower(item(2, 4.0, 4.0, 2.0), at(4.0, 0.0))
  expect packing.lower(item(3, 6.0, 4.0, 1.0), at(0.0, 0.0))
  expect packing.pieces.map(piece => piece.space.bottom) == [0.0, 0.0, 3.0]
  expect packing.pieces.map(piece => piece.layer) == [1, 1, 2]
  expect packing.layer_count() == 2
}

test "padding goes on every side, and has to fit to the hundredth" {
  vase = Item { ..item(1, 4.0, 4.0, 4.0), fragility: :fragile }
  for tight in [carton(1, 5.99, 6.0, 6.0), carton(1, 6.0, 5.99, 6.0), carton(1, 6.0, 6.0, 5.99)] {
    var packing = Packing(tight, padding)
    expect not packing.lower(vase, at(0.0, 0.0))
  }

  var exact = Packing(carton(1, 6.0, 6.0, 6.0), padding)
  expect exact.lower(vase, at(0.0, 0.0))
}

test "an upright item can't be laid down, though any other can" {
  bottle = item(1, 3.0, 3.0, 10.0)
  var packing = Packing(carton(1, 12.0, 12.0, 4.0), padding)
  expect not packing.lower(Item { ..bottle, is_upright: true }, at(0.0, 0.0, face: :side))
  expect packing.lower(bottle, at(0.0, 0.0, face: :side))
  expect packing.pieces.map(piece => piece.space.size().text()) == ["3 × 10 × 3 in"]
}
