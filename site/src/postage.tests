import ./helpers { rates }

test "a row covers its own limit, and not a tenth of an ounce more" {
  expect rate_for(rates, 0.0)?.up_to == 2.0
  expect rate_for(rates, 32.0)?.up_to == 2.0
  expect rate_for(rates, 32.1)?.up_to == 5.0
  expect rate_for(rates, 320.0)?.up_to == 20.0
  expect rate_for(rates, 320.1) is none
  expect rate_for([], 1.0) is none
}

test "each side is rounded up before the sides are multiplied" {
  expect size_weight(Dimensions { length: 10.0, width: 10.0, height: 10.0 }, 200) == 80.0
  expect size_weight(Dimensions { length: 10.01, width: 10.0, height: 9.01 }, 200) == 88.0
  expect size_weight(Dimensions { length: 12.0, width: 12.0, height: 12.0 }, 139) == 199.0
}
