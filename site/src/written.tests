import ./measures { dollars }

test "a price reads back as it's shown, with or without its dollar sign" (price: Price) {
  shown = dollars(price)
  expect read_dollars(shown) == price
  expect read_dollars(shown.replace("$", "")) == price
  expect read_dollars("\u{a0}$ {price} ") == price
}

test "nothing else passes for a sum of money" {
  text = each("", "$", "$$5", "5$", "4.555", "4,50", "0,500", "1,23,456", ",500", "1 000", "n/a")
  expect read_dollars(text) is none
}
