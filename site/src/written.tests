import ./measures { Price, dollars, plain }
import ./postage { Limit }

test "a price reads back as it's shown, with or without its dollar sign" (price: Price) {
  shown = dollars(price)
  expect read_dollars(shown) == price
  expect read_dollars(shown.replace("$", "")) == price
  expect read_dollars("\u{a0}$ {price} ") == price
}

test "text that's only like a sum of money isn't read as one" {
  text = each("", "$", "$$5", "5$", "4.555", "4,50", "0,500", "1,23,456", ",500", "1 000", "n/a")
  expect read_dollars(text) is none and read_dollars("+{text}") is none
}

test "a weight reads back as it's shown, with or without its unit" (limit: Limit) {
  expect read_pounds("{plain(limit)}{each("", "lb", " lb ")}") == limit
}

test "text that's only like a weight in pounds isn't read as one" {
  expect read_pounds(each("", "lb", "$5", "5 oz", "5 kg", "0.0625 lb", "1/2", "0,500")) is none
}
