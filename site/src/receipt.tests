import test_tabs { BrowserTab, css }
import ./helpers { open_shop, small_shop }

with test_tabs

fn lines(tab: BrowserTab) -> List<Text> {
  (labels, amounts) = (tab.texts(css(".receipt dt")), tab.texts(css(".receipt dd")))
  List.filled_by(labels.size, at => "{labels[at]} {amounts[at]}")
}

test "the receipt has every line" {
  expect lines(open_shop()) == [
    "Buyer pays $72.00", "1 × Vase $40.00", "2 × Book $20.00", "Shipping $12.00",
    "Cost of goods −$11.00",
    "Parcel 1 −$12.17", "Postage $9.00", "Box, Tall $1.00", "Wrap, 192 in³ $1.92",
    "Fill, 0 in³ $0.00", "Tape and label $0.25",
    "Parcel 2 −$6.89", "Postage $6.00", "Box, Flat $0.60", "Wrap, 0 in³ $0.00",
    "Fill, 40 in³ $0.04", "Tape and label $0.25",
    "Fees −$7.50", "10% of $72.00 $7.20", "Per order $0.30",
    "You keep $34.44",
  ]
}

test "a loss is called a loss" {
  var shop = small_shop()
  shop.items[0].cost = 27.0
  tab = open_shop(shop)
  tab.click(css(".rival-title", text: "Big"))
  expect lines(tab).last() == "You lose $7.22"
  expect tab.texts(css(".rival-kept")) == ["You lose $7.22", "You keep $14.44"]
}

test "the advised charge leaves the seller what he'd keep if nothing had to be sent" {
  // That's $60, less $11 for the goods and $6.30 in fees.
  tab = open_shop()
  tab.click("Charge $21.18")
  expect tab.value("Shipping charged ($)") == "21.18"
  expect lines(tab).last() == "You keep $42.70"
  expect tab.is_disabled("Charge $21.18")
}

test "a charge that isn't a sum of money changes nothing" {
  tab = open_shop()
  tab.type("Shipping charged ($)", each("-3", "free", "1.234", "100001"))
  tab.press("enter")
  expect lines(tab).last() == "You keep $34.44"
}
