import test_tabs { BrowserTab, css }
import ./example { example_shop }
import ./helpers { courier, example_with, small_shop }
import ./page_helpers { choose_plan, open_shop }

with test_tabs

fn lines(tab: BrowserTab) -> List<Text> {
  (labels, amounts) = (tab.texts(css(".receipt dt")), tab.texts(css(".receipt dd")))
  List.filled_by(labels.size, at => "{labels[at]} {amounts[at]}")
}

test "the receipt has every line" {
  expect lines(open_shop()) == [
    "Buyer pays $72.00", "1 × Vase $40.00", "2 × Book $20.00", "Shipping $12.00",
    "Cost of goods −$11.00",
    "Parcel 1 −$12.17", "Postage, Post $9.00", "Box, Tall $1.00", "Wrap, 192 in³ $1.92",
    "Fill, 0 in³ $0.00", "Tape and label $0.25",
    "Parcel 2 −$6.89", "Postage, Post $6.00", "Box, Flat $0.60", "Wrap, 0 in³ $0.00",
    "Fill, 40 in³ $0.04", "Tape and label $0.25",
    "Fees −$7.50", "10% of $72.00 $7.20", "Per order $0.30",
    "You keep $34.44",
  ]
}

test "each parcel's service is named, and a surcharge has its own line" {
  receipt = lines(open_shop(example_with(courier)))
  expect receipt.filter(line => line.starts_with("Postage") or line.starts_with("Surcharge"))
    == ["Postage, Courier $11.00", "Surcharge $1.38", "Postage, Standard $13.40"]
  expect receipt.last() == "You keep $70.50"
}

test "a loss is called a loss" {
  var shop = small_shop()
  shop.items[0].cost = 27.0
  tab = open_shop(shop)
  choose_plan(tab, "Big")
  expect lines(tab).last() == "You lose $7.22"
  expect tab.texts(css(".rival-kept")) == ["You lose $7.22", "You keep $14.44"]
}

test "the advised charge leaves the seller what he'd keep if nothing had to be sent" {
  // That's $60, less $11 for the goods and $6.30 in fees.
  tab = open_shop()
  tab.click("Charge $21.18")
  expect tab.value("Shipping charged ($)") == "21.18"
  expect lines(tab).last() == "You keep $42.70"
  expect tab.is_disabled("Charge $21.18")
}

test "a charge that isn't a sum of money changes nothing" {
  tab = open_shop()
  tab.type("Shipping charged ($)", each("-3", "free", "1.234", "100001"))
  tab.press("enter")
  expect lines(tab).last() == "You keep $34.44"
}

fn charge(tab: BrowserTab, text: Str) {
  tab.type("Shipping charged ($)", text)
  tab.press(each("enter", "tab"))
}

test "an emptied charge is free shipping" {
  tab = open_shop(example_shop())
  charge(tab, each("", " "))
  expect lines(tab).has("Shipping $0.00") and lines(tab).last() == "You keep $46.86"
}

test "a charge may begin with a dollar sign" {
  tab = open_shop(example_shop())
  charge(tab, "$12")
  expect lines(tab).has("Shipping $12.00") and lines(tab).last() == "You keep $57.72"
}

test "a charge that's refused stays as it was, and the seller is told what's allowed" {
  tab = open_shop(example_shop())
  charge(tab, each("-1", "$"))
  expect tab.has_text(css("body"), "Enter from $0 to $100,000")
  expect lines(tab).has("Shipping $25.00") and tab.value("Shipping charged ($)") == "25.00"
}
