import test_tabs { BrowserTab, css, open_tab }
import ./example { example_shop }
import ./helpers { courier, example_with, ordering, skillet }
import ./page_helpers { finish_search, go_to, open_shop, outcome, saved_shop }
import ./shop { Order }

with test_tabs

test "the order is changed by buttons or by typing, and outlasts a reload" {
  tab = open_tab("/")
  tab.click("One more Candlestick")
  tab.click("One less Cookbook")
  tab.type("Quantity of Jar of honey", "4")
  tab.press("enter")
  tab.reload()
  expect tab.texts(css(".piece-count")) == ["8 pieces"]
  expect tab.value("Quantity of Candlestick") == "1"
  expect tab.is_disabled("One less Cookbook")
}

test "a quantity that makes no sense is turned down" {
  tab = open_tab("/")
  tab.type("Quantity of Cookbook", each("-1", "37", "99999999999"))
  tab.press("enter")
  expect tab.is_visible("An order can have from 0 to 40 pieces.")
  expect tab.value("Quantity of Cookbook") == "1"
}

test "two tabs add to the same order" {
  (first, second) = (open_tab("/"), open_tab("/"))
  first.click("One more Candlestick")
  second.click("One more Candlestick")
  first.click("One more Cookbook")
  expect second.texts(css(".piece-count")) == ["8 pieces"]
}

test "each item shows its price, weight, size and handling" {
  tab = open_shop()
  expect tab.texts(css(".picks small"))
    == ["$40.00 · 1 lb 4 oz", "4 × 4 × 6 in", "$10.00 · 12 oz", "8 × 5 × 1 in"]
  expect tab.count(css(".picks li:first-child .mark")) == 2 and tab.count(css(".mark")) == 2
}

const within = "Arrive within (days)"

fn arrive_within(tab: BrowserTab, days: Str) {
  tab.type(within, days)
  tab.press("enter")
}

test "Send by keeps the order to one service, and outlasts a reload" {
  tab = open_shop(example_with(courier))
  tab.type("Send by", "Standard")
  expect outcome(tab)[1] == "$30.48 to pack and send"
  expect tab.texts(css(".others li")) == List.filled(2, Text("Courier isn't the order's Send by."))

  tab.type("Send by", "Courier")
  expect outcome(tab)[1..] == ["$32.94 to pack and send", "You keep $67.02"]
  tab.reload()
  expect outcome(tab)[1..] == ["$32.94 to pack and send", "You keep $67.02"]
  expect tab.value("Send by") == "{courier.id}"

  tab.type("Send by", "Any service")
  expect outcome(tab)[1] == "$29.46 to pack and send"
}

test "Arrive within rules out a service that has no days or takes longer, until it's emptied" {
  var shop = example_with(courier)
  (days, reason) = each(
    (none, "Standard has no days in transit, so it may not arrive in time."),
    (some(3), "Standard takes 3 days, so it wouldn't arrive in time."),
  )
  shop.services[0].days = days
  tab = open_shop(shop)
  arrive_within(tab, "2")
  tab.reload()
  expect outcome(tab)[1..] == ["$32.94 to pack and send", "You keep $67.02"]
  expect tab.texts(css(".others li")) == [reason, reason]

  for refused in ["0", "61", "1.5"] {
    arrive_within(tab, refused)
    expect tab.value(within) == "2" and tab.is_visible("Enter a whole number from 1 to 60.")
    tab.click("Dismiss")
  }

  arrive_within(tab, "")
  expect outcome(tab)[1] == "$29.46 to pack and send"
}

test "Mark as shipped resets Send by and Arrive within" {
  tab = open_shop(example_with(courier))
  tab.type("Send by", "Courier")
  arrive_within(tab, "2")
  finish_search()
  tab.click("Mark as shipped")
  expect tab.value("Send by") == "" and tab.value(within) == ""
  expect saved_shop(tab)?.order == Order {}
}

test "removing the service that's named resets Send by" {
  set_time_limit(2m)
  shop = ordering([(skillet, 1)], shop: example_with(courier))
  tab = open_shop(shop)
  tab.type("Send by", "Courier")
  expect outcome(tab)[..2] == ["Flat", "$18.98 to pack and send"]

  go_to(tab, "Postage")
  go_to(tab, "Courier")
  tab.click("Edit Courier")
  tab.click("Remove")
  expect outcome(tab)[0] == "Flat" and tab.texts(css(".sent-by")) == ["by Standard"]
  expect tab.value("Send by") == "" and saved_shop(tab)?.order == shop.order
}

test "Clear takes only the pieces off the order, as one step of Undo" {
  tab = open_shop(example_shop())
  tab.click("Clear")
  finish_search()
  expect tab.is_visible("What did they order?") and tab.is_disabled("Clear")
  expect saved_shop(tab)?.order == Order { buyer: "Dana Whitlock", zone: :mid, shipping: 25.0 }
  tab.click("Undo the last change")
  expect outcome(tab) == ["Small + Medium", "$30.48 to pack and send", "You keep $69.48"]
}
