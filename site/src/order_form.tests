import test_tabs { css, open_tab }
import ./helpers { open_shop }

with test_tabs

test "the order is changed by buttons or by typing, and outlasts a reload" {
  tab = open_tab("/")
  tab.click("One more Candlestick")
  tab.click("One less Cookbook")
  tab.type("Quantity of Jar of honey", "4")
  tab.press("enter")
  tab.reload()
  expect tab.texts(css(".piece-count")) == ["8 pieces"]
  expect tab.value("Quantity of Candlestick") == "1"
  expect tab.is_disabled("One less Cookbook")
}

test "a quantity that makes no sense is turned down" {
  tab = open_tab("/")
  tab.type("Quantity of Cookbook", each("-1", "37", "99999999999"))
  tab.press("enter")
  expect tab.is_visible("An order can have from 0 to 40 pieces.")
  expect tab.value("Quantity of Cookbook") == "1"
}

test "two tabs add to the same order" {
  (first, second) = (open_tab("/"), open_tab("/"))
  first.click("One more Candlestick")
  second.click("One more Candlestick")
  first.click("One more Cookbook")
  expect second.texts(css(".piece-count")) == ["8 pieces"]
}

test "each item shows its price, weight, size and handling" {
  tab = open_shop()
  expect tab.texts(css(".picks small"))
    == ["$40.00 · 1 lb 4 oz", "4 × 4 × 6 in", "$10.00 · 12 oz", "8 × 5 × 1 in"]
  expect tab.count(css(".picks li:first-child .mark")) == 2 and tab.count(css(".mark")) == 2
}
