import test_tabs { css }
import ./example { example_shop }
import ./page_helpers { choose_plan, fill_in, finish_search, open_shop, saved_shop }

test "each setting is kept, and reaches the order" with test_tabs {
  settings = [
    ("Sturdy (in)", "0.00"), ("Delicate (in)", "0.25"), ("Fragile (in)", "0.50"),
    ("Share (%)", "5.00"), ("Per order ($)", "1.00"),
    ("Wrap cost ($)", "34.56"), ("Wrap weight (oz)", "0.0"),
    ("Fill cost ($)", "17.28"), ("Fill weight (oz)", "172.8"),
    ("Tape cost ($)", "0.40"), ("Tape weight (oz)", "2.0"),
  ]
  tab = open_shop()
  tab.click("Costs")
  fill_in(tab, settings)
  tab.press("enter")
  tab.reload()
  tab.click("Costs")
  for (label, text) in settings { expect tab.value(label) == text }

  // With less padding, the books slide in beside the vase.
  tab.click("Order")
  finish_search()
  expect tab.texts(css(".gauge.counts b")) == ["3 lb 5.3 oz"]

  // Both books would put Flat over 2 lb, so one goes with the vase. That parcel has 79 cubic
  // inches of wrap and 73 of fill, and Flat has 80 of fill.
  choose_plan(tab, "Tall + Flat")
  expect tab.texts(css(".gauge.counts b")) == ["2 lb 13.3 oz", "1 lb 10 oz"]
  expect tab.texts(css(".receipt .total dd"))
    == ["$72.00", "−$11.00", "−$12.71", "−$7.80", "−$4.60", "$35.89"]
}

test "padding for sturdy things reaches the order" with test_tabs {
  tab = open_shop()
  tab.click("Costs")
  tab.type("Sturdy (in)", "0.25")
  tab.press("enter")
  tab.click("Order")
  finish_search()

  // The books no longer fit Flat. Each takes 8.5 × 5.5 × 1.5 − 40 cubic inches, and the vase 192.
  expect tab.texts(css(".parcel h3")) == ["Big"]
  expect tab.is_visible("Wrap, 253 in³")
}

test "a fee can't begin with a dollar sign" with test_tabs {
  tab = open_shop(example_shop())
  tab.click("Costs")
  tab.type("Per order ($)", "$1")
  tab.press("enter")
  expect tab.is_visible("Enter from $0 to $100,000. Use at most 2 decimal places.")
  expect tab.value("Per order ($)") == "0.45" and saved_shop(tab) == example_shop()
}
