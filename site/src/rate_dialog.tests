import test_tabs { css }
import ./page_helpers { fill_in, open_postage, stamps }

with test_tabs

test "a new rate takes its place in the table, and prices the order" {
  tab = open_postage()
  tab.click("Add a rate")
  fill_in(tab, [("Up to (lb)", "5"), ("Near ($)", "6"), ("Midway ($)", "7.5"), ("Far ($)", "9")])
  tab.click("Save")
  expect tab.is_visible(repeated_weight_rule)
  tab.type("Up to (lb)", "3")
  tab.click("Save")
  expect tab.texts(css("td:first-child")) == ["2 lb", "3 lb", "5 lb", "20 lb"]
  expect tab.texts(css("td:nth-child(4)")) == ["$7.00", "$9.00", "$10.00", "$40.00"]
  expect stamps(tab) == ["$7.50", "$6.00"]
}

test "without its own rate, a parcel goes at the next one up" {
  tab = open_postage()
  tab.click("Edit the 2 lb rate")
  tab.click("Remove")
  expect stamps(tab) == ["$9.00", "$9.00"]
}
