import test_tabs
import ./page_helpers { open_postage, stamps }

with test_tabs

test "a smaller divisor makes a bulky parcel dearer" {
  // Tall is now 5.76 lb by size, and Flat is 2.4 lb.
  tab = open_postage()
  tab.type("Cubic inches to a pound", "50")
  tab.press("enter")
  expect tab.is_visible("A one-foot cube counts as 34 lb 9 oz.")
  expect stamps(tab) == ["$35.00", "$9.00"]
}
