import test_tabs { css }
import ./helpers { finish_search, open_shop }

with test_tabs

test "the slider packs the box in the order of the steps, and a new order shows in full" {
  tab = open_shop()
  tab.click("One less Vase")
  finish_search()
  tab.type("Pieces shown in parcel 1", "1")
  expect tab.texts(css(".cutaway text")) == ["1"]
  expect tab.is_visible("1 of 2 packed")
  tab.click("One more Book")
  finish_search()
  expect tab.texts(css(".cutaway text")) == ["1", "2", "3"]
  expect tab.value("Pieces shown in parcel 1") == "3"
}

test "an item is drawn where it sits inside its padding" {
  // The top of the vase is 7 inches up, and runs from 1 inch to 5 both ways.
  tab = open_shop()
  top = tab.attribute(css(".parcel:first-of-type .cutaway .bare .top"), "points")
  expect top == "0,-600 350,-400 0,-200 -350,-400"
}
