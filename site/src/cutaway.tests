import test_tabs { BrowserTab, css }
import ./helpers { finish_search, open_shop }

with test_tabs

test "the slider packs the box in the order of the steps, and a new order shows in full" {
  tab = open_shop()
  tab.click("One less Vase")
  finish_search()
  tab.type("Pieces shown in parcel 1", "1")
  expect tab.texts(css(".cutaway text")) == ["1"]
  expect tab.is_visible("1 of 2 packed")
  tab.click("One more Book")
  finish_search()
  expect tab.texts(css(".cutaway text")) == ["1", "2", "3"]
  expect tab.value("Pieces shown in parcel 1") == "3"
}

fn points(tab: BrowserTab, parcel: Int, selector: Str) -> Text? {
  tab.attribute(css(".parcel:nth-of-type({parcel}) .cutaway {selector}"), "points")
}

test "an item is drawn where it sits inside its padding" {
  // The vase runs from 1 inch to 5 both ways, and from 1 inch up to 7.
  tab = open_shop()
  expect points(tab, 1, ".bare .top") == "0,-600 350,-400 0,-200 -350,-400"
  expect points(tab, 1, ".bare .front") == "-350,-400 0,-200 0,400 -350,200"
  expect points(tab, 1, ".bare .right") == "350,-400 0,-200 0,400 350,200"
}

test "the floor of an 8 × 5 box is drawn to scale" {
  expect points(open_shop(), 2, ".carton :first-child") == "0,0 700,400 262,650 -437,250"
}

test "the printed box has all its pieces, though the slider was left at the first" {
  tab = open_shop()
  tab.type("Pieces shown in parcel 2", "1")
  tab.set_printing(true)
  expect tab.texts(css(".parcel:nth-of-type(2) .cutaway text")) == ["1", "2"]
}
