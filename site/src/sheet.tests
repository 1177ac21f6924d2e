import test_tabs { css, open_tab }
import ./page_helpers { choose_plan, finish_search, open_shop }

with test_tabs

const shipped = "Shipped. Took Tall + Flat off the shelf."

test "shipping uses up the chosen boxes, and clears the sheet" {
  tab = open_shop()
  choose_plan(tab, "Big")
  tab.click("Mark as shipped")
  finish_search()
  expect tab.is_visible("What did they order?")
  tab.click("Boxes")
  expect tab.texts(css("td:nth-child(5)")) == ["1", "2", "None left"]
}

test "a plan can't be shipped while a newer order is being packed" {
  tab = open_shop()
  tab.click("One more Book")
  expect tab.is_disabled("Mark as shipped") and tab.is_disabled("Print")
  finish_search()
  expect not tab.is_disabled("Mark as shipped")
}

test "a double click ships once, which can be undone and redone" {
  tab = open_shop()
  tab.double_click("Mark as shipped")
  tab.click("Undo")
  expect tab.texts(css(".piece-count")) == ["3 pieces"]
  tab.click("Boxes")
  expect tab.texts(css("td:nth-child(5)")) == ["1", "2", "1"]
  tab.click("Redo")
  expect tab.texts(css("td:nth-child(5)")) == ["None left", "1", "1"]
}

test "the offer to undo goes at the next change" {
  tab = open_shop()
  tab.click("Mark as shipped")
  expect tab.is_visible(shipped)
  tab.click("One more Book")
  expect not tab.is_visible(shipped)
}

test "undo can't erase another tab's work" {
  tab = open_shop()
  tab.click("One more Book")
  expect not tab.is_disabled("Undo the last change")
  open_tab("/").click("One more Vase")
  expect tab.is_disabled("Undo the last change")
}

test "an order that's open in two tabs is shipped once, and its last box goes from both" {
  tab = open_shop()
  other = open_tab("/")
  finish_search()
  other.click("Mark as shipped")
  finish_search()
  expect not tab.is_visible("Mark as shipped")
  tab.click("One more Vase")
  finish_search()
  expect tab.texts(css(".rival-title")) == ["Big"]
  tab.click("Boxes")
  expect tab.texts(css("td:nth-child(5)")) == ["None left", "1", "1"]
}

test "the printed sheet names the buyer, if there is one" {
  expect printed_title(Order { buyer: " Ann ", zone: :far }) == "Packing sheet for Ann · Far zone"
  expect printed_title(Order {}) == "Packing sheet · Midway zone"
}

test "the printed sheet has the whole of the chosen plan, however the screen was left" {
  set_time_limit(2m)
  tab = open_shop()
  choose_plan(tab, "Big")
  tab.click("Compare all 4 ways to send it")
  for shown in 0..=3 {
    tab.type("Pieces shown in parcel 1", "{shown}")
    expect tab.texts(css(".cutaway text")).size == shown

    tab.set_printing(true)
    expect tab.texts(css("h2, h3"))
      == ["Packing sheet · Midway zone", "Big", "Where the money goes"]
    expect tab.texts(css(".cutaway text")).sorted() == ["1", "2", "3"]
    expect tab.texts(css(".layer text")) == ["1↑", "2", "3"]
    expect tab.texts(css(".steps :is(.swatch, strong)")) == ["1", "Vase", "2, 3", "2 × Book"]
    expect tab.texts(css(".stamp strong, .kept dd")) == ["$35.00", "$12.78"]
    tab.set_printing(false)
  }
}
