import test_tabs { css, open_tab }
import ./helpers { fill_in, finish_search, open_shop }

with test_tabs

test "a new box is listed, and is tried for the order" {
  tab = open_shop()
  tab.click("Boxes")
  tab.click("Add a box")
  fill_in(tab, [("Name", "Snug"), ("Length (in)", "8"), ("Width (in)", "6"), ("Height (in)", "8")])
  fill_in(tab, [("Empty weight (oz)", "5"), ("Cost ($)", "0.8"), ("How many you have", "3")])
  tab.click("Save")
  expect tab.texts(css("tr:last-child td"))[..5] == ["Snug", "8 × 6 × 8 in", "5 oz", "$0.80", "3"]

  tab.click("Order")
  finish_search()
  expect tab.texts(css(".parcel h3")) == ["Snug"]
  expect tab.count(css(".steps small", text: "On its end, 8 in tall, no wrap")) == 2
  expect tab.is_visible("9 × 7 × 9 in outside, ÷ 200")
}

test "a box that has run out or been removed isn't used" {
  tab = open_shop()
  tab.click("Boxes")
  tab.click("Edit Tall")
  tab.type("How many you have", "0")
  tab.click("Save")
  expect tab.is_visible("None left")
  tab.click("Edit Flat")
  tab.click("Remove")

  tab.click("Order")
  finish_search()
  expect tab.texts(css(".rival-title")) == ["Big"]
}

test "renaming a box doesn't bring back one that another tab has shipped meanwhile" {
  tab = open_shop()
  tab.click("Boxes")
  tab.click("Edit Flat")
  tab.type("Name", "Mailer")

  other = open_tab("/")
  finish_search()
  other.click("Mark as shipped")

  // The first press only points out what has changed.
  tab.click("Save")
  expect tab.value("How many you have") == "1"
  tab.click("Save")
  expect tab.texts(css("tr:nth-child(2) td"))[..5]
    == ["Mailer", "8 × 5 × 3 in", "4 oz", "$0.60", "1"]
}
