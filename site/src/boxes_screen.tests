import json
import test_tabs { css, open_tab }
import ./example { example_shop }
import ./helpers {
  cookbook, example_with, example_with_mailer, flat_rate, mailer, ordering, skillet,
}
import ./page_helpers { fill_in, finish_search, open_shop, outcome, saved_shop }

with test_tabs

test "a new box is listed, and is tried for the order" {
  tab = open_shop()
  tab.click("Boxes")
  tab.click("Add a box")
  fill_in(tab, [("Name", "Snug"), ("Length (in)", "8"), ("Width (in)", "6"), ("Height (in)", "8")])
  fill_in(tab, [("Empty weight (oz)", "5"), ("Cost ($)", "0.8"), ("How many you have", "3")])
  tab.click("Save")
  expect tab.texts(css("tr:last-child td"))[..5] == ["Snug", "8 × 6 × 8 in", "5 oz", "$0.80", "3"]

  tab.click("Order")
  finish_search()
  expect tab.texts(css(".parcel h3")) == ["Snug"]
  expect tab.texts(css(".steps :is(strong, small)")) == [
    "Vase", "Keep upright, 6 in tall, 1 in of wrap",
    "2 × Book", "On its end, 8 in tall, no wrap",
  ]
  expect tab.is_visible("9 × 7 × 9 in outside, ÷ 200")
}

test "a box that has run out or been removed isn't used" {
  tab = open_shop()
  tab.click("Boxes")
  tab.click("Edit Tall")
  tab.type("How many you have", "0")
  tab.click("Save")
  expect tab.is_visible("None left")
  tab.click("Edit Flat")
  tab.click("Remove")

  tab.click("Order")
  finish_search()
  expect tab.texts(css(".rival-title")) == ["Big"]
}

test "renaming a box doesn't bring back one that another tab has shipped meanwhile" {
  tab = open_shop()
  tab.click("Boxes")
  tab.click("Edit Flat")
  tab.type("Name", "Mailer")

  other = open_tab("/")
  finish_search()
  other.click("Mark as shipped")

  // The first press only points out what has changed.
  tab.click("Save")
  expect tab.value("How many you have") == "1"
  tab.click("Save")
  expect tab.texts(css("tr:nth-child(2) td"))[..5]
    == ["Mailer", "8 × 5 × 3 in", "4 oz", "$0.60", "1"]
}

test "a box can be given to a service, and taken back" {
  tab = open_shop(example_with(flat_rate))
  tab.click("Boxes")
  tab.click("Add a box")
  fill_in(tab, [("Name", "Mailer"), ("Length (in)", "11"), ("Width (in)", "8.5")])
  fill_in(tab, [("Height (in)", "5.5"), ("Empty weight (oz)", "6"), ("Cost ($)", "0")])
  tab.type(css("select"), "Flat rate")
  tab.click("Save")
  expect saved_shop(tab) == example_with_mailer()
  expect tab.texts(css("td:first-child .badge")) == ["Flat rate only"]

  tab.click("Edit Mailer")
  tab.type(css("select"), "No service")
  tab.click("Save")
  expect saved_shop(tab)?.cartons.last() == Carton { ..mailer, owner: none }
}

test "a box isn't given to a service that another tab has just removed" {
  tab = open_shop(example_with(flat_rate))
  tab.click("Boxes")
  tab.click("Edit Cube")
  tab.type(css("select"), "Flat rate")
  tab.store(:local, "shop", json.encode(example_shop()), is_heard: each(false, true))
  tab.click("Save")
  expect saved_shop(tab) == example_shop() and tab.is_visible("Edit box")
}

test "three cookbooks go far in a flat-rate box" {
  tab = open_shop(ordering([(cookbook, 3)], shop: example_with_mailer(), zone: :far))
  expect outcome(tab) == ["Mailer", "$17.40 to pack and send", "You keep $44.64"]
  expect tab.texts(css(".sent-by, .others li"))
    == ["by Flat rate", "Standard can't take another service's box."]

  tab.type("Zone", "Near")
  expect outcome(tab)[..2] == ["Small", "$11.76 to pack and send"]
  expect tab.texts(css(".sent-by, .others li"))
    == ["by Standard", "Flat rate takes only its own boxes."]
}

test "no plan sends a flat-rate box by another service, though that would be cheaper" {
  shop = ordering([(cookbook, 3)], shop: example_with_mailer(), zone: :near)
  parcels = shop.plans().flat_map(plan => plan.parcels())
  expect parcels.any(it => it.packing.carton == mailer)
  expect parcels.all(it => (it.packing.carton == mailer) == (it.quote.service_name == "Flat rate"))
}

test "a skillet, which doesn't fit the flat-rate box, doesn't get the flat rate" {
  tab = open_shop(ordering([(skillet, 1)], shop: example_with_mailer(), zone: :far))
  expect outcome(tab)[..2] == ["Flat", "$27.90 to pack and send"]
  expect tab.texts(css(".sent-by")) == ["by Standard"]
}
