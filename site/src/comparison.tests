import test_tabs { css }
import ./helpers { courier, example_with, small_shop }
import ./page_helpers { choose_plan, chosen_mark, chosen_plan, finish_search, open_shop }
import ./services { Service }

with test_tabs

// The vase takes 192 cubic inches of wrap, for $1.92, and each parcel has 25 cents of tape.
// - Big is 9.6 lb by size: $35 + $2 for the box + $1.55 for 1,552 cubic inches of fill.
// - Tall is 44.2 oz with the vase: $9 + $1 for the box, with no fill.
// - Flat is 29.4 oz with the books: $6 + $0.60 for the box + $0.04 for 40 cubic inches of fill.
// The buyer pays $72, and the goods and the fees take $11 and $7.50 of that.
test "the best single box is compared with the best pair" {
  tab = open_shop()
  expect tab.texts(css(".verdict")) == ["Two boxes save you $21.66."]
  expect tab.texts(css(".rival-title")) == ["Big", "Tall + Flat"]
  expect tab.texts(css(".rival-cost")) == ["$40.72 to pack and send", "$19.06 to pack and send"]
  expect tab.texts(css(".rival-kept")) == ["You keep $12.78", "You keep $34.44"]
  expect chosen_mark(tab) == ["Cheapest"]
  expect tab.count(css(".rival .badge")) == 1
}

test "the zone changes the prices" {
  tab = open_shop()
  tab.type("Zone", "Far")
  finish_search()
  expect tab.texts(css(".rival-cost")) == ["$45.72 to pack and send", "$21.06 to pack and send"]
}

test "a choice outlasts a change of charge, but not a change of items" {
  tab = open_shop()
  choose_plan(tab, "Big")
  tab.type("Shipping charged ($)", "5")
  tab.press("enter")
  expect chosen_plan(tab)[0] == "Big"
  tab.click("One more Book")
  finish_search()
  expect chosen_plan(tab)[0] == "Tall + Flat"
}

test "one box can win, or be the only way" {
  // Both books cost $6.89 to send, and one alone costs $6.93.
  tab = open_shop()
  tab.click("One less Vase")
  finish_search()
  expect tab.texts(css(".verdict")) == ["One box saves you $6.97."]
  tab.click("One less Book")
  finish_search()
  expect tab.texts(css(".verdict")) == ["This order goes in one box."]
  expect tab.is_visible("There's only one piece to send.")
}

test "two boxes can be the only way" {
  var shop = small_shop()
  shop.cartons[2].on_hand = 0
  expect open_shop(shop).texts(css(".verdict")) == ["This order goes in two boxes."]
}

test "the rates aren't blamed for the lack of a single box that's only too long" {
  var shop = example_with(courier)
  shop.order.send_by = courier.id
  expect open_shop(shop).texts(css(".missing p"))
    == ["Found no box that takes it all within your services' limits."]

  shop.services[1] = Service { ..courier, longest_side: none, rates: courier.rates[..2] }
  expect open_shop(shop).texts(css(".missing p"))
    == ["Found no box that takes it all within your rates."]
}

test "a tie is called a tie, and the single box is shown" {
  var shop = small_shop()
  shop.cartons[0].cost = 22.66
  tab = open_shop(shop)
  expect tab.texts(css(".verdict")) == ["One box or two, it costs the same."]
  expect tab.texts(css(".parcel h3")) == ["Big"]
}
