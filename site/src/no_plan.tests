import test_tabs { css }
import ./helpers {
  cookbook, courier, example_with, example_with_mailer, flat_rate, lampshade, ordering, skillet,
  small_shop,
}
import ./page_helpers { open_shop, outcome }
import ./services { Service }

with test_tabs

fn heading_after(make_change: fn(edit Shop)) -> Text {
  var changed = small_shop()
  make_change(edit changed)
  open_shop(changed).texts(css(".no-plan h2")).join("")
}

test "the page says when there's no order, no box or no rate" {
  expect heading_after(it => it.order.quantities.clear()) == "What did they order?"
  expect heading_after(it => it.cartons.clear()) == "You have no boxes on hand."
  expect heading_after(it => it.services[0].rates.clear()) == "Your rate table is empty."
}

test "an item that fits no box is named, with the room that it needs" {
  var changed = small_shop()
  changed.items[0].size.height = 8.5
  tab = open_shop(changed)
  expect tab.is_visible("Vase fits no box on hand.")
  expect tab.is_visible("With its padding it needs 6 × 6 × 10.5 in, standing upright.")
  expect tab.count(css(".receipt")) == 0
}

test "a heavy item, a heavy order and an order that's too big each have their own message" {
  expect heading_after(it => it.items[1].weight = 400.0) == "Book is beyond your rates."
  expect heading_after(it => it.items[1].weight = 300.0) == "This order is beyond your rates."
  expect heading_after(it => it.order.quantities[1] = 6)
    == "No way was found to send this in one box or two."
}

fn message(shop: Shop) -> List<Text> { open_shop(shop).texts(css(".no-plan :is(h2, p)")) }

test "when no service is in time, the message gives the order's Send by and Arrive within" {
  var shop = example_with(courier)
  shop.order.within = 1
  expect message(shop)[..2]
    == ["No service would get it there in time.", "The order is set to Arrive within 1 day."]

  shop.order.within = 2
  shop.order.send_by = 1
  expect message(shop)[..2] == [
    "No service would get it there in time.",
    "The order is set to Send by Standard and Arrive within 2 days.",
  ]
}

test "the message gives the order's Send by, whatever the reason for having no plan" {
  var shop = example_with(courier)
  shop.order.send_by = courier.id
  asked = "The order is set to Send by Courier."
  expect message(Shop { ..shop, cartons: [] })[..2] == ["You have no boxes on hand.", asked]
  shop.services[1].rates.clear()
  expect message(shop)[..2] == ["There are no rates for Courier.", asked]
}

fn skillet_by_short_courier() -> Shop {
  var shop = ordering([(skillet, 1)], shop: example_with(Service { ..courier, longest_side: 16 }))
  shop.order.send_by = courier.id
  shop
}

const too_long =
  "Courier takes nothing over its longest side of 16 in, which rules out Flat, Large."

test "a longest side is blamed for an item, and not the rates" {
  expect message(skillet_by_short_courier()) == [
    "No service that the order allows takes Iron skillet.",
    "The order is set to Send by Courier.",
    too_long,
    "Try another box or service.",
  ]
}

test "a heavier rate is suggested too, if that would get the item sent by another service" {
  var shop = skillet_by_short_courier()
  shop.order.send_by = none
  shop.services[0].rates.truncate(1)
  expect message(shop)[1..] == [
    too_long,
    "Otherwise it's too heavy or too bulky. Add a heavier rate, or try another box or service.",
  ]
}

test "a box's owner is blamed for an item, and not the rates" {
  var shop = ordering([(skillet, 1)], shop: example_with_mailer())
  shop.order.send_by = flat_rate.id
  expect message(shop)[2..] == [
    "Flat rate takes only its own boxes, which rules out Flat, Large.",
    "Try another box or service.",
  ]

  shop = ordering([(cookbook, 1)], shop: shop)
  shop.cartons.retain(carton => carton.owner is not none)
  shop.order.send_by = 1
  expect message(shop)[2..] == [
    "Standard can't take another service's box, which rules out Mailer.",
    "Try another box or service.",
  ]
}

const in_parts =
  "Each piece could go by itself. Send the order in parts, or try another box or service"

test "the rates aren't blamed when each piece could go, but the order needs a box that's too long" {
  // Two lampshades fit one Large, and three need a Large and a Medium.
  var shop = ordering([(lampshade, each(2, 3))], shop: example_with(courier))
  shop.cartons[3].on_hand = 1
  shop.order.send_by = courier.id
  expect message(shop) == [
    no_way,
    "The order is set to Send by Courier.",
    "Courier takes nothing over its longest side of 17 in, which rules out Large.",
    "{in_parts}.",
  ]
}

test "a heavier rate is still suggested for an order that's too heavy" {
  var shop = ordering([(cookbook, 3)], shop: example_with(courier))
  shop.items[2].weight = 450.0
  shop.order.send_by = each(none, some(courier.id))
  expect message(shop).last() == "{in_parts}, or add a heavier rate."
}

test "each allowed service that has no rates is named" {
  var shop = example_with(Service { id: 2, name: "Van", days: 2 })
  shop.services.push(Service { id: 3, name: "Bike", days: 2 })
  expect outcome(open_shop(shop))[1] == "$30.48 to pack and send"
  shop.order.within = 2
  expect message(shop) == [
    "There are no rates for Van or Bike.",
    "The order is set to Arrive within 2 days.",
    "Add your carrier's prices under Postage.",
  ]
}
