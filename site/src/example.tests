import test_tabs { BrowserTab, css }
import ./helpers {
  blanket, cactus, candlestick, cookbook, honey, lampshade, mug, one_each, ordering, prop_it_up,
  skillet,
}
import ./page_helpers { chosen_mark, chosen_plan, finish_search, open_shop }
import ./profit { sale_of }

fn cheapest(shop: Shop) -> Text {
  plans = shop.plans()
  plan = plans.first() else return "No plan"
  kept = sale_of(shop.ordered(), shop.order.shipping, shop.fees).kept(plan)
  "{plan.title()} for {plan.cost()}, keeping {kept}"
}

const five_pieces = [(honey, 1), (cactus, 1), (skillet, 1), (blanket, 2)]

test "honey, a cactus, a skillet and two blankets go in one Large" {
  expect cheapest(ordering(five_pieces)) == "Large for 39.56, keeping 97.59"
}

test "the skillet, which is the heaviest of five pieces, goes on the floor" {
  pieces = ordering(five_pieces).plans()[0].parcels()[0].packing.pieces
  expect pieces.first_where(piece => piece.item == Ware.pan.item())?.layer == 1
}

test "five bulky pieces go in one Large when it's the only box on hand" {
  var shop = ordering(five_pieces)
  for edit carton in shop.cartons {
    carton.on_hand = if carton.name == "Large" { 1 } else { 0 }
  }

  expect cheapest(shop) == "Large for 39.56, keeping 97.59"
}

test "five bulky pieces go in a Large that they meet exactly each way" {
  var shop = ordering(five_pieces)
  shop.cartons[Int(Shelf.large)].inside = sides(17.2, 13.2, 10.6)
  plan = shop.plans()[0]
  expect plan.title() == "Large"
  expect plan.parcels()[0].quote.postage == 28.7 and plan.parcels()[0].quote.rate.up_to == 20.0
}

test "the page shows five bulky pieces in one Large, as the cheapest" with test_tabs {
  tab = open_shop(ordering(five_pieces))
  expect tab.texts(css(".verdict")) == ["One box saves you $10.33."]
  expect tab.texts(css(".rival-cost")) == ["$39.56 to pack and send", "$49.89 to pack and send"]
  expect chosen_plan(tab)[2] == "You keep $97.59"
  expect chosen_mark(tab) == ["Cheapest"]
  expect tab.texts(css(".parcel h3")) == ["Large"]
  expect tab.texts(css(".steps strong")).sorted()
    == ["Iron skillet", "Jar of honey", "Potted cactus", "Wool blanket", "Wool blanket"]
}

test "a mug, two cookbooks, a skillet and two blankets go in one Large" {
  shop = ordering([(mug, 1), (cookbook, 2), (skillet, 1), (blanket, 2)], zone: :near)
  expect cheapest(shop) == "Large for 22.68, keeping 139.12"
}

test "honey, a candlestick, a cactus, a skillet and two blankets go in one Large" {
  shop =
    ordering([(honey, 1), (candlestick, 1), (cactus, 1), (skillet, 1), (blanket, 2)], zone: :near)
  expect cheapest(shop) == "Large for 22.82, keeping 130.24"
}

test "two cookbooks, two cactuses, a skillet and two blankets go in one Large" {
  shop = ordering([(cookbook, 2), (cactus, 2), (skillet, 1), (blanket, 2)], zone: :far)
  expect cheapest(shop) == "Large for 60.36, keeping 105.68"
}

test "three lampshades need two boxes, though a Large has the volume" {
  shop = ordering([(lampshade, 3)])
  expect cheapest(shop) == "Large + Medium for 55.06, keeping 43.28"
}

test "the order that the page opens on goes in a Small and a Medium" {
  expect cheapest(example_shop()) == "Small + Medium for 30.48, keeping 69.48"
}

const all_but_the_skillet = [mug, honey, cookbook, lampshade, candlestick, cactus, blanket]

const doubt = "With more than five pieces, there may be a cheaper way to pack this."

test "seven pieces that the search doesn't get in one Large aren't plainly the cheapest"
    with test_tabs {
  tab = open_shop(ordering(one_each(all_but_the_skillet)))
  expect chosen_plan(tab)[1] == "$50.30 to pack and send"
  expect tab.texts(css(".rival .badge")) == ["Cheapest found"]
  expect tab.is_visible(doubt)
}

test "the opening order is the cheapest, until a sixth piece is added" with test_tabs {
  tab = open_shop(example_shop())
  marked = css(".rival:has(.badge) :is(.badge, .rival-title, .rival-cost)")
  expect tab.texts(marked) == ["Cheapest", "Small + Medium", "$30.48 to pack and send"]
  expect not tab.is_visible(doubt)

  tab.click("One more Cookbook")
  finish_search()
  expect tab.texts(marked) == ["Cheapest found", "Medium + Medium", "$35.29 to pack and send"]
  expect tab.is_visible(doubt)

  // The six pieces' plan stays in view during the next search, and so does the doubt about it.
  tab.click("One less Cookbook")
  expect tab.texts(marked) == ["Cheapest found", "Medium + Medium", "$35.29 to pack and send"]
  expect tab.is_visible(doubt)
}

// The name of each step that has a caution, and then what it says.
fn cautions(tab: BrowserTab) -> List<Text> {
  tab.texts(css(".steps li:has(.caution) :is(strong, .caution)"))
}

test "a skillet on a mug has the only caution, on screen and in print" with test_tabs {
  tab = open_shop(ordering([(mug, 1), (cookbook, 1), (skillet, 1), (blanket, 2)]))
  expect chosen_plan(tab)[..2] == ["Large", "$39.49 to pack and send"]
  tab.set_printing(each(false, true))
  expect cautions(tab) == [
    "Iron skillet",
    "It rests on something lighter and fragile: Stoneware mug. Add padding between them.",
  ]
}

test "a cactus on a fifth of its base has the only caution, on screen and in print" with test_tabs {
  tab = open_shop(ordering(one_each([cookbook, lampshade, cactus, skillet, blanket])))
  expect chosen_plan(tab)[..2] == ["Large", "$39.69 to pack and send"]
  tab.set_printing(each(false, true))
  expect cautions(tab) == ["Potted cactus", prop_it_up]
}

test "in the opening order only the honey has a caution" with test_tabs {
  expect cautions(open_shop(example_shop())) == ["Jar of honey", prop_it_up]
}
