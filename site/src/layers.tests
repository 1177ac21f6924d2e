import test_tabs { BrowserTab, css }
import ./example { example_shop }
import ./goods { Carton, Item }
import ./helpers { cactus, candlestick, carton, cookbook, honey, item, mug, ordering }
import ./page_helpers { chosen_plan, open_shop }
import ./shop { Shop }

with test_tabs

// Each parcel's box and each layer's heading, and under that its lines.
fn lists(tab: BrowserTab) -> List<Text> {
  tab.texts(css(".parcel h3, .layer h4, .steps :is(.swatch, strong, small, .caution)"))
}

const bottom = "Layer 1, on the bottom"
const upright_jar = "Keep upright, 5 in tall, 0.5 in of wrap"

test "six jars share a line, and each keeps its number in the drawings" {
  tab = open_shop(ordering([(honey, 6)]))
  expect chosen_plan(tab)[..2] == ["Flat", "$20.29 to pack and send"]
  expect lists(tab) == ["Flat", bottom, "1–6", "6 × Jar of honey", upright_jar]
  expect tab.texts(css(".layer text")) == ["1↑", "2↑", "3↑", "4↑", "5↑", "6↑"]
  expect tab.texts(css(".cutaway text")).sorted() == ["1", "2", "3", "4", "5", "6"]
  expect tab.attribute(css(".cutaway input"), "max") == "6" and tab.is_visible("6 of 6 packed")
}

test "thirty jars have three lines, on screen and in print" {
  set_time_limit(2m)
  tab = open_shop(ordering([(honey, 30)]))
  expect chosen_plan(tab)[..2] == ["Large + Flat", "$66.50 to pack and send"]
  tab.set_printing(each(false, true))
  expect lists(tab) == [
    "Large",
    bottom, "1–12", "12 × Jar of honey", upright_jar,
    "Layer 2", "13–20", "8 × Jar of honey", upright_jar,
    "Flat",
    bottom, "1–10", "10 × Jar of honey", upright_jar,
  ]
}

test "twelve mugs have a line for each pose in each layer, which fits a phone" {
  set_time_limit(2m)
  tab = open_shop(ordering([(mug, 12)]))
  tab.resize(360, 740)
  expect chosen_plan(tab)[..2] == ["Large", "$41.40 to pack and send"]
  lying = "Lying down, 3.5 in tall, 1 in of wrap"
  standing = "Right way up, 4 in tall, 1 in of wrap"
  expect lists(tab) == [
    "Large",
    bottom,
    "1, 2, 4, 5", "4 × Stoneware mug", lying,
    "3, 6", "2 × Stoneware mug", standing,
    "Layer 2",
    "7, 8, 10, 11", "4 × Stoneware mug", lying,
    "9, 12", "2 × Stoneware mug", standing,
  ]
  expect not tab.overflows_horizontally(css("html"))
}

// The box is just long enough for one of each item, so their numbers take turns.
fn striped_shop() -> Shop {
  wide = Item { ..item(1, 3.0, 3.0, 2.0), name: "Beeswax candle in a tin", is_upright: true }
  narrow = Item { ..item(2, 2.0, 3.0, 2.0), name: "Soap", is_upright: true }
  var shop = Shop { ..example_shop(), items: [wide, narrow] }
  shop.cartons = [Carton { ..carton(1, 5.0, 60.0, 2.0), on_hand: 1 }]
  shop.supplies.padding = helpers.padding
  ordering([(wide.name, 20), (narrow.name, 20)], shop: shop)
}

test "on a phone, twenty numbers wrap and leave room for the words" {
  set_time_limit(2m)
  tab = open_shop(striped_shop())
  tab.resize(360, 740)
  label = ".steps li:first-child .swatch"
  expect tab.texts(css(label)) == [List.filled_by(20, at => "{2 * at + 1}").join(", ")]
  (numbers, words) = (tab.bounding_box(css(label)), tab.bounding_box(css("{label} + div")))
  expect numbers.height > 40.0 and numbers.width < words.width
  expect not tab.overflows_horizontally(css(label)) and not tab.overflows_horizontally(css("html"))
}

test "a mixed box's lines come in the order of their lowest numbers" {
  tab = open_shop(ordering([(mug, 3), (candlestick, 2), (cactus, 3)]))
  expect chosen_plan(tab)[..2] == ["Large", "$40.75 to pack and send"]
  expect lists(tab) == [
    "Large",
    bottom,
    "1, 5, 6",
    "3 × Potted cactus",
    "Keep upright, 6 in tall, 1 in of wrap",
    "2",
    "Stoneware mug",
    "Right way up, 4 in tall, 1 in of wrap",
    "3",
    "Candlestick",
    "Right way up, 9 in tall, 0.5 in of wrap",
    "4",
    "Candlestick",
    "Lying down, 3 in tall, 0.5 in of wrap",
    "Layer 2",
    "7, 8",
    "2 × Stoneware mug",
    "On its end, 4.75 in tall, 1 in of wrap",
  ]
}

test "three cookbooks in three layers keep a line each" {
  flat = "Right way up, 1.25 in tall, 0.1 in of wrap"
  expect lists(open_shop(ordering([(cookbook, 3)]))) == [
    "Small",
    bottom, "1", "Cookbook", flat,
    "Layer 2", "2", "Cookbook", flat,
    "Layer 3", "3", "Cookbook", flat,
  ]
}

test "two items with the same name have their own lines, in their own colors" {
  var shop = ordering([(honey, 2)])
  shop.save_item(Item { ..shop.ordered()[0], id: 0, price: 16.0 })
  expect shop.set_quantity(9, 2)
  tab = open_shop(shop)
  expect chosen_plan(tab)[..2] == ["Small", "$15.05 to pack and send"]
  expect lists(tab) == [
    "Small",
    bottom,
    "1, 2", "2 × Jar of honey", upright_jar,
    "3, 4", "2 × Jar of honey", upright_jar,
  ]

  colors = [1, 2].map(at => tab.attribute(css(".steps li:nth-child({at}) .swatch"), "style"))
  expect colors == [1, 3].map(at => tab.attribute(css(".layer g:nth-of-type({at})"), "style"))
  expect colors[0] != colors[1]
}

test "a caution on a shared line names just the steps that need it, on screen and in print" {
  set_time_limit(2m)
  tab = open_shop(ordering([(candlestick, 7), (cactus, 5)]))
  tab.set_printing(each(false, true))
  padding = "It rests on something lighter and fragile: Potted cactus. Add padding between them."
  expect tab.texts(css(".steps li:has(.caution) :is(.swatch, strong, .caution)")) == [
    "7–10", "4 × Candlestick", "Steps 7, 9, 10: {padding}",
    "11", "Candlestick", padding,
  ]
}
