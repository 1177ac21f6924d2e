import test_tabs { BrowserTab, css }
import ./helpers { blanket, cactus, cookbook, courier, example_with, ordering, skillet }
import ./packing { Block }
import ./page_helpers { choose_plan, open_shop }
import ./services { Service }

with test_tabs

fn rectangle(tab: BrowserTab, selector: Str) -> Text {
  ["x", "y", "width", "height"].map(name => tab.attribute(css(selector), name) else "0").join(" ")
}

test "each parcel shows both its weights, and which one it's charged by" {
  tab = open_shop()
  expect tab.texts(css(".parcel h3")) == ["Tall", "Flat"]
  expect tab.texts(css(".parcel .inside")) == ["6 × 6 × 8 in inside", "8 × 5 × 3 in inside"]
  expect tab.texts(css(".gauge b")) == ["2 lb 12.2 oz", "1 lb 7.1 oz", "1 lb 13.4 oz", "9.6 oz"]
  expect tab.texts(css(".stamp strong")) == ["$9.00", "$6.00"]
  expect tab.texts(css(".stamp span"))
    == ["Charged by weight, at the 5 lb rate", "Charged by weight, at the 2 lb rate"]

  choose_plan(tab, "Big")
  expect tab.texts(css(".gauge b")) == ["5 lb 9.7 oz", "9 lb 9.6 oz"]
  expect tab.texts(css(".gauge.counts span")) == ["Size-based weight"]
  expect tab.attribute(css(".gauge:not(.counts) .track div"), "style") == "width: 58%;"
  expect tab.texts(css(".gauge small"))
    == ["Includes 2 lb 13.7 oz of packaging", "16 × 12 × 10 in outside, ÷ 200"]
  expect tab.texts(css(".stamp span")) == ["Charged by size, at the 20 lb rate"]
}

test "each parcel shows its own service's figures, and what every other would charge" {
  tab = open_shop(example_with(courier))
  expect tab.texts(css("h3, .sent-by")) == ["Small", "by Courier", "Medium", "by Standard"]
  expect tab.texts(css(".gauge:nth-child(2) :is(b, small)")) == [
    "7 lb 9.6 oz", "12 × 11 × 8 in outside, ÷ 139",
    "7 lb 13 oz", "12 × 12 × 9 in outside, ÷ 166",
  ]
  expect tab.texts(css(".stamp strong")) == ["$12.38", "$13.40"]
  expect tab.texts(css(".others li"))
    == ["Standard would charge $13.40.", "Courier would charge $16.88."]
}

test "a service that doesn't take a parcel is listed with its reason" {
  var shop = example_with(courier)
  shop.services.push(Service { id: 3, name: "Letter", rates: courier.rates[..1] })
  tab = open_shop(shop)
  choose_plan(tab, "Large")
  expect tab.texts(css(".others li")) == [
    "Courier takes nothing over its longest side of 17 in.",
    "Letter has no rate for a parcel this heavy or bulky.",
  ]
}

test "the printed sheet names each parcel's service, but not the others" {
  tab = open_shop(example_with(courier))
  expect tab.texts(css(".others li")).size == 2
  tab.set_printing(true)
  expect tab.texts(css(".sent-by")) == ["by Courier", "by Standard"]
  expect tab.is_visible("Postage, Courier") and tab.is_visible("Surcharge")
  expect tab.texts(css(".others li")).is_empty()
}

test "the layers list every piece once, and say how it goes in" {
  tab = open_shop()
  expect tab.texts(css(".layer h4"))
    == ["Layer 1, on the bottom", "Layer 1, on the bottom", "Layer 2"]
  expect tab.texts(css(".steps strong")) == ["Vase", "Book", "Book"]
  expect tab.texts(css(".steps .swatch")) == ["1", "1", "2"]
  expect tab.texts(css(".layer text")) == ["1↑", "1", "2"]
  expect tab.texts(css(".steps small"))[..2]
    == ["Keep upright, 6 in tall, 1 in of wrap", "Right way up, 1 in tall, no wrap"]
  expect tab.count(css(".beneath")) == 1
}

test "a layer is drawn to scale, with each item inside its padding" {
  tab = open_shop()
  choose_plan(tab, "Big")
  expect rectangle(tab, ".layer .floor") == "0 0 1600 1200"
  expect rectangle(tab, ".layer g:nth-of-type(1) .padding") == "0 0 600 600"
  expect rectangle(tab, ".layer g:nth-of-type(1) .bare") == "100 100 400 400"
  expect rectangle(tab, ".layer g:nth-of-type(2) .bare") == "600 0 800 500"
  expect rectangle(tab, ".layer g:nth-of-type(3) .bare") == "600 500 800 500"

  number = css(".layer text", text: "3")
  expect tab.attribute(number, "x") == "1000" and tab.attribute(number, "y") == "750"
}

fn footprint(space: Block, inset: Int) -> Text {
  (x, y) = (space.left.units + inset, space.back.units + inset)
  "{x} {y} {space.right.units - inset - x} {space.front.units - inset - y}"
}

// The name that a layer's list gives for each of its numbers, from the lowest up.
fn names_by_number(tab: BrowserTab, layer: Str) -> List<Text> {
  titles = tab.texts(css("{layer} .steps strong"))
  var named = List<(Int, Text)>()
  for at, label in tab.texts(css("{layer} .steps .swatch")) {
    numbers = label.split(',').list().flat_map(part => {
      ends = part.trim().split_text("–").list().map(it => it.to_int() else panic("not a number"))
      List.filled_by(ends[ends.size - 1] - ends[0] + 1, offset => ends[0] + offset)
    })

    count = if numbers.size == 1 { "" } else { "{numbers.size} × " }
    name = titles[at].strip_prefix(count) else panic("the count is wrong")
    for number in numbers { named.push((number, name)) }
  }

  named.sort()
  expect named.map(it => "{it.0}") == tab.texts(css("{layer} text")).map(it => it.replace("↑", ""))
  named.map(it => it.1)
}

test "each piece of a crowded box is drawn in its own layer, just where the plan has it" {
  wanted = [(cookbook, 2), (cactus, 2), (skillet, 1), (blanket, 2)]
  shop = ordering(wanted, zone: :far)
  packing = shop.plans()[0].parcels()[0].packing
  expect packing.pieces.size == 7 and packing.layer_count() >= 3

  tab = open_shop(shop)
  var drawn = List<Text>()
  for layer in 1..=tab.count(css(".layer")) {
    drawing = ".layer:nth-child({layer})"
    names = names_by_number(tab, drawing)
    expect tab.count(css("{drawing} .padding")) == names.size
    for at, name in names {
      piece = "{drawing} g:nth-of-type({at + 1})"
      (outer, inner) = (rectangle(tab, "{piece} .padding"), rectangle(tab, "{piece} .bare"))
      drawn.push("{layer}, {name}, {outer}, {inner}")
    }
  }

  planned = packing.pieces.map(it => {
    wrap = shop.supplies.padding.around(it.item).units
    "{it.layer}, {it.item.name}, {footprint(it.space, 0)}, {footprint(it.space, wrap)}"
  })

  expect drawn.sorted() == planned.sorted()
  expect tab.count(css(".cutaway .piece")) == 7
}
