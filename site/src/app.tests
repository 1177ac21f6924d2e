import test_tabs { BrowserTab, css, open_blank_tab, open_tab }
import ./example
import ./helpers { cookbook, honey, lampshade, mug, ordering }
import ./page_helpers { finish_search, go_to, open_postage, open_shop, paste_table, type_over }
import ./postage { Rate, Zone }
import ./services { Service }
import ./shop { Order, Shop }

with test_tabs

test "a first visit shows the example order, packed and priced" {
  tab = open_tab("/")
  finish_search()
  expect tab.texts(css(".parcel h3")) == ["Small", "Medium"]
  expect tab.texts(css(".steps strong")).sorted()
    == ["Cookbook", "Jar of honey", "Linen lampshade", "Stoneware mug", "Stoneware mug"]
}

test "the example in README.md runs as shown" {
  tab = open_tab("/")
  finish_search()
  expect tab.texts(css(".rival-title, .rival-cost"))
    == ["Large", "$40.06 to pack and send", "Small + Medium", "$30.48 to pack and send"]
  expect tab.texts(css(".parcel h3, .steps strong"))
    == ["Small", cookbook, mug, mug, honey, "Medium", lampshade]
  expect tab.texts(css(".receipt .total dd"))
    == ["$143.00", "−$29.00", "−$15.21", "−$15.27", "−$14.04", "$69.48"]
  tab.click("Charge $33.68")
  expect tab.texts(css(".kept dd")) == ["$77.34"]
  tab.click("Mark as shipped")
  expect tab.is_visible("Shipped. Took Small + Medium off the shelf.")
}

test "the seller is told if what he saved can't be read" {
  tab = open_tab("/")
  expect tab.count(css("main > .alert")) == 0
  tab.store(:local, "shop", "nonsense")
  tab.reload()
  expect tab.count(css("main > .alert")) == 1
}

test "the warning about made-up rates stays once a single price has been entered" {
  var shop = example.example_shop()
  shop.services[0].rates[0].near = 5.2
  expect open_shop(shop).count(css(".example-note")) == 1
}

// The seller's own prices are a cent more than the example's.
fn own_rate(rate: Rate, but_for: Zone? = none) -> Rate {
  price = Zone.all.map(zone => rate.to(zone) + if zone == but_for { 0.0 } else { 0.01 })
  Rate { ..rate, near: price[0], mid: price[1], far: price[2] }
}

test "an order gets a warning just when a made-up price is behind one of its plans" {
  set_time_limit(2m)

  // A cookbook goes at the 8 lb rate in a Small, and the 30 lb in a Large, but never at half a
  // pound.
  (row, is_used) = each((0, false), (5, true), (9, true))
  left_over = each(Zone.near, Zone.mid, Zone.far)
  var shop = ordering([(cookbook, 1)], zone: each(Zone.near, Zone.far))
  shop.services[0].rates = example.rates.map(rate => own_rate(rate))
  shop.services[0].rates[row] = own_rate(example.rates[row], but_for: left_over)
  expect open_shop(shop).count(css(".example-note"))
    == Int(is_used and left_over == shop.order.zone)
}

test "with nothing on order, the made-up rates warning stays until each example row is changed" {
  var shop = example.example_shop()
  shop.order.quantities.clear()
  entered = each(0, 1, 10, 11)
  for at in 0..entered {
    shop.services[0].rates[at] = own_rate(shop.services[0].rates[at])
  }

  expect open_shop(shop).count(css(".example-note")) == Int(entered < 11)
}

test "the made-up rates warning looks at every service, whatever order its rows were entered in" {
  var shop = example.example_shop()
  shop.services[0].rates = example.rates.map(rate => own_rate(rate))

  // The 8 lb row has all of the example's prices, only the one that's used, or none.
  row = example.rates[5]
  (copied, count) = each((row, 1), (own_rate(row, but_for: :mid), 1), (own_rate(row), 0))
  shop.services.push(Service { id: 2, name: "Copy", rates: [Rate { ..copied, id: 1 }] })
  if copied == row { shop.order = Order {} }
  expect open_shop(shop).count(css(".example-note")) == count
}

test "a made-up row keeps its warning if its weight is typed over, but not if it's pasted anew" {
  set_time_limit(2m)
  tab = open_postage(example.example_shop())
  paste_table(tab, ["8|10.30|13.40|19.20"])
  expect tab.count(css(".example-note")) == 1
  type_over(tab, "8 lb", "9")
  tab.press("enter")
  finish_search()
  expect tab.is_visible("9 lb") and tab.count(css(".example-note")) == 1

  again = open_postage(example.example_shop())
  paste_table(again, ["9|10.30|13.40|19.20"])
  finish_search()
  expect again.count(css(".example-note")) == 0
}

// Each kind of place where the seller types.
table Entry | screen: Str | opener: Str           | field: Str {
  quantity  | "Order"     | ""                    | "Quantity of Book"
  buyer     | "Order"     | ""                    | "Buyer"
  item      | "Items"     | "Edit Vase"           | "Price ($)"
  carton    | "Boxes"     | "Edit Flat"           | "Cost ($)"
  service   | "Postage"   | "Edit Post"           | "Days in transit"
  rate      | "Postage"   | "Edit the 2 lb rate"  | "Far ($)"
  rates     | "Postage"   | "Paste a whole table" | "Your carrier's table"
  cell      | "Postage"   | ""                    | ""
  divisor   | "Postage"   | ""                    | "Cubic inches to a pound"
  fee       | "Costs"     | ""                    | "Share (%)"
}

fn begin_typing(tab: BrowserTab, entry: Entry) {
  go_to(tab, entry.screen)
  if entry == :cell {
    tab.double_click(css("td", text: "$5.00"))
    tab.type(css("td input"), "3")
    return
  }

  if entry.opener == "" {
    tab.type(entry.field, "3")
    return
  }

  // A dialog's entry still isn't saved once its field has been left.
  tab.click(entry.opener)
  tab.type(entry.field, if entry == :rates { "2\t5\t6\t8" } else { "3" })
  tab.press("tab")
}

test "the browser asks before a reload loses anything that's been typed" {
  set_time_limit(2m)
  tab = open_shop()
  for at, entry in Entry.all {
    begin_typing(tab, entry)
    tab.reload()
    expect tab.browser_messages().size == at + 1
  }
}

test "the browser doesn't ask before a reload once an entry has been saved or given up" {
  set_time_limit(2m)
  tab = open_shop()
  for entry in Entry.all {
    if entry.opener != "" or entry == :cell {
      begin_typing(tab, entry)
      tab.press("escape")
      tab.reload()
    }

    begin_typing(tab, entry)
    before = tab.stored(:local, "shop")
    if entry.opener == "" { tab.press("enter") } else { tab.click(css("dialog .primary")) }
    tab.reload()
    expect tab.stored(:local, "shop") != before
    expect tab.browser_messages().is_empty()
  }
}

test "no number field ignores an entry: it's saved, or the page says what's allowed" {
  set_time_limit(3m)
  var shop = helpers.small_shop()
  shop.order.within = 3
  tab = open_shop(shop)
  screen = each(Screen.order, Screen.postage, Screen.costs)
  go_to(tab, screen.label)
  var labels = tab.texts(css("label:has(input[inputmode])"))
  if screen == :order { labels += ["Quantity of Vase", "Quantity of Book"] }
  expect labels.size == tab.count(css("input[inputmode]"))

  for label in labels {
    for entry in ["", "-1", "some", "0.125", "1000000"] {
      (before, shown) = (tab.stored(:local, "shop"), tab.value(label))
      tab.type(label, entry)
      tab.press("enter")
      if entry == "" and label == "Shipping charged ($)" {
        expect tab.stored(:local, "shop") != before
        continue
      }

      if entry == "" and label == "Arrive within (days)" {
        expect tab.stored(:local, "shop") != before and tab.value(label) == ""
        continue
      }

      expect tab.stored(:local, "shop") == before and tab.value(label) == shown
      expect ["from 0 to", "from $0 to", "from 1 to"].any(it => tab.has_text(css("body"), it))
      expect not tab.has_text(css("body"), "isn't valid")
      tab.click("Dismiss")
    }
  }
}

test "a plain number is still read in the seller's own language" {
  tab = open_blank_tab()
  (language, entry) = each(("en", "1,234.5"), ("de", "1234,5"))
  tab.set_language(language)
  tab.visit("/")
  tab.type("Shipping charged ($)", entry)
  tab.press("enter")
  finish_search()
  expect tab.texts(css(".receipt dd")).has("$1,234.50")
}

test "every screen fits a phone" {
  set_time_limit(2m)
  tab = open_tab("/")
  tab.resize(360, 740)
  finish_search()
  for screen in Screen.all {
    go_to(tab, screen.label)
    expect not tab.overflows_horizontally(css("html"))
  }
}

// Three services, one of which has a box and a long name.
fn busy_shop() -> Shop {
  var shop = helpers.example_with_mailer()
  shop.services[1].name = "Priority Mail Express International Flat Rate, Commercial Plus"
  shop.services.push(Service { ..helpers.courier, id: 3 })
  shop
}

test "the screens fit a phone with several services, one of which has a long name" {
  set_time_limit(2m)
  tab = open_shop(busy_shop())
  tab.resize(360, 740)
  tab.click(css(".all-plans summary"))
  for name in ["Order", "Boxes", "Postage", busy_shop().services[1].name] {
    go_to(tab, name)
    expect not tab.overflows_horizontally(css("html"))
  }
}

test "clicking and typing at random breaks nothing" {
  set_time_limit(2m)
  open_shop().run_random_steps(100)
}

test "clicking and typing at random among several services breaks nothing" {
  set_time_limit(3m)
  tab = open_shop(busy_shop())
  go_to(tab, "Postage")
  tab.run_random_steps(100)
}
