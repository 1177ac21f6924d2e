import random
import test_tabs { BrowserTab, becomes_true, css, wait }
import ./example { example_shop }
import ./goods { Item }
import ./helpers { candlestick, cookbook, honey, item, mug, ordering, small_shop }
import ./measures { Inches, Pounds, Usd }
import ./page_helpers { choose_plan, finish_search, open_shop, outcome, saved_shop }
import ./postage { Rate }
import ./services { Service }

// Small things of many sizes, which nearly fill several of the boxes.
fn crowded_shop(count: Int) -> Shop {
  var shop = Shop { ..example_shop(), items: [], order: Order {} }
  for id in 1..=count {
    side = [7, 11, 13].map(step => Inches.units(150 + id * step % 17 * 20))
    shop.save_item(Item { ..item(0, side[0], side[1], side[2]), name: "Item {id}", weight: 3.0 })
    expect shop.set_quantity(id, 1)
  }

  shop
}

test "the largest order is packed" with test_tabs {
  set_time_limit(2m)
  tab = open_shop(crowded_shop(39))
  tab.click("One more Item 1")
  finish_search()
  expect tab.count(css(".steps li")) == 40
}

test "the largest order is packed, and goes by the cheapest of five services of seventy rows"
    with test_tabs {
  set_time_limit(2m)
  var shop = crowded_shop(40)
  shop.services = List.filled_by(5, at => {
    rates = List.filled_by(70, row => {
      price = Usd.units(500 + 50 * row + [3, 2, 0, 1, 4][at])
      Rate {
        id: row + 1,
        up_to: Pounds.units(100 * row + 100),
        near: price,
        mid: price,
        far: price,
      }
    })

    Service { id: at + 1, name: "Service {at + 1}", rates }
  })

  tab = open_shop(shop)
  expect tab.count(css(".steps li")) == 40
  expect tab.texts(css(".sent-by")) == ["by Service 3"] and tab.count(css(".others li")) == 4
}

test "during a search the old figures stay whole, and the last change wins" with test_tabs {
  tab = open_shop()
  tab.click("One less Vase")
  expect tab.is_visible("Trying your boxes…")
  expect tab.texts(css(".rival-kept")) == ["You keep $12.78", "You keep $34.44"]
  tab.click("One less Book")
  finish_search()
  expect not tab.is_visible("Trying your boxes…")
  expect tab.texts(css(".steps strong")) == ["Book"]
}

fn is_trying(tab: BrowserTab) -> Bool { tab.is_visible("Trying your boxes…") }

fn boxes_shown(tab: BrowserTab) -> List<Text> { tab.texts(css(".parcel h3")) }

test "a plan that's chosen just after + and − stays, and is the one that's shipped" with test_tabs {
  set_time_limit(2m)
  tab = open_shop(ordering([(honey, 10), (candlestick, 8), (mug, 4), (cookbook, 2)]))
  tab.click(css(".all-plans summary"))
  expect tab.texts(css(".all-plans td .link")) == ["Large + Flat", "Large + Large"]
  expect tab.texts(css(".rival-cost")) == ["$61.12 to pack and send"]

  tab.click("One more Jar of honey")
  tab.click("One less Jar of honey")
  expect becomes_true(5s, () => not is_trying(tab))
  tab.click("Large + Large")
  wait(5s)
  expect boxes_shown(tab) == ["Large", "Large"]
  tab.click("Mark as shipped")
  expect saved_shop(tab)?.cartons.map(it => it.on_hand) == [12, 8, 6, 5, 3, 0]
}

type Act = more | less | undo | redo | buyer | choose | pause

fn do_if_enabled(tab: BrowserTab, button: Str) {
  if tab.is_enabled(button) { tab.click(button) }
}

// All that a plan depends on.
fn saved_but_for_buyer(tab: BrowserTab) -> Shop? {
  saved_shop(tab).map(shop => Shop { ..shop, order: Order { ..shop.order, buyer: "" } })
}

test "an idle page shows and ships the plan chosen since the last change, or else the cheapest"
    with test_tabs {
  set_time_limit(3m)
  var rng = random.new(each(0..8))
  tab = open_shop()
  tab.click(css(".all-plans summary"))
  var expected = "Tall + Flat"
  for step in 0..40 {
    before = saved_but_for_buyer(tab)
    books = tab.value("Quantity of Book")
    match Act.all[rng.below(Act.all.size)] {
      :more => if books != "3" { tab.click("One more Book") }
      :less => if books != "1" { tab.click("One less Book") }
      :undo => do_if_enabled(tab, "Undo the last change")
      :redo => do_if_enabled(tab, "Redo")
      :buyer => {
        tab.type("Buyer", "{step}")
        tab.press("enter")
      }
      :choose => {
        expected = ["Big", "Big + Flat", "Big + Tall"][rng.below(3)]
        tab.click(css(".all-plans .link", text: expected))
      }
      // In a test, a search takes 10 ms.
      :pause => wait(6ms * (1 + rng.below(2)))
    }

    if saved_but_for_buyer(tab) != before { expected = "Tall + Flat" }
    expect is_trying(tab) or boxes_shown(tab).join(" + ") == expected
  }

  finish_search()
  tab.click("Mark as shipped")
  expect saved_shop(tab)?.cartons.map(it => it.on_hand)
    == small_shop().cartons.map(it => it.on_hand - Int(expected.contains(it.name)))
}

test "a click that saves a quantity and chooses a plan does both" with test_tabs {
  tab = open_shop()
  tab.type("Quantity of Book", "3")
  choose_plan(tab, "Big")
  expect is_trying(tab)
  finish_search()
  expect boxes_shown(tab) == ["Big"] and tab.texts(css(".piece-count")) == ["4 pieces"]
}

test "Undo goes back through exactly a hundred changes" with test_tabs {
  set_time_limit(3m)
  tab = open_shop(example_shop())
  for charge in 1..=101 {
    tab.type("Shipping charged ($)", "{charge}")
    tab.press("enter")
  }

  for _ in 0..100 {
    expect tab.is_enabled("Undo the last change")
    tab.click("Undo the last change")
  }

  expect tab.is_disabled("Undo the last change")
  expect tab.value("Shipping charged ($)") == "1.00" and outcome(tab)[2] == "You keep $47.76"
}
