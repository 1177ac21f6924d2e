import test_tabs { css, open_tab }
import ./helpers { finish_search, open_shop }

with test_tabs

test "a first visit shows the example order, packed and priced" {
  tab = open_tab("/")
  finish_search()
  expect tab.texts(css(".parcel h3")) == ["Small", "Medium"]
  expect tab.texts(css(".steps strong")).sorted()
    == ["Cookbook", "Jar of honey", "Linen lampshade", "Stoneware mug", "Stoneware mug"]
}

test "the seller is told if what he saved can't be read" {
  tab = open_tab("/")
  expect tab.count(css("main > .alert")) == 0
  tab.store(:local, "shop", "nonsense")
  tab.reload()
  expect tab.count(css("main > .alert")) == 1
}

test "the warning about made-up rates stays once a single price has been entered" {
  var shop = example.example_shop()
  shop.rates[0].near = 5.2
  expect open_shop(shop).count(css(".example-note")) == 1
}

test "every screen fits a phone" {
  set_time_limit(2m)
  tab = open_tab("/")
  tab.resize(360, 740)
  finish_search()
  for screen in Screen.all {
    tab.click(css("[role=tab]", text: screen.label))
    expect not tab.overflows_horizontally(css("html"))
  }
}

test "clicking and typing at random breaks nothing" {
  set_time_limit(2m)
  open_shop().run_random_steps(100)
}
