import test_tabs { css }
import ./example { example_shop }
import ./helpers { courier, example_with }
import ./page_helpers { open_shop }

test "every plan is listed, cheapest first, and any can be chosen" with test_tabs {
  tab = open_shop()
  tab.click("Compare all 4 ways to send it")
  expect tab.texts(css(".all-plans td .link")) == ["Tall + Flat", "Big", "Big + Flat", "Big + Tall"]
  expect tab.texts(css(".all-plans td:nth-child(3)")) == ["$15.00", "$35.00", "$41.00", "$41.00"]
  expect tab.texts(css(".all-plans td:nth-child(4)")) == ["$4.06", "$5.72", "$6.69", "$7.26"]
  expect tab.texts(css(".all-plans td:nth-child(5)")) == ["$34.44", "$12.78", "$5.81", "$5.24"]

  tab.click("Big + Tall")
  expect tab.texts(css(".parcel h3")) == ["Big", "Tall"]
  expect tab.texts(css(".kept dd")) == ["$5.24"]
}

test "each plan names its parcels' services, and its postage has the surcharge" with test_tabs {
  tab = open_shop(example_with(courier))
  expect tab.texts(css(".rival-title, .rival-services, .rival-cost")) == [
    "Large", "by Standard", "$40.06 to pack and send",
    "Small + Medium", "by Courier + Standard", "$29.46 to pack and send",
  ]
  tab.click(css(".all-plans summary"))
  expect tab.texts(css(".all-plans tr:first-child td"))[1..]
    == ["Courier + Standard", "$25.78", "$3.68", "$70.50"]
}

test "a service that takes both parcels is named once" with test_tabs {
  tab = open_shop(example_shop())
  expect tab.texts(css(".rival-title, .rival-services"))
    == ["Large", "by Standard", "Small + Medium", "by Standard"]
  tab.click(css(".all-plans summary"))
  expect tab.texts(css(".all-plans tr:first-child td"))[..2] == ["Small + Medium Shown", "Standard"]
}

test "a plan that's chosen from a sorted list is the one in that row" with test_tabs {
  tab = open_shop(example_shop())
  tab.click("Compare all 10 ways to send it")
  for _ in 0..2 { tab.click(css("th button", text: "Materials")) }
  boxes_and_materials = "td:is(:first-child, :nth-child(4))"
  expect tab.texts(css(".all-plans tr:first-child {boxes_and_materials}"))
    == ["Large + Large", "$7.37"]
  expect tab.texts(css(".all-plans tr:last-child {boxes_and_materials}"))
    == ["Small + Medium Shown", "$3.68"]

  tab.click(css(".all-plans tr:first-child .link"))
  expect tab.texts(css(".parcel h3")) == ["Large", "Large"]
  expect tab.texts(css(".kept dd")) == ["$20.19"]
}
