import test_tabs { css }
import ./example { example_shop }
import ./helpers { small_shop }
import ./page_helpers { fill_in, open_postage, outcome, saved_shop }
import ./postage { Rate }

with test_tabs

test "a price can be typed with a dollar sign, in a cell or in the dialog" {
  tab = open_postage()
  tab.double_click(css("td", text: "$6.00"))
  tab.type(css("td input"), "$6.25")
  tab.press("enter")
  tab.click("Edit the 2 lb rate")
  fill_in(tab, [("Near ($)", "$4.5"), ("Far ($)", "$1,234.50")])
  expect tab.value("Near ($)") == "$4.5"
  tab.click("Save")
  expect tab.texts(css("td"))[..4] == ["2 lb", "$4.50", "$6.25", "$1,234.50"]
}

test "prices with dollar signs can be pasted on a cell, and change only their own cells" {
  tab = open_postage(example_shop())
  tab.click(css("td", text: "$10.30"))
  tab.paste(css("[role=grid]"), "$9.50\t$12.00\t$18.00")

  var expected = example_shop().rates_of(1)
  expected[5] = Rate { id: 6, up_to: 8.0, near: 9.5, mid: 12.0, far: 18.0 }
  expect saved_shop(tab)?.rates_of(1) == expected
  expect outcome(tab) == ["Small + Medium", "$27.68 to pack and send", "You keep $72.28"]
}

test "a dollar sign doesn't let in a weight, or a price that a rate can't have" {
  set_time_limit(2m)
  tab = open_postage()
  for (cell, text) in [("2 lb", "$3"), ("$5.00", "$4.555"), ("$5.00", "$-1"), ("$5.00", "$1\t$")] {
    tab.click(css("td", text: cell))
    tab.paste(css("[role=grid]"), text)
    expect tab.has_text(css("main"), "Nothing was changed.")
  }

  tab.click("Edit the 2 lb rate")
  for text in ["$4.555", "$-1", "$"] {
    tab.type("Near ($)", text)
    tab.click("Save")
    expect tab.count(css(".field-error")) == 1
  }

  expect saved_shop(tab) == small_shop()
}
