import test_tabs { css }
import ./example { example_shop }
import ./helpers { small_shop }
import ./page_helpers {
  go_to, open_postage, outcome, paste_on_cell, saved_shop, seventy_lines, tab_named, table_text,
  type_over, warnings,
}
import ./pasted_table { read_table }
import ./shop { Shop }

with test_tabs

test "a good price is saved, with no warning, if it's left for another screen" {
  set_time_limit(2m)
  tab = open_postage(example_shop())
  type_over(tab, "$13.40", "15.40")
  expect outcome(tab) == ["Small + Medium", "$34.48 to pack and send", "You keep $65.48"]
  expect warnings(tab).is_empty()
}

test "a refused price is reported if it's left for another screen, cell or service" {
  set_time_limit(3m)
  shop = helpers.example_with(helpers.courier)
  tab = open_postage(shop)
  typed = each("15,40", "15.405")
  type_over(tab, "$13.40", typed)
  tab.click(each("Order", css("td", text: "$17.90"), tab_named("Courier")))
  expect warnings(tab)
    == ["“{typed}” wasn't saved. Enter from $0 to $100,000, with at most two decimal places."]
  expect saved_shop(tab) == shop
}

test "a weight with its unit is refused if it's typed, and taken if it's pasted" {
  set_time_limit(2m)
  tab = open_postage(example_shop())
  type_over(tab, "8 lb", "7 lb")
  tab.click("Order")
  expect warnings(tab) == [
    "“7 lb” wasn't saved. Enter just the pounds, from 0.01 to 1000, with at most two decimal places.",
  ]
  expect saved_shop(tab) == example_shop()

  go_to(tab, "Postage")
  paste_on_cell(tab, "8 lb", ["7 lb"])
  expect tab.is_visible("Changed 1 cell")
  expect outcome(tab) == ["Small + Medium", "$34.98 to pack and send", "You keep $64.98"]
  expect tab.texts(css(".stamp span"))
    == ["Charged by size, at the 7 lb rate", "Charged by size, at the 12 lb rate"]
}

test "a paste into a cell that's open is an entry like any other" {
  set_time_limit(2m)
  tab = open_postage()
  type_over(tab, "$5.00", "")
  tab.paste(css("td input"), "4\t6")
  tab.press("enter")
  expect warnings(tab).size == 1 and warnings(tab)[0].contains("wasn't saved")
  expect saved_shop(tab) == small_shop()
}

test "a refused entry is reported though its row has been scrolled away" {
  set_time_limit(3m)
  var shop = small_shop()
  shop.replace_rates(1, read_table(table_text(seventy_lines())))
  tab = open_postage(shop)
  type_over(tab, "1 lb", "x")
  tab.scroll_by(css(".rates"), 0.0, 3000.0)
  expect tab.is_visible("70 lb") and warnings(tab).is_empty()
  tab.click("Order")
  expect warnings(tab).size == 1 and saved_shop(tab) == shop
}

table Exit     | key: Str    | target: Text {
  enter        | "enter"     | ""
  tab          | "tab"       | ""
  back_tab     | "shift+tab" | ""
  screen       | ""          | "Order"
  service      | ""          | tab_named("Courier")
  cell         | ""          | css("td", text: "$35.00")
  sorting      | ""          | css("th button")
  row_dialog   | ""          | "Edit the 20 lb rate"
  paste_dialog | ""          | "Paste a whole table"
  field        | ""          | "Cubic inches to a pound"
  blank        | ""          | css("h1")
}

// What's typed over a cell of the 2 lb rate, and some words of the rule that it breaks.
table Slip | cell: Str | typed: Str | rule: Str {
  comma    | "$6.00"   | "6,5"      | "from $0 to $100,000, with at most two decimal places"
  nothing  | "$7.00"   | ""         | "from $0 to $100,000, with at most two decimal places"
  too_fine | "2 lb"    | "2.125"    | "from 0.01 to 1000"
  repeat   | "2 lb"    | "5"        | "can't have the same weight"
}

fn two_services() -> Shop {
  Shop { ..small_shop(), services: [helpers.post, helpers.courier] }
}

test "however a cell is left, a refused entry changes nothing, and one warning gives the rule" {
  set_time_limit(5m)
  tab = open_postage(two_services())
  exit = each(Exit.all)
  for slip in Slip.all {
    type_over(tab, slip.cell, slip.typed)
    if exit.key == "" { tab.click(exit.target) } else { tab.press(exit.key) }
    expect saved_shop(tab) == two_services()
    expect warnings(tab).size == 1
    expect warnings(tab)[0].contains("wasn't saved") and warnings(tab)[0].contains(slip.rule)

    tab.press("escape")
    if tab.is_visible(css("td input")) { tab.press_in(css("td input"), "escape") }
    tab.click("Dismiss")
    if exit == :screen { go_to(tab, "Postage") }
    if exit == :service { go_to(tab, "Post") }
  }
}

test "Escape abandons any entry quietly" {
  set_time_limit(2m)
  tab = open_postage()
  for slip in Slip.all {
    type_over(tab, slip.cell, slip.typed)
    tab.press("escape")
  }

  tab.click("Order")
  expect warnings(tab).is_empty() and saved_shop(tab) == small_shop()
}
