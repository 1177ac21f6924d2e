import json
import random
import test_tabs { BrowserTab, css, open_tab }
import ./example { example_shop }
import ./helpers { small_shop }
import ./measures { Usd }
import ./page_helpers {
  fill_in, finish_search, go_to, open_postage, outcome, paste_table, saved_shop, tab_named,
  table_field, table_text,
}
import ./pasted_table { read_table }
import ./postage { Rate }
import ./rate_cells { price_rule, repeated_weight_rule }
import ./shop { Shop }

with test_tabs

fn stamps(tab: BrowserTab) -> List<Text> {
  tab.click("Order")
  finish_search()
  tab.texts(css(".stamp strong"))
}

test "a new rate takes its place in the table, and prices the order" {
  tab = open_postage()
  tab.click("Add a rate")
  fill_in(tab, [("Up to (lb)", "5"), ("Near ($)", "6"), ("Midway ($)", "7.5"), ("Far ($)", "9")])
  tab.click("Save")
  expect tab.is_visible(repeated_weight_rule)
  tab.type("Up to (lb)", "3")
  tab.click("Save")
  expect tab.texts(css("td:first-child")) == ["2 lb", "3 lb", "5 lb", "20 lb"]
  expect tab.texts(css("td:nth-child(4)")) == ["$7.00", "$9.00", "$10.00", "$40.00"]
  expect stamps(tab) == ["$7.50", "$6.00"]
}

test "cells can be typed over, or pasted into" {
  tab = open_postage()
  tab.double_click(css("td", text: "$6.00"))
  tab.type(css("td input"), "6.25")
  tab.press("enter")
  tab.click(css("td", text: "$8.00"))
  tab.paste(css("[role=grid]"), "8.5\t9.5")
  expect stamps(tab) == ["$9.50", "$6.25"]
}

test "without its own rate, a parcel goes at the next one up" {
  tab = open_postage()
  tab.click("Edit the 2 lb rate")
  tab.click("Remove")
  expect stamps(tab) == ["$9.00", "$9.00"]
}

test "a smaller divisor makes a bulky parcel dearer" {
  // Tall is now 5.76 lb by size, and Flat is 2.4 lb.
  tab = open_postage()
  tab.type("Cubic inches to a pound", "50")
  tab.press("enter")
  expect tab.is_visible("A one-foot cube counts as 34 lb 9 oz.")
  expect stamps(tab) == ["$35.00", "$9.00"]
}

test "typing over a cell keeps a price that another tab has changed in its row" {
  tab = open_postage()
  tab.double_click(css("td", text: "$6.00"))
  tab.type(css("td input"), "6.25")

  other = open_tab("/")
  go_to(other, "Postage")
  other.double_click(css("td", text: "$7.00"))
  other.type(css("td input"), "17")
  other.press("enter")

  tab.press("enter")
  expect other.texts(css("td"))[..4] == ["2 lb", "$5.00", "$6.25", "$17.00"]
}

test "typing over any cell changes that cell alone, whatever has been saved meanwhile" {
  set_time_limit(2m)
  tab = open_postage()
  mine = ["3 lb", "$3.00", "$3.00", "$3.00"]
  for at, shown in ["2 lb", "$5.00", "$6.00", "$7.00"] {
    tab.store(:local, "shop", json.encode(small_shop()))
    tab.double_click(css("td", text: shown))
    tab.type(css("td input"), "3")

    theirs = Rate { id: 3, up_to: 1.0, near: 1.1, mid: 1.2, far: 1.3 }
    services = [Service { ..helpers.post, rates: [theirs] }]
    tab.store(:local, "shop", json.encode(Shop { ..small_shop(), services }))
    tab.press("enter")

    var expected: List<Text> = ["1 lb", "$1.10", "$1.20", "$1.30"]
    expected[at] = mine[at]
    expect tab.texts(css("td:not(:last-child)")) == expected
  }
}

test "prices with dollar signs can be pasted on a cell, and change only their own cells" {
  tab = open_postage(example_shop())
  tab.click(css("td", text: "$10.30"))
  tab.paste(css("[role=grid]"), "$9.50\t$12.00\t$18.00")

  var expected = example_shop().rates_of(1)
  expected[5] = Rate { id: 6, up_to: 8.0, near: 9.5, mid: 12.0, far: 18.0 }
  expect saved_shop(tab)?.rates_of(1) == expected
  expect outcome(tab) == ["Small + Medium", "$27.68 to pack and send", "You keep $72.28"]
}

test "a price can be typed with a dollar sign, in a cell or in the dialog" {
  tab = open_postage()
  tab.double_click(css("td", text: "$6.00"))
  tab.type(css("td input"), "$6.25")
  tab.press("enter")
  tab.click("Edit the 2 lb rate")
  fill_in(tab, [("Near ($)", "$4.5"), ("Far ($)", "$1,234.50")])
  expect tab.value("Near ($)") == "$4.5"
  tab.click("Save")
  expect tab.texts(css("td"))[..4] == ["2 lb", "$4.50", "$6.25", "$1,234.50"]
}

test "a dollar sign doesn't let in a weight, or a price that a rate can't have" {
  set_time_limit(2m)
  tab = open_postage()
  for (cell, text) in [("2 lb", "$3"), ("$5.00", "$4.555"), ("$5.00", "$-1"), ("$5.00", "$1\t$")] {
    tab.click(css("td", text: cell))
    tab.paste(css("[role=grid]"), text)
    expect tab.has_text(css("main"), "Nothing was changed.")
  }

  tab.click("Edit the 2 lb rate")
  for text in ["$4.555", "$-1", "$"] {
    tab.type("Near ($)", text)
    tab.click("Save")
    expect tab.count(css(".field-error")) == 1
  }

  expect saved_shop(tab) == small_shop()
}

test "a whole table replaces every row, as one step of Undo" {
  set_time_limit(2m)
  tab = open_postage(example_shop())
  expect tab.count(css(".example-note")) == 1
  paste_table(tab, [
    "Weight|Zone 1|Zone 5|Zone 8",
    "25 lb|$15.00|$20.00|$30.00",
    "1|4.5|5|6",
    "8 lb|$9|$12|$15",
  ])
  expect tab.texts(css("td:not(:last-child)")) == [
    "1 lb", "$4.50", "$5.00", "$6.00",
    "8 lb", "$9.00", "$12.00", "$15.00",
    "25 lb", "$15.00", "$20.00", "$30.00",
  ]
  expect outcome(tab) == ["Large", "$23.86 to pack and send", "You keep $76.10"]
  expect tab.count(css(".example-note")) == 0

  tab.click("Undo the last change")
  expect saved_shop(tab) == example_shop()
  expect outcome(tab)[1] == "$30.48 to pack and send"
}

fn seventy_lines() -> List<Text> {
  List.filled_by(70, at => "{at + 1}|{at + 6}|{at + 7}|{at + 8}")
}

test "a table of seventy rows is kept, and prices the order" {
  set_time_limit(2m)
  tab = open_postage(example_shop())
  paste_table(tab, seventy_lines())
  tab.reload()
  rates = saved_shop(tab)?.rates_of(1) else panic("the shop was saved")
  expect rates.map(it => "{plain(it.up_to)}|{plain(it.near)}|{plain(it.mid)}|{plain(it.far)}")
    == seventy_lines()
  expect outcome(tab) == ["Small + Medium", "$30.68 to pack and send", "You keep $69.28"]
  expect tab.texts(css(".stamp strong")) == ["$13.00", "$14.00"]
}

test "one wrong line changes nothing, and the text stays to be corrected" {
  set_time_limit(8m)
  tab = open_postage(example_shop())
  with_line_40 = ["40|45|46|n/a", "39|45|46|47"].map(
    line => seventy_lines()[..39] + [Text(line)] + seventy_lines()[40..]
  )
  pastes = with_line_40 + [["1|5|six|7", "2|6|7|8"], [""]]
  for at, told in [
    "Line 40: The Far price can't be “n/a”. {price_rule}",
    "Line 40: An earlier line already has the weight 39 lb.",
    "Line 1: The Midway price can't be “six”. {price_rule}",
    "There are no rates in this. Each line needs a weight and three prices, with tabs between them.",
  ] {
    paste_table(tab, pastes[at])
    expect tab.texts(css("dialog [role=alert]")) == [told]
    expect tab.value(table_field) == table_text(pastes[at])
    expect saved_shop(tab) == example_shop()
  }

  paste_table(tab, seventy_lines())
  expect saved_shop(tab)?.rates_of(1).size == 70
}

test "the line that's refused is selected, and in view" {
  set_time_limit(4m)
  tab = open_postage(example_shop())
  var lines = seventy_lines()
  lines[39] = "40|45|46|n/a"
  paste_table(tab, lines)
  expect saved_shop(tab) == example_shop()

  // The line is found again after he has gone elsewhere in the text.
  tab.press("ctrl+home")
  tab.click("Replace every row")
  tab.press("x")
  lines[39] = "x"
  expect tab.value(table_field) == table_text(lines)

  // A press in the middle of the box puts the caret on the line that shows there.
  tab.press("ctrl+home")
  tab.click("Replace every row")
  tab.click(table_field)
  tab.press("y")
  lines[39] = "xy"
  expect tab.value(table_field) == table_text(lines)
}

test "the right line is selected after a heading, blank lines and letters of any size" {
  set_time_limit(2m)
  tab = open_postage()
  above: List<Text> = ["Größe 📦|Near|Midway|Far", "", "1|2|3|4"]
  below: List<Text> = each([], ["3|4|5|6", ""])
  paste_table(tab, above + ["2|🌵|4|5"] + below)
  tab.press("x")
  expect tab.value(table_field) == table_text(above + ["x"] + below)
}

test "a cell that's being typed over keeps to its weight when another tab pastes a table" {
  set_time_limit(2m)
  tab = open_postage()
  tab.double_click(css("td", text: "$6.00"))
  tab.type(css("td input"), "6.25")

  other = open_tab("/")
  go_to(other, "Postage")
  paste_table(other, ["2|1|1|1", "3|2|2|2", "4|3|3|3"])

  tab.press("enter")
  expect other.texts(css("td:nth-child(3)")) == ["$6.25", "$2.00", "$3.00"]
}

fn warnings(tab: BrowserTab) -> List<Text> {
  tab.texts(css("[data-kind=warning]")).map(it => it.replace(" ×", ""))
}

fn paste_on_cell(tab: BrowserTab, cell: Str, lines: [Text]) {
  tab.click(css("td", text: cell))
  tab.paste(css("[role=grid]"), table_text(lines))
}

const two_rows: List<Text> = ["8|$11.00|$14.00|$20.00", "12|$13.00|$18.50|$26.00"]

test "a paste that runs past the Far column changes nothing, and says why" {
  set_time_limit(2m)
  tab = open_postage(example_shop())
  (cell, lines) = each(("$10.30", two_rows), ("$19.20", ["$20.00|$21.00"]))
  paste_on_cell(tab, cell, lines)
  expect saved_shop(tab) == example_shop() and tab.is_disabled("Undo the last change")
  expect warnings(tab).size == 1 and warnings(tab)[0].contains("past the Far column")
  expect not tab.has_text(css("body"), "Changed")
}

test "whole rows are taken on a weight" {
  set_time_limit(2m)
  tab = open_postage(example_shop())
  paste_on_cell(tab, "8 lb", two_rows)
  expect tab.is_visible("Changed 6 cells") and warnings(tab).is_empty()
  expect outcome(tab) == ["Small + Medium", "$31.68 to pack and send", "You keep $68.28"]
}

// A cell's number in hundredths, or none if no rate can have it.
fn hundredths(text: Str) -> Int? {
  (try text.strip_suffix(".25")).to_int().map(it => it * 100 + 25)
}

// The table's numbers in hundredths, from its top row down.
fn numbers_shown(tab: BrowserTab) -> List<List<Int>> {
  texts = tab.texts(css("td:not(:last-child)")).map(it => it.replace("$", "").replace(" lb", ""))
  numbers = texts.map(it => (Usd.read(it) else panic("a cell has a number")).units)
  List.filled_by(numbers.size / 4, row => numbers[row * 4..row * 4 + 4])
}

// The table with all of the paste written on it, or none if that can't be done.
fn overwritten(before: [List<Int>], top: Int, left: Int, paste: [List<Text>]) -> List<List<Int>>? {
  var rows: List<List<Int>> = before
  for down, line in paste {
    for across, text in line {
      if top + down >= rows.size or left + across >= 4 { return none }
      rows[top + down][left + across] = try hundredths(text)
    }
  }

  if Set.of(rows.map(row => row[0])).size == rows.size { rows } else { none }
}

test "any paste on any cell is taken whole, or else nothing changes and there's a warning" {
  set_time_limit(5m)
  var rng = random.new(each(1, 2))
  tab = open_postage()
  for _ in 0..30 {
    if rng.chance(0.2) { tab.click("Up to") }
    (top, left) = (rng.below(3), rng.below(5) * rng.below(2))
    paste = List.filled_by(1 + rng.below(2), _ => {
      List.filled_by(1 + rng.below(4), _ => {
        if rng.chance(0.05) { "1,5" } else { "{1 + rng.below(4)}.25" }
      })
    })

    (before, saved) = (numbers_shown(tab), saved_shop(tab))
    tab.click(css("td", text: tab.texts(css("td:first-child"))[top]))
    for _ in 0..left { tab.press("right") }
    tab.paste(css("[role=grid]"), paste.map(line => line.join("\t")).join("\n"))

    if overwritten(before, top, left, paste) is some(expected) {
      expect numbers_shown(tab).sorted() == expected.sorted() and warnings(tab).is_empty()
    } else {
      expect saved_shop(tab) == saved and warnings(tab).size == 1
      expect not tab.has_text(css("body"), "Changed")
      tab.click("Dismiss")
    }
  }
}

test "a paste keeps the cells that another tab has changed, though this one hasn't heard" {
  set_time_limit(2m)
  tab = open_postage()
  var theirs = small_shop()
  theirs.services[0].rates[2].far = 17.0
  tab.store(:local, "shop", json.encode(theirs), is_heard: false)
  paste_on_cell(tab, "$5.00", ["4|6.25"])
  expect tab.texts(css("td"))[..4] == ["2 lb", "$4.00", "$6.25", "$17.00"]
}

// Types over the cell that shows this, as a person does, and leaves the caret in it.
fn type_over(tab: BrowserTab, cell: Str, text: Str) {
  tab.click(css("td", text: cell))
  tab.press("1")
  tab.type(css("td input"), text)
}

test "a refused price is reported if it's left for another screen, cell or service" {
  set_time_limit(3m)
  shop = helpers.example_with(helpers.courier)
  tab = open_postage(shop)
  typed = each("15,40", "15.405")
  type_over(tab, "$13.40", typed)
  tab.click(each("Order", css("td", text: "$17.90"), tab_named("Courier")))
  expect warnings(tab)
    == ["“{typed}” wasn't saved. Enter from $0 to $100,000, with at most two decimal places."]
  expect saved_shop(tab) == shop
}

test "a good price is saved by the same click, with no warning" {
  set_time_limit(2m)
  tab = open_postage(example_shop())
  type_over(tab, "$13.40", "15.40")
  expect outcome(tab) == ["Small + Medium", "$34.48 to pack and send", "You keep $65.48"]
  expect warnings(tab).is_empty()
}

table Exit     | key: Str    | target: Text {
  enter        | "enter"     | ""
  tab          | "tab"       | ""
  back_tab     | "shift+tab" | ""
  screen       | ""          | "Order"
  service      | ""          | tab_named("Courier")
  cell         | ""          | css("td", text: "$35.00")
  sorting      | ""          | css("th button")
  row_dialog   | ""          | "Edit the 20 lb rate"
  paste_dialog | ""          | "Paste a whole table"
  field        | ""          | "Cubic inches to a pound"
  blank        | ""          | css("h1")
}

// What's typed over a cell of the 2 lb rate, and some words of the rule that it breaks.
table Slip | cell: Str | typed: Str | rule: Str {
  comma    | "$6.00"   | "6,5"      | "from $0 to $100,000, with at most two decimal places"
  nothing  | "$7.00"   | ""         | "from $0 to $100,000, with at most two decimal places"
  too_fine | "2 lb"    | "2.125"    | "from 0.01 to 1000"
  repeat   | "2 lb"    | "5"        | "can't have the same weight"
}

fn two_services() -> Shop {
  Shop { ..small_shop(), services: [helpers.post, helpers.courier] }
}

test "however a cell is left, a refused entry changes nothing, and one warning gives the rule" {
  set_time_limit(5m)
  tab = open_postage(two_services())
  exit = each(Exit.all)
  for slip in Slip.all {
    type_over(tab, slip.cell, slip.typed)
    if exit.key == "" { tab.click(exit.target) } else { tab.press(exit.key) }
    expect saved_shop(tab) == two_services()
    expect warnings(tab).size == 1
    expect warnings(tab)[0].contains("wasn't saved") and warnings(tab)[0].contains(slip.rule)

    tab.press("escape")
    if tab.is_visible(css("td input")) { tab.press_in(css("td input"), "escape") }
    tab.click("Dismiss")
    if exit == :screen { go_to(tab, "Postage") }
    if exit == :service { go_to(tab, "Post") }
  }
}

test "Escape abandons any entry quietly" {
  set_time_limit(2m)
  tab = open_postage()
  for slip in Slip.all {
    type_over(tab, slip.cell, slip.typed)
    tab.press("escape")
  }

  tab.click("Order")
  expect warnings(tab).is_empty() and saved_shop(tab) == small_shop()
}

test "a refused entry is reported though its row has been scrolled away" {
  set_time_limit(3m)
  var shop = small_shop()
  shop.replace_rates(1, read_table(table_text(seventy_lines())))
  tab = open_postage(shop)
  type_over(tab, "1 lb", "x")
  tab.scroll_by(css(".rates"), 0.0, 3000.0)
  expect tab.is_visible("70 lb") and warnings(tab).is_empty()
  tab.click("Order")
  expect warnings(tab).size == 1 and saved_shop(tab) == shop
}

test "a paste into a cell that's open is an entry like any other" {
  set_time_limit(2m)
  tab = open_postage()
  type_over(tab, "$5.00", "")
  tab.paste(css("td input"), "4\t6")
  tab.press("enter")
  expect warnings(tab).size == 1 and warnings(tab)[0].contains("wasn't saved")
  expect saved_shop(tab) == small_shop()
}

test "a first rate that's mistyped is refused, and isn't skipped as a heading" {
  set_time_limit(2m)
  tab = open_postage(example_shop())
  (first, told) = each(
    ("8 10.30 13.40 19.20", "Line 1: It has 1 cell, but"),
    ("8 lbs|10,30|13,40|19,20", "Line 1: The weight can't be “8 lbs”."),
  )
  paste_table(tab, [first, "30|19.40|36.20|56.90"])
  expect saved_shop(tab) == example_shop()
  expect tab.has_text(css("dialog [role=alert]"), told)

  // The text stays, with that line selected.
  tab.press("x")
  expect tab.value(table_field) == table_text(["x", "30|19.40|36.20|56.90"])
}

test "the message says whether a heading was skipped" {
  set_time_limit(2m)
  tab = open_postage(example_shop())
  heading = each("Weight (lb)|Zone 1|Zone 4|Zone 8", "Ground rates, 2027", "")
  paste_table(tab, [heading, "8|10.30|13.40|19.20", "30|19.40|36.20|56.90"])
  note = if heading == "" { "" } else { " The first line was skipped as a heading." }
  expect tab.is_visible("Replaced the table with 2 rates.{note}")
  expect saved_shop(tab)?.rates_of(1).size == 2 and outcome(tab)[1] == "$30.48 to pack and send"
}

test "a weight with its unit is refused if it's typed, and taken if it's pasted" {
  set_time_limit(2m)
  tab = open_postage(example_shop())
  type_over(tab, "8 lb", "7 lb")
  tab.click("Order")
  expect warnings(tab) == [
    "“7 lb” wasn't saved. Enter just the pounds, from 0.01 to 1000, with at most two decimal places.",
  ]
  expect saved_shop(tab) == example_shop()

  go_to(tab, "Postage")
  paste_on_cell(tab, "8 lb", ["7 lb"])
  expect tab.is_visible("Changed 1 cell")
  expect outcome(tab) == ["Small + Medium", "$34.98 to pack and send", "You keep $64.98"]
  expect tab.texts(css(".stamp span"))
    == ["Charged by size, at the 7 lb rate", "Charged by size, at the 12 lb rate"]
}

test "one pasted price fills all the selected cells, as one step of Undo" {
  set_time_limit(2m)
  tab = open_postage(example_shop())
  tab.click(css("td", text: "$10.30"))
  tab.press("shift+right")
  tab.press("shift+down")
  tab.paste(css("[role=grid]"), "$12.60")
  expect tab.texts(css("td:not(:last-child)"))[20..28] == [
    "8 lb", "$12.60", "$12.60", "$19.20",
    "12 lb", "$12.60", "$12.60", "$25.80",
  ]
  expect tab.is_visible("Changed 3 cells")
  expect outcome(tab) == ["Small + Medium", "$28.88 to pack and send", "You keep $71.08"]
  tab.click("Undo the last change")
  expect saved_shop(tab) == example_shop()
}

test "one of Standard's made-up rows keeps its warning at another weight, unless it's pasted at that" {
  set_time_limit(2m)
  tab = open_postage(example_shop())
  paste_table(tab, ["8|10.30|13.40|19.20"])
  expect tab.count(css(".example-note")) == 1
  type_over(tab, "8 lb", "9")
  tab.press("enter")
  finish_search()
  expect tab.is_visible("9 lb") and tab.count(css(".example-note")) == 1

  again = open_postage(example_shop())
  paste_table(again, ["9|10.30|13.40|19.20"])
  finish_search()
  expect again.count(css(".example-note")) == 0
}
