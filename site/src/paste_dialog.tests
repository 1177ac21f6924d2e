import test_tabs { css }
import ./example { example_shop }
import ./measures { plain }
import ./page_helpers {
  open_postage, outcome, paste_table, saved_shop, seventy_lines, table_field, table_text,
}
import ./rate_cells { price_rule }

with test_tabs

test "a whole table replaces every row, as one step of Undo" {
  set_time_limit(2m)
  tab = open_postage(example_shop())
  expect tab.count(css(".example-note")) == 1
  paste_table(tab, [
    "Weight|Zone 1|Zone 5|Zone 8",
    "25 lb|$15.00|$20.00|$30.00",
    "1|4.5|5|6",
    "8 lb|$9|$12|$15",
  ])
  expect tab.texts(css("td:not(:last-child)")) == [
    "1 lb", "$4.50", "$5.00", "$6.00",
    "8 lb", "$9.00", "$12.00", "$15.00",
    "25 lb", "$15.00", "$20.00", "$30.00",
  ]
  expect outcome(tab) == ["Large", "$23.86 to pack and send", "You keep $76.10"]
  expect tab.count(css(".example-note")) == 0

  tab.click("Undo the last change")
  expect saved_shop(tab) == example_shop()
  expect outcome(tab)[1] == "$30.48 to pack and send"
}

test "a table of seventy rows is kept, and prices the order" {
  set_time_limit(2m)
  tab = open_postage(example_shop())
  paste_table(tab, seventy_lines())
  tab.reload()
  rates = saved_shop(tab)?.rates_of(1) else panic("the shop was saved")
  expect rates.map(it => "{plain(it.up_to)}|{plain(it.near)}|{plain(it.mid)}|{plain(it.far)}")
    == seventy_lines()
  expect outcome(tab) == ["Small + Medium", "$30.68 to pack and send", "You keep $69.28"]
  expect tab.texts(css(".stamp strong")) == ["$13.00", "$14.00"]
}

test "the message for a pasted table says whether a heading was skipped" {
  set_time_limit(2m)
  tab = open_postage(example_shop())
  heading = each("Weight (lb)|Zone 1|Zone 4|Zone 8", "Ground rates, 2027", "")
  paste_table(tab, [heading, "8|10.30|13.40|19.20", "30|19.40|36.20|56.90"])
  note = if heading == "" { "" } else { " The first line was skipped as a heading." }
  expect tab.is_visible("Replaced the table with 2 rates.{note}")
  expect saved_shop(tab)?.rates_of(1).size == 2 and outcome(tab)[1] == "$30.48 to pack and send"
}

test "a first rate that's mistyped is refused, and isn't skipped as a heading" {
  set_time_limit(2m)
  tab = open_postage(example_shop())
  (first, told) = each(
    ("8 10.30 13.40 19.20", "Line 1: It has 1 cell, but"),
    ("8 lbs|10,30|13,40|19,20", "Line 1: The weight can't be “8 lbs”."),
  )
  paste_table(tab, [first, "30|19.40|36.20|56.90"])
  expect saved_shop(tab) == example_shop()
  expect tab.has_text(css("dialog [role=alert]"), told)

  // The text stays, with that line selected.
  tab.press("x")
  expect tab.value(table_field) == table_text(["x", "30|19.40|36.20|56.90"])
}

test "a table with one wrong line changes nothing, and its text stays to be corrected" {
  set_time_limit(8m)
  tab = open_postage(example_shop())
  with_line_40 = ["40|45|46|n/a", "39|45|46|47"].map(
    line => seventy_lines()[..39] + [Text(line)] + seventy_lines()[40..]
  )
  pastes = with_line_40 + [["1|5|six|7", "2|6|7|8"], [""]]
  for at, told in [
    "Line 40: The Far price can't be “n/a”. {price_rule}",
    "Line 40: An earlier line already has the weight 39 lb.",
    "Line 1: The Midway price can't be “six”. {price_rule}",
    "There are no rates in this. Each line needs a weight and three prices, with tabs between them.",
  ] {
    paste_table(tab, pastes[at])
    expect tab.texts(css("dialog [role=alert]")) == [told]
    expect tab.value(table_field) == table_text(pastes[at])
    expect saved_shop(tab) == example_shop()
  }

  paste_table(tab, seventy_lines())
  expect saved_shop(tab)?.rates_of(1).size == 70
}

test "the line that's refused is selected, and in view" {
  set_time_limit(4m)
  tab = open_postage(example_shop())
  var lines = seventy_lines()
  lines[39] = "40|45|46|n/a"
  paste_table(tab, lines)
  expect saved_shop(tab) == example_shop()

  // The line is found again after he has gone elsewhere in the text.
  tab.press("ctrl+home")
  tab.click("Replace every row")
  tab.press("x")
  lines[39] = "x"
  expect tab.value(table_field) == table_text(lines)

  // A press in the middle of the box puts the caret on the line that shows there.
  tab.press("ctrl+home")
  tab.click("Replace every row")
  tab.click(table_field)
  tab.press("y")
  lines[39] = "xy"
  expect tab.value(table_field) == table_text(lines)
}

test "the right line is selected after a heading, blank lines and letters of any size" {
  set_time_limit(2m)
  tab = open_postage()
  above: List<Text> = ["Größe 📦|Near|Midway|Far", "", "1|2|3|4"]
  below: List<Text> = each([], ["3|4|5|6", ""])
  paste_table(tab, above + ["2|🌵|4|5"] + below)
  tab.press("x")
  expect tab.value(table_field) == table_text(above + ["x"] + below)
}
