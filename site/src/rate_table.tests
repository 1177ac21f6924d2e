import json
import random
import test_tabs { BrowserTab, css, open_tab }
import ./example { example_shop }
import ./helpers { small_shop }
import ./measures { Usd }
import ./page_helpers {
  go_to, open_postage, outcome, paste_on_cell, paste_table, saved_shop, stamps, warnings,
}
import ./shop { Shop }

with test_tabs

test "cells can be typed over, or pasted into" {
  tab = open_postage()
  tab.double_click(css("td", text: "$6.00"))
  tab.type(css("td input"), "6.25")
  tab.press("enter")
  tab.click(css("td", text: "$8.00"))
  tab.paste(css("[role=grid]"), "8.5\t9.5")
  expect stamps(tab) == ["$9.50", "$6.25"]
}

test "typing over a cell keeps a price that another tab has changed in its row" {
  tab = open_postage()
  tab.double_click(css("td", text: "$6.00"))
  tab.type(css("td input"), "6.25")

  other = open_tab("/")
  go_to(other, "Postage")
  other.double_click(css("td", text: "$7.00"))
  other.type(css("td input"), "17")
  other.press("enter")

  tab.press("enter")
  expect other.texts(css("td"))[..4] == ["2 lb", "$5.00", "$6.25", "$17.00"]
}

test "typing over any cell changes that cell alone, whatever has been saved meanwhile" {
  set_time_limit(2m)
  tab = open_postage()
  mine = ["3 lb", "$3.00", "$3.00", "$3.00"]
  for at, shown in ["2 lb", "$5.00", "$6.00", "$7.00"] {
    tab.store(:local, "shop", json.encode(small_shop()))
    tab.double_click(css("td", text: shown))
    tab.type(css("td input"), "3")

    theirs = Rate { id: 3, up_to: 1.0, near: 1.1, mid: 1.2, far: 1.3 }
    services = [Service { ..helpers.post, rates: [theirs] }]
    tab.store(:local, "shop", json.encode(Shop { ..small_shop(), services }))
    tab.press("enter")

    var expected: List<Text> = ["1 lb", "$1.10", "$1.20", "$1.30"]
    expected[at] = mine[at]
    expect tab.texts(css("td:not(:last-child)")) == expected
  }
}

test "a cell that's being typed over keeps to its weight when another tab pastes a table" {
  set_time_limit(2m)
  tab = open_postage()
  tab.double_click(css("td", text: "$6.00"))
  tab.type(css("td input"), "6.25")

  other = open_tab("/")
  go_to(other, "Postage")
  paste_table(other, ["2|1|1|1", "3|2|2|2", "4|3|3|3"])

  tab.press("enter")
  expect other.texts(css("td:nth-child(3)")) == ["$6.25", "$2.00", "$3.00"]
}

const two_rows: List<Text> = ["8|$11.00|$14.00|$20.00", "12|$13.00|$18.50|$26.00"]

test "whole rows can be pasted on a weight" {
  set_time_limit(2m)
  tab = open_postage(example_shop())
  paste_on_cell(tab, "8 lb", two_rows)
  expect tab.is_visible("Changed 6 cells") and warnings(tab).is_empty()
  expect outcome(tab) == ["Small + Medium", "$31.68 to pack and send", "You keep $68.28"]
}

test "one pasted price fills all the selected cells, as one step of Undo" {
  set_time_limit(2m)
  tab = open_postage(example_shop())
  tab.click(css("td", text: "$10.30"))
  tab.press("shift+right")
  tab.press("shift+down")
  tab.paste(css("[role=grid]"), "$12.60")
  expect tab.texts(css("td:not(:last-child)"))[20..28] == [
    "8 lb", "$12.60", "$12.60", "$19.20",
    "12 lb", "$12.60", "$12.60", "$25.80",
  ]
  expect tab.is_visible("Changed 3 cells")
  expect outcome(tab) == ["Small + Medium", "$28.88 to pack and send", "You keep $71.08"]
  tab.click("Undo the last change")
  expect saved_shop(tab) == example_shop()
}

test "a paste that runs past the Far column changes nothing, and says why" {
  set_time_limit(2m)
  tab = open_postage(example_shop())
  (cell, lines) = each(("$10.30", two_rows), ("$19.20", ["$20.00|$21.00"]))
  paste_on_cell(tab, cell, lines)
  expect saved_shop(tab) == example_shop() and tab.is_disabled("Undo the last change")
  expect warnings(tab).size == 1 and warnings(tab)[0].contains("past the Far column")
  expect not tab.has_text(css("body"), "Changed")
}

test "a paste keeps the cells that another tab has changed, though this one hasn't heard" {
  set_time_limit(2m)
  tab = open_postage()
  var theirs = small_shop()
  theirs.services[0].rates[2].far = 17.0
  tab.store(:local, "shop", json.encode(theirs), is_heard: false)
  paste_on_cell(tab, "$5.00", ["4|6.25"])
  expect tab.texts(css("td"))[..4] == ["2 lb", "$4.00", "$6.25", "$17.00"]
}

// A cell's number in hundredths, or none if no rate can have it.
fn hundredths(text: Str) -> Int? {
  (try text.strip_suffix(".25")).to_int().map(it => it * 100 + 25)
}

// The table's numbers in hundredths, from its top row down.
fn numbers_shown(tab: BrowserTab) -> List<List<Int>> {
  texts = tab.texts(css("td:not(:last-child)")).map(it => it.replace("$", "").replace(" lb", ""))
  numbers = texts.map(it => (Usd.read(it) else panic("a cell has a number")).units)
  List.filled_by(numbers.size / 4, row => numbers[row * 4..row * 4 + 4])
}

// The table with all of the paste written on it, or none if that can't be done.
fn overwritten(before: [List<Int>], top: Int, left: Int, paste: [List<Text>]) -> List<List<Int>>? {
  var rows: List<List<Int>> = before
  for down, line in paste {
    for across, text in line {
      if top + down >= rows.size or left + across >= 4 { return none }
      rows[top + down][left + across] = try hundredths(text)
    }
  }

  if Set.of(rows.map(row => row[0])).size == rows.size { rows } else { none }
}

test "any paste on any cell is taken whole, or else nothing changes and there's a warning" {
  set_time_limit(5m)
  var rng = random.new(each(1, 2))
  tab = open_postage()
  for _ in 0..30 {
    if rng.chance(0.2) { tab.click("Up to") }
    (top, left) = (rng.below(3), rng.below(5) * rng.below(2))
    paste = List.filled_by(1 + rng.below(2), _ => {
      List.filled_by(1 + rng.below(4), _ => {
        if rng.chance(0.05) { "1,5" } else { "{1 + rng.below(4)}.25" }
      })
    })

    (before, saved) = (numbers_shown(tab), saved_shop(tab))
    tab.click(css("td", text: tab.texts(css("td:first-child"))[top]))
    for _ in 0..left { tab.press("right") }
    tab.paste(css("[role=grid]"), paste.map(line => line.join("\t")).join("\n"))

    if overwritten(before, top, left, paste) is some(expected) {
      expect numbers_shown(tab).sorted() == expected.sorted() and warnings(tab).is_empty()
    } else {
      expect saved_shop(tab) == saved and warnings(tab).size == 1
      expect not tab.has_text(css("body"), "Changed")
      tab.click("Dismiss")
    }
  }
}
