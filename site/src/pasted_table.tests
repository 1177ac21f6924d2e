import random
import ./measures { dollars, plain }
import ./rate_cells { BadCell, pasted_weight_rule, price_rule }

// In these tests | stands for a tab.
fn pasted(lines: [Str]) -> List<Rate> { read_table(lines.join("\n").replace("|", "\t")).rates }

fn complaint(lines: [Str]) -> Text {
  _ = pasted(lines) catch refusal { return refusal.message() }
  "It was taken."
}

test "a heading, units, dollar signs, spaces and blank lines are all taken" {
  expect pasted([
    "",
    "Weight|Zone 1|Zone 5|Zone 8",
    "25 lb|$15.00|$20.00|$30.00\r",
    " || ",
    " 1 |4.5| 5|6\u{a0}",
  ])
    == [
      Rate { up_to: 25.0, near: 15.0, mid: 20.0, far: 30.0 },
      Rate { up_to: 1.0, near: 4.5, mid: 5.0, far: 6.0 },
    ]
}

test "a heading may have any number of cells, but only the first line can be one" {
  expect pasted([each("Ground rates, 2027", "|Near|Midway|Far|NaN|inf"), "1|2|3|4"]).size == 1
  expect pasted(["Ground", "Weight|Near|Midway|Far", "1|2|3|4"]) fails :line(2, :cell(BadCell {
    column: :up_to,
    text: "Weight",
  }))
}

test "a first line that has a weight or a price isn't skipped, even if no rate could have it" {
  first = each("1|5|six|7", "Weight|1|5|8", "8 lb", "a|b|c|$4", "0.0625 lb|a|b|c", "-1|-2|-3|-4")
  expect pasted([first, "2|6|7|8"]) fails :line(1, _)
}

test "a first line isn't skipped if it has a cell that only begins as a number does" {
  cell = each("8 10.30 13.40 19.20", "0 lbs", "9x", ".5 lbs", "$", "\u{a0} 2027 rates ")
  expect pasted([each(cell, "Weight|Near|{cell}|Far"), "2|6|7|8"]) fails :line(1, _)
}

test "the first line that's wrong is named, counting every line, with what's wrong" {
  start = ["", "Weight|Near|Midway|Far", "1|2|3|4", ""]
  for (line, expected) in [
    ("2|3|4", "It has 3 cells, but needs a weight and three prices, with tabs between them."),
    ("2|3|4|5|", "It has 5 cells, but needs a weight and three prices, with tabs between them."),
    ("0|3|4|5", "The weight can't be “0”. {pasted_weight_rule}"),
    ("1000.01|3|4|5", "The weight can't be “1000.01”. {pasted_weight_rule}"),
    ("0.125 lb|3|4|5", "The weight can't be “0.125 lb”. {pasted_weight_rule}"),
    ("2|-3|4|5", "The Near price can't be “-3”. {price_rule}"),
    ("2|3| |5", "The Midway price can't be empty. {price_rule}"),
    ("2|3|4|100000.01", "The Far price can't be “100000.01”. {price_rule}"),
    ("1.00 lb|3|4|5", "An earlier line already has the weight 1 lb."),
  ] {
    expect complaint(start + [line, "nonsense"]) == "Line 5: {expected}"
  }
}

test "a paste with no rates is refused" {
  expect pasted([each("", " |\n\n", "Weight|Near|Midway|Far")]) fails :no_rates
}

test "any rates read back as they were written" (rows: List<Rate>, seed: u32) {
  var rng = random.new(seed)
  var rates = List<Rate>(), lines = List<Text>()
  if rng.chance(0.5) { lines.push("Weight|Zone 1|Zone 5|Zone 8") }
  for row in rows {
    if rates.any(it => it.up_to == row.up_to) { continue }
    rates.push(Rate { ..row, id: 0 })
    weight = if rng.chance(0.5) { "{plain(row.up_to)} lb" } else { " {row.up_to}" }
    prices =
      [row.near, row.mid, row.far].map(it => if rng.chance(0.5) { dollars(it) } else { plain(it) })
    lines.push("{weight}|{prices.join(" |")}")
    if rng.chance(0.2) { lines.push("") }
  }

  if rates.is_empty() { return }
  expect pasted(lines.map(line => line[..])) == rates
}
