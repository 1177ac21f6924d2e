// A carrier's whole rate table, as it's pasted: a line for each rate, with tabs between its cells.
import unicode
import ./measures { plain }
import ./postage { Limit, Rate, Zone, has_no_repeats }
import ./written { is_amount, price_rule, read_price, read_pounds }

// Its rates have no ids yet.
pub type PastedTable { pub readonly rates: List<Rate> }
  claim not @rates.is_empty() and has_no_repeats(@rates)

pub type Fault = cell_count(Int) | weight(Text) | price(Zone, Text) | repeat(Limit)

// Lines are numbered from 1, and blank ones count.
pub type Refusal = no_rates | line(number: Int, fault: Fault)

pub fn read_table(text: Str) -> PastedTable { table_of(read_lines(text)) }

// What a line says by itself.
type Line = skipped | rate(Rate) | wrong(Fault)

fn read_lines(text: Str) -> List<Line> {
  var lines = List<Line>(), is_first = true
  for line in text.lines() {
    is_blank = unicode.trim(line).is_empty()
    cells = line.split('\t').list()
    is_heading = is_first and not cells.any(cell => is_amount(cell))
    lines.push(if is_blank or is_heading { :skipped } else { read_line(cells) })
    is_first = is_first and is_blank
  }

  lines
}

fn read_line(cells: [Str]) -> Line {
  [weight, near, mid, far] = cells else return :wrong(:cell_count(cells.size))
  :rate(Rate {
    up_to: read_limit(weight) else return :wrong(:weight(weight)),
    near: read_price(near) else return :wrong(:price(:near, near)),
    mid: read_price(mid) else return :wrong(:price(:mid, mid)),
    far: read_price(far) else return :wrong(:price(:far, far)),
  })
}

fn read_limit(cell: Str) -> Limit? { Limit.of(try read_pounds(cell)) }

fn table_of(lines: [Line]) -> PastedTable {
  var rates = List<Rate>(), limits = Set<Int>()
  for at, line in lines {
    match line {
      :skipped => {}
      :wrong(fault) => fail Refusal.line(at + 1, fault)
      :rate(rate) => {
        if limits.has(rate.up_to.units) { fail Refusal.line(at + 1, :repeat(rate.up_to)) }
        limits.add(rate.up_to.units)
        rates.push(rate)
      }
    }
  }

  if rates.is_empty() { fail Refusal.no_rates }
  PastedTable { rates }
}

pub fn Refusal.message(self) -> Text {
  match self {
    :no_rates => "There are no rates in this. Each line needs {four_cells}."
    :line(number, fault) => "Line {number}: {fault.message()}"
  }
}

const four_cells = "a weight and three prices, with tabs between them"

fn Fault.message(self) -> Text {
  match self {
    :cell_count(count) => "It has {count.with_noun("cell", "cells")}, but needs {four_cells}."
    :weight(cell) => "The weight can't be {quoted(cell)}. {limit_rule}"
    :price(zone, cell) => "The {zone.label} price can't be {quoted(cell)}. {price_rule}"
    :repeat(limit) => "An earlier line already has the weight {plain(limit)} lb."
  }
}

const limit_rule = "Enter from 0.01 to 1,000 pounds, with at most two decimal places."

fn quoted(cell: Str) -> Text {
  written = unicode.trim(cell)
  if written.is_empty() { "empty" } else { "“{written}”" }
}
