// Why a paste of rates is refused, whether it's on a cell or a whole table.
import ./measures { plain }
import ./postage { Limit }
import ./rate_cells { BadCell, repeated_weight_rule }

// Lines are numbered from 1, and blank ones count.
pub type Refusal = line(number: Int, fault: Fault) | no_rates | too_wide | too_long | repeat

// What's wrong with one line.
pub type Fault = cell(BadCell) | cell_count(Int) | repeat(Limit)

const four_cells = "a weight and three prices, with tabs between them"

pub fn Refusal.message(self) -> Text {
  match self {
    :line(number, fault) => "Line {number}: {fault.message()}"
    :no_rates => "There are no rates in this. Each line needs {four_cells}."
    :too_wide => "This paste runs past the Far column. Paste whole rows on a weight."
    :too_long => "This paste runs past the last row. Add rates first, or paste a whole table."
    :repeat => repeated_weight_rule
  }
}

fn Fault.message(self) -> Text {
  match self {
    :cell(bad) => bad.message()
    :cell_count(count) => "It has {count.with_noun("cell", "cells")}, but needs {four_cells}."
    :repeat(limit) => "An earlier line already has the weight {plain(limit)} lb."
  }
}
