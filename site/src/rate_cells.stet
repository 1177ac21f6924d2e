// The four cells of a rate: how each is read from text, and what the seller is told that it allows.
import unicode
import ./measures { Price }
import ./postage { Limit, Rate, Zone }
import ./written { read_dollars, read_pounds }

// They're in the order that they're shown and pasted, and each has the name of its field in a Rate.
pub table Column | zone: Zone? {
  up_to          | none
  near           | :near
  mid            | :mid
  far            | :far
}

pub const price_rule = "Enter from $0 to $100,000, with at most two decimal places."
pub const repeated_weight_rule = "Two rates can't have the same weight."

// A weight has two rules because it has two readers. `read_limit` reads a pasted one, which may
// have "lb" or a comma. The grid reads a typed one by itself, and takes neither.
pub const pasted_weight_rule = "Enter from 0.01 to 1,000 pounds, with at most two decimal places."

pub const typed_weight_rule =
  "Enter just the pounds, from 0.01 to 1000, with at most two decimal places."

pub fn read_limit(text: Str) -> Limit? { Limit.of(try read_pounds(text)) }

pub fn read_price(text: Str) -> Price? { Price.of(try read_dollars(text)) }

// A text that was pasted in a column which can't have it.
pub data BadCell { column: Column, text: Text }

// Reads the texts into a rate's cells. The first goes `left` columns along.
pub fn fill(was: Rate, left: Size, texts: [Str]) -> Rate {
  require left + texts.size <= Column.all.size
  claim if succeeds { is_filled(result, was, left, texts) }
  claim succeeds == are_numbers(texts, left)

  var rate = was
  for at, text in texts {
    column = Column.all[left + at]
    match column {
      :up_to => rate.up_to = read_limit(text) else fail BadCell { column, text }
      :near => rate.near = read_price(text) else fail BadCell { column, text }
      :mid => rate.mid = read_price(text) else fail BadCell { column, text }
      :far => rate.far = read_price(text) else fail BadCell { column, text }
    }
  }

  rate
}

pub spec fn is_filled(rate: Rate, was: Rate, left: Int, texts: [Str]) -> Bool {
  rate.id == was.id and left + texts.size <= 4 and every at, column in Column.all {
    if left <= at < left + texts.size {
      column.number_for(texts[at - left]) == column.number_in(rate)
    } else {
      column.number_in(rate) == column.number_in(was)
    }
  }
}

pub spec fn are_numbers(texts: [Str], left: Int) -> Bool {
  every at, column in Column.all {
    if left <= at < left + texts.size { column.number_for(texts[at - left]) is not none }
  }
}

spec fn Column.number_for(self, text: Str) -> Int? {
  if self == :up_to { read_limit(text)?.units } else { read_price(text)?.units }
}

// In hundredths of a pound or a dollar.
pub fn Column.number_in(self, rate: Rate) -> Int {
  if @zone is some(zone) { rate.to(zone).units } else { rate.up_to.units }
}

pub fn Column.copy_cell(self, from: Rate, edit to: Rate) {
  match self {
    :up_to => to.up_to = from.up_to
    :near => to.near = from.near
    :mid => to.mid = from.mid
    :far => to.far = from.far
  }
}

pub fn BadCell.message(self) -> Text {
  written = unicode.trim(@text)
  quoted = if written.is_empty() { "empty" } else { "“{written}”" }
  match @column.zone {
    some(zone) => "The {zone.label} price can't be {quoted}. {price_rule}"
    none => "The weight can't be {quoted}. {pasted_weight_rule}"
  }
}
