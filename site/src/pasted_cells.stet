// A paste on a cell of the rate table, which fills the rows that are there.
import extra/data_table/cells { Block }
import ./pasted_table { Fault, read_limit }
import ./postage { Rate }
import ./shop { Shop }
import ./written { read_price }

// A rate's cells are its weight, and its Near, Midway and Far prices.
const columns = 4

// The paste's lines are numbered from 1.
pub type Refusal = too_wide | too_long | line(number: Int, fault: Fault) | repeat

// `shown` has the service's rates in the order that they're shown. Returns how many cells changed.
pub fn paste_cells(
  edit shop: Shop,
  service_id: Int,
  shown: [Rate],
  block: Block,
  values: [List<Text>],
) -> Int {
  claim if fails { identical(shop, old shop) }
  claim if (old shop).is_well_formed() { shop.is_well_formed() }

  // Another tab may have changed the cells that the paste doesn't lie over.
  newest = shop.rates_of(service_id)
  before = shown.map(rate => newest.first_where(it => it.id == rate.id) else rate)
  after = paste_on(before, block, values)
  if not shop.save_rates(service_id, after) { fail Refusal.repeat }

  var count = 0
  for at, rate in after {
    was = before[block.top + at]
    count += [0, 1, 2, 3].count(column => number_in(rate, column) != number_in(was, column))
  }

  count
}

// Returns the rows that the paste lies over, as it leaves them.
fn paste_on(rates: [Rate], block: Block, values: [List<Text>]) -> List<Rate> {
  spec lines = spread(values, block)

  // It's taken whole: each text is in the cell that it lies over, and no other cell changes.
  claim if succeeds {
    result.size == lines.size
      and block.top + lines.size <= rates.size
      and every at, texts in lines {
        is_filled(result[at], rates[block.top + at], block.left, texts)
      }
  }

  // It's only refused for a reason.
  claim if fails :too_wide {
    any texts in lines { block.left + texts.size > 4 }
  }

  claim if fails :too_long { block.top + lines.size > rates.size }
  claim if fails :line(number, _) {
    1 <= number <= lines.size and not are_numbers(lines[number - 1], block.left)
  }

  laid = spread(values, block)
  if laid.any(texts => block.left + texts.size > columns) { fail Refusal.too_wide }
  if block.top + laid.size > rates.size { fail Refusal.too_long }

  var changed = List<Rate>()
  for at, texts in laid {
    rate = fill(rates[block.top + at], block.left, texts) catch fault {
      fail Refusal.line(at + 1, fault)
    }

    changed.push(rate)
  }

  changed
}

// A single value fills the selected block, and any more go in from its corner.
fn spread(values: [List<Text>], block: Block) -> List<List<Text>> {
  claim if values is not [[_]] { result == values }
  claim if values is [[only]] {
    result.size == block.bottom - block.top + 1 and every texts in result {
      texts.size == block.right - block.left + 1 and every text in texts { text == only }
    }
  }

  [[only]] = values else return values
  List.filled(block.bottom - block.top + 1, List.filled(block.right - block.left + 1, only))
}

fn fill(was: Rate, left: Size, texts: [Text]) -> Rate {
  require left + texts.size <= columns
  claim if succeeds { is_filled(result, was, left, texts) } else { not are_numbers(texts, left) }

  var rate = was
  for at, text in texts {
    match left + at {
      0 => rate.up_to = read_limit(text) else fail Fault.weight(text)
      1 => rate.near = read_price(text) else fail Fault.price(:near, text)
      2 => rate.mid = read_price(text) else fail Fault.price(:mid, text)
      else => rate.far = read_price(text) else fail Fault.price(:far, text)
    }
  }

  rate
}

spec fn is_filled(rate: Rate, was: Rate, left: Int, texts: [Text]) -> Bool {
  rate.id == was.id and left + texts.size <= 4 and every column in 0..4 {
    if left <= column < left + texts.size {
      number_for(texts[column - left], column) == number_in(rate, column)
    } else {
      number_in(rate, column) == number_in(was, column)
    }
  }
}

spec fn are_numbers(texts: [Text], left: Int) -> Bool {
  every at, text in texts { number_for(text, left + at) is not none }
}

spec fn number_for(text: Str, column: Int) -> Int? {
  if column == 0 { read_limit(text)?.units } else { read_price(text)?.units }
}

// In hundredths of a pound or a dollar.
table number_in(rate: Rate, column: Int) -> Int {
  _ | 0 => rate.up_to.units
  _ | 1 => rate.near.units
  _ | 2 => rate.mid.units
  _ | _ => rate.far.units
}

pub const repeated_limit = "Two rates can't have the same weight."

pub fn Refusal.message(self) -> Text {
  match self {
    :too_wide => "This paste runs past the Far column. Paste whole rows on a weight."
    :too_long => "This paste runs past the last row. Add rates first, or paste a whole table."
    :line(number, fault) => "Line {number}: {fault.message()}"
    :repeat => repeated_limit
  }
}
