// A paste on a cell of the rate table, which fills the rows that are there.
import extra/data_table/cells { Block }
import ./paste_refusal { Refusal }
import ./postage { Rate }
import ./rate_cells { Column, are_numbers, fill, is_filled }
import ./shop { Shop }

// `shown` has the service's rates in the order that they're shown. Returns how many cells changed.
pub fn paste_cells(
  edit shop: Shop,
  service_id: Int,
  shown: [Rate],
  block: Block,
  values: [List<Text>],
) -> Int {
  claim if fails { identical(shop, old shop) }
  claim if (old shop).is_well_formed() { shop.is_well_formed() }

  // Another tab may have changed the cells that the paste doesn't lie over.
  newest = shop.rates_of(service_id)
  before = shown.map(rate => newest.first_where(it => it.id == rate.id) else rate)
  after = paste_on(before, block, values)
  if not shop.save_rates(service_id, after) { fail Refusal.repeat }

  var count = 0
  for at, rate in after {
    was = before[block.top + at]
    count += Column.all.count(column => column.number_in(rate) != column.number_in(was))
  }

  count
}

// Returns the rows that the paste lies over, as it leaves them.
fn paste_on(rates: [Rate], block: Block, values: [List<Text>]) -> List<Rate> {
  spec lines = spread(values, block)

  // It's taken whole: each text is in the cell that it lies over, and no other cell changes.
  claim if succeeds {
    result.size == lines.size
      and block.top + lines.size <= rates.size
      and every at, texts in lines {
        is_filled(result[at], rates[block.top + at], block.left, texts)
      }
  }

  // It's only refused for a reason.
  claim succeeds or fails :too_wide | :too_long | :line(_, _)
  claim if fails :too_wide {
    any texts in lines { block.left + texts.size > 4 }
  }

  claim if fails :too_long { block.top + lines.size > rates.size }
  claim if fails :line(number, _) {
    1 <= number <= lines.size and not are_numbers(lines[number - 1], block.left)
  }

  laid = spread(values, block)
  if laid.any(texts => block.left + texts.size > Column.all.size) { fail Refusal.too_wide }
  if block.top + laid.size > rates.size { fail Refusal.too_long }

  var changed = List<Rate>()
  for at, texts in laid {
    rate = fill(rates[block.top + at], block.left, texts) catch bad {
      fail Refusal.line(at + 1, :cell(bad))
    }

    changed.push(rate)
  }

  changed
}

// A single value fills the selected block, and any more go in from its corner.
fn spread(values: [List<Text>], block: Block) -> List<List<Text>> {
  claim if values is not [[_]] { result == values }
  claim if values is [[only]] {
    result.size == block.bottom - block.top + 1 and every texts in result {
      texts.size == block.right - block.left + 1 and every text in texts { text == only }
    }
  }

  [[only]] = values else return values
  List.filled(block.bottom - block.top + 1, List.filled(block.right - block.left + 1, only))
}
