// A carrier's whole rate table, as it's pasted: a line for each rate, with tabs between its cells.
import unicode
import ./paste_refusal { Fault, Refusal }
import ./postage { Rate, has_no_repeats }
import ./rate_cells { Column, fill, read_limit, read_price }
import ./written { is_amount, read_pounds }

// Its rates have no ids yet.
pub type PastedTable { pub readonly rates: List<Rate>, pub readonly had_heading: Bool }
  claim not @rates.is_empty() and has_no_repeats(@rates)

pub fn read_table(text: Str) -> PastedTable {
  spec lines = text.lines()

  // It's taken whole: each line that isn't blank or the heading is a rate, and there's no other.
  claim if succeeds {
    every at, line in lines {
      is_skipped(lines, at) or (read_line(line) returns rate and result.rates.has(rate))
    }
  }

  // Whatever is made of headings, a line that looks like a rate is never lost.
  claim if succeeds {
    every line in lines {
      if looks_like_a_rate(line) { read_line(line) returns rate and result.rates.has(rate) }
    }
  }

  claim if succeeds {
    every rate in result.rates {
      any at in 0..lines.size { gives(lines, at, rate) }
    }
  }

  claim if succeeds {
    result.had_heading
      == any at in 0..lines.size { is_skipped(lines, at) and not is_blank(lines[at]) }
  }

  // It's only refused for a reason, and the line that's named is the first that's wrong.
  claim succeeds or fails :no_rates | :line(_, _)
  claim if fails :no_rates {
    every at in 0..lines.size { is_skipped(lines, at) }
  }

  claim if fails :line(number, _) {
    1 <= number <= lines.size
      and is_wrong(lines, number - 1)
      and every at in 0..number - 1 { not is_wrong(lines, at) }
  }

  var rates = List<Rate>(), limits = Set<Int>(), is_first = true, had_heading = false
  for at, line in text.lines() {
    invariant is_first == every earlier in 0..at { is_blank(lines[earlier]) }
    invariant every earlier in 0..at { not is_wrong(lines, earlier) }
    invariant every earlier in 0..at {
      is_skipped(lines, earlier) or (read_line(lines[earlier]) returns read and rates.has(read))
    }

    invariant every taken in rates {
      any earlier in 0..at { gives(lines, earlier, taken) }
    }

    invariant every limit: Int {
      limits.has(limit) == rates.any(it => it.up_to.units == limit)
    }

    invariant has_no_repeats(rates)

    if is_blank(line) { continue }
    is_heading = is_first and could_be_a_heading(line)
    is_first = false
    if is_heading {
      had_heading = true
      continue
    }

    rate = read_line(line) catch fault { fail Refusal.line(at + 1, fault) }
    if limits.has(rate.up_to.units) { fail Refusal.line(at + 1, :repeat(rate.up_to)) }
    limits.add(rate.up_to.units)
    rates.push(rate)
  }

  if rates.is_empty() { fail Refusal.no_rates }
  PastedTable { rates, had_heading }
}

spec fn looks_like_a_rate(line: Str) -> Bool {
  not is_blank(line) and any cell in line.split('\t').list() {
    written = unicode.trim(cell)
    written.size > 0 and written[0] is '0'..='9' | '.' | '$'
  }
}

spec fn is_skipped(lines: [Str], at: Int) -> Bool {
  is_first = every earlier in 0..at { is_blank(lines[earlier]) }
  is_blank(lines[at]) or (is_first and could_be_a_heading(lines[at]))
}

spec fn gives(lines: [Str], at: Int, rate: Rate) -> Bool {
  not is_skipped(lines, at) and read_line(lines[at]) returns read and read == rate
}

spec fn is_wrong(lines: [Str], at: Int) -> Bool {
  if is_skipped(lines, at) { return false }
  if read_line(lines[at]) returns rate {
    any earlier in 0..at {
      not is_skipped(lines, earlier)
        and read_line(lines[earlier]) returns other
        and other.up_to == rate.up_to
    }
  } else {
    true
  }
}

fn is_blank(line: Str) -> Bool { unicode.trim(line).is_empty() }

fn could_be_a_heading(line: Str) -> Bool {
  not line.split('\t').list().any(cell => is_amount(cell) or begins_as_a_number(cell))
}

// A rate with a slip in it may have no cell that can be read.
fn begins_as_a_number(cell: Str) -> Bool {
  unicode.trim(cell).bytes.first() is some('0'..='9' | '.' | '$')
}

fn read_line(line: Str) -> Rate {
  spec parts = line.split('\t').list()
  claim succeeds
    == (parts.size == 4
      and read_limit(parts[0]) is not none
      and every at in 1..4 { read_price(parts[at]) is not none })
  claim if succeeds {
    read_pounds(parts[0]) == result.up_to
      and read_price(parts[1]) == result.near
      and read_price(parts[2]) == result.mid
      and read_price(parts[3]) == result.far
  }

  cells = line.split('\t').list()
  if cells.size != Column.all.size { fail Fault.cell_count(cells.size) }
  fill(unfilled, 0, cells) catch bad { fail Fault.cell(bad) }
}

// A line replaces all four of these numbers.
const unfilled = Rate { up_to: 1.0, near: 0.0, mid: 0.0, far: 0.0 }
