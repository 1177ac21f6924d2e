// The ways to share an order between two boxes.
import random
import ./goods { Item }

part proofs/splits

// This is enough for every way of sharing eight different items, and more if some are the same.
const max_splits = 128

pub data Split { first: List<Item>, second: List<Item> }

pub spec fn shares_out(split: Split, items: [Item]) -> Bool {
  every item: Item {
    split.first.count_of(item) + split.second.count_of(item) == items.count_of(item)
  }
}

pub spec fn Split.has(self, first: [Item], second: [Item]) -> Bool {
  is_permutation(@first, first) and is_permutation(@second, second)
}

// No way of sharing eight pieces or fewer is left out.
pub spec fn has_every_split(splits: [Split], items: [Item]) -> Bool {
  every wanted: Split {
    if items.size <= 8
        and shares_out(wanted, items)
        and not wanted.first.is_empty()
        and not wanted.second.is_empty() {
      any split in splits {
        split.has(wanted.first, wanted.second) or split.has(wanted.second, wanted.first)
      }
    }
  }
}

// Every way to split a small order, or some promising ways to split a large one.
pub fn splits_of(items: [Item]) -> List<Split> {
  claim every split in result { shares_out(split, items) }
  claim every split in result { not split.first.is_empty() and not split.second.is_empty() }
  claim has_every_split(result, items)

  splits = all_splits(items) else some_splits(items)
  prove every wanted: Split {
    if shares_out(wanted, items) and not wanted.first.is_empty() {
      is_led_by_first(wanted, items)
        or is_led_by_first(Split { first: wanted.second, second: wanted.first }, items)
    }
  }

  splits.filter(split => not split.first.is_empty() and not split.second.is_empty())
}

// Returns none if there are too many.
fn all_splits(items: [Item]) -> List<Split>? {
  claim if result is some(splits) {
    every split in splits { shares_out(split, items) }
  }

  claim if items.size <= 8 { result is not none }
  claim every wanted: Split {
    if result is some(splits) and is_led_by_first(wanted, items) {
      any split in splits { split.has(wanted.first, wanted.second) }
    }
  }

  var splits: List<Split> = [Split { first: [], second: [] }]
  for at, item in items {
    invariant if at == 0 { splits == [Split { first: [], second: [] }] }
    invariant if 1 <= at <= 8 { splits.size <= 1 << (at - 1) }
    invariant every split in splits { shares_out(split, items[..at]) }
    invariant every wanted: Split {
      if is_led_by_first(wanted, items) {
        any split in splits { split.leads_to(wanted, items[..at]) }
      }
    }

    spec before = splits
    splits = splits.flat_map(split => split.ways_to_add(item))

    prove every wanted: Split {
      if is_led_by_first(wanted, items) {
        any way in splits { way.leads_to(wanted, items[..at + 1]) }
      }
    } by {
      still_leads_to(wanted, before, splits, items, at)
    }

    if splits.size > max_splits { return none }
  }

  splits
}

// The first item always goes in the first box, and copies of an item fill that box before the
// second. Any other way would only repeat one of those.
fn Split.ways_to_add(self, item: Item) -> List<Split> {
  claim every way in result {
    way.adds_to_first(self, item) or way.adds_to_second(self, item)
  }

  claim @is_continued_in(result, item)
  claim result.size <= if @first.is_empty() { 1 } else { 2 }

  var ways = List<Split>()
  if not @second.has(item) { ways.push(Split { ..self, first: @first + [item] }) }
  if not @first.is_empty() { ways.push(Split { ..self, second: @second + [item] }) }
  ways
}

// Lines the items up in a few ways, and cuts each line at every place.
fn some_splits(items: [Item]) -> List<Split> {
  claim every split in result { shares_out(split, items) }

  var splits = List<Split>()
  for round in 0..max(3, max_splits / max(1, items.size)) {
    line = line_up(items, round)
    for cut in 1..line.size {
      splits.push(Split { first: line[..cut], second: line[cut..] })
    }
  }

  splits
}

// Parting the large from the small, or the dense from the airy, is what most often saves postage.
fn line_up(items: [Item], round: Int) -> List<Item> {
  claim is_permutation(result, items)

  if round == 0 { return items.sorted_by(item => item.volume()) }
  if round == 1 {
    return items.sorted_by(item => item.volume() / (item.weight.units + 1))
  }

  var line: List<Item> = items, rng = random.new(round)
  rng.shuffle(edit line)
  line
}
