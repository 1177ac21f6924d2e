// The definitions and lemmas that only splits.stet's proofs use.
part of splits

// all_splits lists a split this way round, and not its mirror image.
spec fn is_led_by_first(split: Split, items: [Item]) -> Bool {
  shares_out(split, items) and items.size > 0 and split.first.has(items[0])
}

// Of the items that are done, each has gone in the first box for as long as that wanted more.
spec fn Split.leads_to(self, wanted: Split, done: [Item]) -> Bool {
  shares_out(self, done) and every item: Item {
    @first.count_of(item) == min(done.count_of(item), wanted.first.count_of(item))
  }
}

spec fn Split.adds_to_first(self, split: Split, item: Item) -> Bool {
  @first == split.first + [item] and @second == split.second
}

spec fn Split.adds_to_second(self, split: Split, item: Item) -> Bool {
  @first == split.first and @second == split.second + [item]
}

spec fn Split.is_continued_in(self, ways: [Split], item: Item) -> Bool {
  (@second.has(item) or any way in ways { way.adds_to_first(self, item) })
    and (@first.is_empty() or any way in ways { way.adds_to_second(self, item) })
}

proof fn still_leads_to(wanted: Split, before: [Split], ways: [Split], items: [Item], at: Int) {
  require 0 <= at < items.size, is_led_by_first(wanted, items)
  require any split in before { split.leads_to(wanted, items[..at]) }
  require every split in before { split.is_continued_in(ways, items[at]) }
  claim any way in ways { way.leads_to(wanted, items[..at + 1]) }

  (item, done) = (items[at], items[..at])
  if before.first_where(it => it.leads_to(wanted, done)) is some(split) {
    if done.count_of(item) < wanted.first.count_of(item) {
      prove split.second.count_of(item) == 0
      prove every way in ways {
        if way.adds_to_first(split, item) { way.leads_to(wanted, done + [item]) }
      }
    } else {
      prove wanted.first.count_of(items[0]) > 0
      prove done.count_of(done[0]) > 0
    }
  }
}
