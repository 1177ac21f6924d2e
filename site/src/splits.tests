import ./helpers { item }

fn ids(split: Split) -> Text {
  digits = [split.first, split.second].map(side => side.map(each => "{each.id}").join(""))
  digits.join("|")
}

fn different_items(count: Size) -> List<Item> {
  List.filled_by(count, at => item(at + 1, 1.0, 1.0, 1.0))
}

test "a small order is split in every way, once each" {
  expect splits_of([]).is_empty()
  expect splits_of(different_items(1)).is_empty()
  expect splits_of(different_items(3)).map(ids).sorted() == ["12|3", "13|2", "1|23"]
  expect Set.of(splits_of(different_items(8)).map(ids)).size == 127
}

test "copies of an item aren't told apart" {
  expect splits_of(List.filled(40, item(1, 1.0, 1.0, 1.0))).size == 39
}

test "a large order gets some splits, and one has its largest item alone" {
  lampshade = item(99, 12.0, 12.0, 9.0)
  splits = splits_of([lampshade] + different_items(30))
  expect splits.size <= max_splits
  expect splits.any(split => split.second == [lampshade])
}
