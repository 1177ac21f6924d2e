import ./helpers { rates, small_shop }
import ./rate_cells { pasted_weight_rule, price_rule, repeated_weight_rule }

fn corner(top: Size, left: Size) -> Block { Block { top, bottom: top, left, right: left } }

fn complaint(block: Block, values: [List<Text>]) -> Text {
  var shop = small_shop()
  _ = paste_cells(edit shop, 1, rates, block, values) catch refusal { return refusal.message() }
  "It was taken."
}

test "a single value fills the block, and only the cells that differ are counted" {
  var shop = small_shop()
  block = Block { top: 0, bottom: 1, left: 2, right: 3 }
  expect paste_cells(edit shop, 1, rates, block, [["$9"]]) == 3
  expect shop.rates_of(1)
    == [Rate { ..rates[0], far: 9.0 }, Rate { ..rates[1], mid: 9.0, far: 9.0 }, rates[2]]
}

test "weights are read as in a whole table, and two rows can swap theirs" {
  expect complaint(corner(0, 0), [["20 lb"], ["5"]]) == "It was taken."
}

test "a paste on a cell that's refused says what's wrong" {
  expect complaint(corner(0, 1), [[""]]) == "Line 1: The Near price can't be empty. {price_rule}"
  expect complaint(corner(0, 2), [["1"], ["1", "2", ""]]).contains("past the Far column")
  expect complaint(corner(0, 4), [["1"]]).contains("past the Far column")
  expect complaint(corner(2, 1), [["1"], ["2"]]).contains("past the last row")
  expect complaint(corner(0, 0), [["2"]]) == repeated_weight_rule
  expect complaint(corner(0, 0), [["8.125"]])
    == "Line 1: The weight can't be “8.125”. {pasted_weight_rule}"
  expect complaint(corner(0, 2), [["1"], ["1", "1,5"]])
    == "Line 2: The Far price can't be “1,5”. {price_rule}"
}
