import test_tabs { css }
import ./helpers { open_shop, small_shop }

with test_tabs

fn heading_after(make_change: fn(edit Shop)) -> Text {
  var changed = small_shop()
  make_change(edit changed)
  open_shop(changed).texts(css(".no-plan h2")).join("")
}

test "it says when something is missing" {
  expect heading_after(it => it.order.quantities.clear()) == "What did they order?"
  expect heading_after(it => it.cartons.clear()) == "You have no boxes on hand."
  expect heading_after(it => it.services[0].rates.clear()) == "Your rate table is empty."
}

test "it names an item that fits no box, with the room that it needs" {
  var changed = small_shop()
  changed.items[0].size.height = 8.5
  tab = open_shop(changed)
  expect tab.is_visible("Vase fits no box on hand.")
  expect tab.is_visible("With its padding it needs 6 × 6 × 10.5 in, standing upright.")
  expect tab.count(css(".receipt")) == 0
}

test "it tells too heavy from too much" {
  expect heading_after(it => it.items[1].weight = 400.0) == "Book is beyond your rates."
  expect heading_after(it => it.items[1].weight = 300.0) == "This order is beyond your rates."
  expect heading_after(it => it.order.quantities[1] = 6)
    == "No way was found to send this in one box or two."
}
