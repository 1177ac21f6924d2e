// What's shown in place of a plan when there isn't one.
import icons { Icon }
import ./obstacle { obstacle_for }
import ./shop { Shop }

pub view NoPlan(shop: Shop) {
  live words = explain(shop)

  <section class="no-plan" role="status">
    <Icon name={icons.package_open} class="picture"/>
    <h2>{@words.0}</h2>
    <p>{@words.1}</p>
  </section>
}

// Returns what's wrong, and what to do about it.
fn explain(shop: Shop) -> (Text, Text) {
  match obstacle_for(shop) {
    :nothing_ordered =>
      ("What did they order?", "Press + beside an item, and the boxes will be tried for you.")
    :no_boxes => ("You have no boxes on hand.", "Add some under Boxes.")
    :no_rates => ("Your rate table is empty.", "Add your carrier's prices under Postage.")
    :too_big(item) => {
      pose = if item.is_upright { ", standing upright" } else { "" }
      size = item.padded(shop.supplies.padding).text()
      ("{item.name} fits no box on hand.", "With its padding it needs {size}{pose}.")
    }
    :beyond_rates(item) => (
      "{item.name} is beyond your rates.",
      "Once it's boxed, it's too heavy or too bulky. Add a heavier rate under Postage.",
    )
    :too_heavy_together => (
      "This order is beyond your rates.",
      "It fits in a box, but is then too heavy or too bulky. Add a heavier rate under Postage.",
    )
    :too_much_together => (
      "No way was found to send this in one box or two.",
      "Each piece could go by itself. Send the order in parts, or add a larger box or a heavier rate.",
    )
  }
}
