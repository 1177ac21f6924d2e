// What's shown in place of a plan when there isn't one.
import icons { Icon }
import ./obstacle { Obstacle, allowed_services, obstacle_for }
import ./services { Objection }
import ./shop { Shop }

pub view NoPlan(shop: Shop) {
  live obstacle = obstacle_for(shop)
  live words = explain(@obstacle, shop)

  <section class="no-plan" role="status">
    <Icon name={icons.package_open} class="picture"/>
    <h2>{@words.0}</h2>
    if asked_for(shop) is some(sentence) { <p>{sentence}</p> }
    for sentence in limits_in(@obstacle, shop) { <p>{sentence}</p> }
    <p>{@words.1}</p>
  </section>
}

// Returns what's wrong, and what to do about it.
fn explain(obstacle: Obstacle, shop: Shop) -> (Text, Text) {
  match obstacle {
    :nothing_ordered =>
      ("What did they order?", "Press + beside an item, and the boxes will be tried for you.")
    :no_boxes => ("You have no boxes on hand.", "Add some under Boxes.")
    :no_service => (
      "No service would get it there in time.",
      "Change the order, or enter a service's days in transit under Postage.",
    )
    :no_rates if shop.services.size > 1 => (
      "There are no rates for {allowed_services(shop).map(it => it.name).join(" or ")}.",
      "Add your carrier's prices under Postage.",
    )
    :no_rates => ("Your rate table is empty.", "Add your carrier's prices under Postage.")
    :too_big(item) => {
      pose = if item.is_upright { ", standing upright" } else { "" }
      size = item.padded(shop.supplies.padding).text()
      ("{item.name} fits no box on hand.", "With its padding it needs {size}{pose}.")
    }
    :beyond_rates(item) => (
      "{item.name} is beyond your rates.",
      "Once it's boxed, it's too heavy or too bulky. Add a heavier rate under Postage.",
    )
    :too_heavy_together => (
      "This order is beyond your rates.",
      "It fits in a box, but is then too heavy or too bulky. Add a heavier rate under Postage.",
    )
    :too_much_together => (
      no_way,
      "Each piece could go by itself. Send the order in parts, or add a larger box or a heavier rate.",
    )
    :limited(item, limits) => (
      "No service that the order allows takes {item.name}.",
      if limits.may_a_rate_help {
        "Otherwise it's too heavy or too bulky. Add a heavier rate, or try another box or service."
      } else {
        "Try another box or service."
      },
    )
    :limited_together(limits) => {
      rate = if limits.may_a_rate_help { ", or add a heavier rate" } else { "" }
      advice = "Send the order in parts, or try another box or service{rate}."
      (no_way, "Each piece could go by itself. {advice}")
    }
  }
}

const no_way = "No way was found to send this in one box or two."

fn asked_for(shop: Shop) -> Text? {
  var settings = List<Text>()
  if shop.service(shop.order.send_by) is some(service) { settings.push("Send by {service.name}") }
  if shop.order.within is some(days) {
    settings.push("Arrive within {days.with_noun("day", "days")}")
  }

  if settings.is_empty() { return none }
  "The order is set to {settings.join(" and ")}."
}

// A sentence for each longest side or owner that's in the way.
fn limits_in(obstacle: Obstacle, shop: Shop) -> List<Text> {
  :limited(_, limits) | :limited_together(limits) = obstacle else return []
  var sentences = List<Text>()
  for service in allowed_services(shop) {
    var ruled_out = Map<Objection, List<Text>>()
    for carton in limits.boxes {
      ruled_out.get_or_insert(service.objection_to(carton) else continue, []).push(carton.name)
    }

    for objection, names in ruled_out {
      sentences.push("{service.name} {objection.text()}, which rules out {names.join(", ")}.")
    }
  }

  sentences
}
