// What's shown in place of a plan when there isn't one.
import icons { Icon }
import ./goods { Item }
import ./obstacle { Cause, Lack, Obstacle, allowed_services, obstacle_for }
import ./services { Objection }
import ./shop { Shop }

pub view NoPlan(shop: Shop) {
  live obstacle = obstacle_for(shop)
  live words = explain(@obstacle, shop)

  <section class="no-plan" role="status">
    <Icon name={icons.package_open} class="picture"/>
    <h2>{@words.problem}</h2>
    if asked_for(shop) is some(sentence) { <p>{sentence}</p> }
    for sentence in restrictions_in(@obstacle, shop) { <p>{sentence}</p> }
    <p>{@words.advice}</p>
  </section>
}

data Words { problem: Text, advice: Text }

fn explain(obstacle: Obstacle, shop: Shop) -> Words {
  match obstacle {
    :lack(lack) => explain_lack(lack, shop)
    :item(item, cause) => explain_item(item, cause, shop)
    :order(cause) => explain_order(cause)
  }
}

fn explain_lack(lack: Lack, shop: Shop) -> Words {
  match lack {
    :nothing_ordered => Words {
      problem: "What did they order?",
      advice: "Press + beside an item, and the boxes will be tried for you.",
    }
    :no_boxes => Words { problem: "You have no boxes on hand.", advice: "Add some under Boxes." }
    :no_service => Words {
      problem: "No service would get it there in time.",
      advice: "Change the order, or enter a service's days in transit under Postage.",
    }
    :no_rates => Words {
      problem: if shop.services.size > 1 {
        "There are no rates for {allowed_services(shop).map(it => it.name).join(" or ")}."
      } else {
        "Your rate table is empty."
      },
      advice: "Add your carrier's prices under Postage.",
    }
  }
}

fn explain_item(item: Item, cause: Cause, shop: Shop) -> Words {
  match cause {
    :too_big => {
      pose = if item.is_upright { ", standing upright" } else { "" }
      size = item.padded(shop.supplies.padding).text()
      Words {
        problem: "{item.name} fits no box on hand.",
        advice: "With its padding it needs {size}{pose}.",
      }
    }
    :beyond_rates => Words {
      problem: "{item.name} is beyond your rates.",
      advice: "Once it's boxed, it's too heavy or too bulky. Add a heavier rate under Postage.",
    }
    :restricted(restrictions) => Words {
      problem: "No service that the order allows takes {item.name}.",
      advice: if restrictions.may_a_rate_help {
        "Otherwise it's too heavy or too bulky. Add a heavier rate, or try another box or service."
      } else {
        "Try another box or service."
      },
    }
  }
}

const no_way = "No way was found to send this in one box or two."
const send_in_parts = "Each piece could go by itself. Send the order in parts"

fn explain_order(cause: Cause) -> Words {
  match cause {
    :too_big => Words {
      problem: no_way,
      advice: "{send_in_parts}, or add a larger box or a heavier rate.",
    }
    :beyond_rates => Words {
      problem: "This order is beyond your rates.",
      advice: "It fits in a box, but is then too heavy or too bulky. Add a heavier rate under Postage.",
    }
    :restricted(restrictions) => {
      rate = if restrictions.may_a_rate_help { ", or add a heavier rate" } else { "" }
      Words { problem: no_way, advice: "{send_in_parts}, or try another box or service{rate}." }
    }
  }
}

fn asked_for(shop: Shop) -> Text? {
  var settings = List<Text>()
  if shop.service(shop.order.send_by) is some(service) { settings.push("Send by {service.name}") }
  if shop.order.within is some(days) {
    settings.push("Arrive within {days.with_noun("day", "days")}")
  }

  if settings.is_empty() { return none }
  "The order is set to {settings.join(" and ")}."
}

// A sentence for each longest side or owner that's in the way.
fn restrictions_in(obstacle: Obstacle, shop: Shop) -> List<Text> {
  :item(_, cause) | :order(cause) = obstacle else return []
  :restricted(restrictions) = cause else return []
  var sentences = List<Text>()
  for service in allowed_services(shop) {
    var ruled_out = Map<Objection, List<Text>>()
    for carton in restrictions.boxes {
      ruled_out.get_or_insert(service.objection_to(carton) else continue, []).push(carton.name)
    }

    for objection, names in ruled_out {
      sentences.push("{service.name} {objection.text()}, which rules out {names.join(", ")}.")
    }
  }

  sentences
}
