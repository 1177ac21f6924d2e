// Where the seller picks what was ordered, and says where it's going.
import icons { Icon }
import widgets/toasts
import ./desk
import ./goods { Item }
import ./measures { dollars, pounds_and_ounces }
import ./number_field { NumberField }
import ./postage { Zone }
import ./shop { max_pieces }
import ./swatch { Swatch }

pub view OrderForm() {
  live order = desk.current.order

  <section class="order-form card stack screen-only" aria-label="The order">
    <header class="row">
      <h2>"The order"</h2>
      <span class="piece-count muted">
        {desk.current.piece_count().with_noun("piece", "pieces")}
      </span>
      <button
        class="ghost small end"
        disabled={desk.current.piece_count() == 0}
        on.click={desk.change(it => it.order.quantities.clear())}
      >
        "Clear"
      </button>
    </header>
    if desk.current.items.is_empty() { <p class="muted">"Add what you sell under Items."</p> }
    <ul class="picks">
      for item in desk.current.items { <Pick item={item}/> }
    </ul>
    <label>
      "Buyer"
      <input value={@order.buyer} on.change={desk.change(it => it.order.buyer = copy value)}/>
    </label>
    <div class="fields">
      <label>
        "Zone"
        <select value={@order.zone} on.change={desk.change(it => it.order.zone = value)}>
          for zone in Zone.all { <option value={zone.name}>{zone.label}</option> }
        </select>
      </label>
      <label>
        "Shipping charged ($)"
        <NumberField
          value={@order.shipping}
          blank_is_zero={true}
          takes_dollar_sign={true}
          on.change={desk.change(it => it.order.shipping = value)}
        />
      </label>
    </div>
    <div class="fields delivery">
      <label>
        "Send by"
        <select value={@order.send_by} on.change={desk.change(it => it.set_send_by(value))}>
          <option value="">"Any service"</option>
          for service in desk.current.services {
            <option value={service.id}>{service.name}</option>
          }
        </select>
      </label>
      <label>
        "Arrive within (days)"
        <NumberField
          inputmode="numeric"
          value={@order.within}
          on.change={desk.change(it => it.order.within = value)}
        />
      </label>
    </div>
  </section>
}

view Pick(item: Item) {
  live quantity = Int(desk.current.quantity(item.id))

  <li class.picked={@quantity > 0}>
    <Swatch item={item}/>
    <div>
      <strong>{item.name}</strong>
      <Handling item={item}/>
      <small>"{dollars(item.price)} · {pounds_and_ounces(item.weight)}"</small>
      <small>{item.size.dimensions().text()}</small>
    </div>
    <div class="stepper">
      <button
        class="ghost icon small"
        aria-label="One less {item.name}"
        disabled={@quantity == 0}
        on.click={set_quantity(item.id, @quantity - 1)}
      >
        <Icon name={icons.minus}/>
      </button>
      <NumberField
        class="quantity"
        inputmode="numeric"
        aria-label="Quantity of {item.name}"
        value={desk.current.quantity(item.id)}
        on.change={set_quantity(item.id, value)}
      />
      <button
        class="ghost icon small"
        aria-label="One more {item.name}"
        on.click={set_quantity(item.id, @quantity + 1)}
      >
        <Icon name={icons.plus}/>
      </button>
    </div>
  </li>
}

// The marks that would be printed on a carton: a glass for care, and an arrow for this way up.
view Handling(item: Item) {
  if item.fragility != :sturdy {
    <span
      class="mark {item.fragility.name}"
      role="img"
      aria-label={item.fragility.label}
      data-tip={item.fragility.label}
    >
      <Icon name={icons.wine}/>
    </span>
  }
  if item.is_upright {
    <span class="mark" role="img" aria-label="Stays upright" data-tip="Stays upright">
      <Icon name={icons.arrow_up_from_line}/>
    </span>
  }
}

fn set_quantity(id: Int, quantity: Int) {
  if not desk.change(it => it.set_quantity(id, quantity)) {
    toasts.show("An order can have from 0 to {max_pieces} pieces.")
  }
}
