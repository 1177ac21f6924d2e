// The main screen, where an order is picked, packed and priced.
import icons { Icon }
import ./comparison { Comparison }
import ./desk
import ./no_plan { NoPlan }
import ./order_form { OrderForm }
import ./parcel_card { ParcelCard }
import ./receipt { Advice, Receipt }
import ./shop { Order }

pub view Sheet() {
  <div class="order-sheet">
    <OrderForm/>
    if desk.is_searching {
      <p class="searching" role="status"><span class="spinner"></span>"Trying your boxes…"</p>
    }
    if desk.chosen is some(plan) {
      parcels = plan.parcels()
      <div class="bench stack" class.stale={desk.is_searching}>
        <h2 class="print-only">{printed_title(desk.current.order)}</h2>
        <Comparison/>
        for at, parcel in parcels key at {
          <ParcelCard
            parcel={parcel}
            number={at + 1}
            count={parcels.size}
            terms={desk.planned.terms()}
          />
        }
      </div>
      <div class="till stack" class.stale={desk.is_searching}>
        <Receipt plan={plan}/>
        <Advice plan={plan}/>
        <Finish/>
      </div>
    } else if desk.searched is some(shop) {
      <NoPlan shop={shop}/>
    }
  </div>
}

fn printed_title(order: Order) -> Text {
  buyer = if order.buyer.is_blank() { "" } else { " for {order.buyer.trim()}" }
  "Packing sheet{buyer} · {order.zone.label} zone"
}

view Finish() {
  <div class="finish screen-only">
    <button disabled={desk.is_searching} on.click={Window.print()}>
      <Icon name={icons.printer}/>"Print"
    </button>
    <button class="primary" disabled={desk.is_searching} on.click={desk.ship()}>
      <Icon name={icons.truck}/>"Mark as shipped"
    </button>
  </div>
}
