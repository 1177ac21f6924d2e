// The main screen, where an order is picked, packed and priced.
import ./comparison { Comparison }
import ./desk
import ./no_plan { NoPlan }
import ./order_form { OrderForm }
import ./parcel_card { ParcelCard }
import ./receipt { Advice, Receipt }

pub view Sheet() {
  <div class="order-sheet">
    <OrderForm/>
    if desk.is_searching {
      <p class="searching" role="status"><span class="spinner"></span>"Trying your boxes…"</p>
    }
    if desk.chosen is some(plan) {
      parcels = plan.parcels()
      <div class="bench stack" class.stale={desk.is_searching}>
        <Comparison/>
        for at, parcel in parcels key at {
          <ParcelCard
            parcel={parcel}
            number={at + 1}
            count={parcels.size}
            divisor={desk.planned.divisor}
          />
        }
      </div>
      <div class="till stack" class.stale={desk.is_searching}>
        <Receipt plan={plan}/>
        <Advice plan={plan}/>
      </div>
    } else if desk.searched is some(shop) {
      <NoPlan shop={shop}/>
    }
  </div>
}
