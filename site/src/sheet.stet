// The main screen, where an order is picked, packed and priced.
import ./comparison { Comparison }
import ./desk
import ./order_form { OrderForm }
import ./parcel_card { ParcelCard }

pub view Sheet() {
  <div class="order-sheet">
    <OrderForm/>
    if desk.chosen is some(plan) {
      parcels = plan.parcels()
      <div class="bench stack">
        <Comparison/>
        for at, parcel in parcels key at {
          <ParcelCard
            parcel={parcel}
            number={at + 1}
            count={parcels.size}
            divisor={desk.current.divisor}
          />
        }
      </div>
    }
  </div>
}
