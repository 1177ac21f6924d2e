// The main screen, where an order is picked, packed and priced.
import ./comparison { Comparison }
import ./desk
import ./order_form { OrderForm }

pub view Sheet() {
  <div class="order-sheet">
    <OrderForm/>
    if desk.chosen is not none {
      <div class="bench stack"><Comparison/></div>
    }
  </div>
}
