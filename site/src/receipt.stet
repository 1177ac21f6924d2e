// The itemized profit, from what the buyer pays down to what the seller keeps.
import ./desk
import ./measures { Price, Usd, dollars, plain }
import ./parcel { Parcel }
import ./plans { Plan }

pub view Receipt(plan: Plan) {
  live kept = desk.sale.kept(plan)

  <section class="receipt" aria-label="Profit">
    <h2>"Where the money goes"</h2>
    <dl>
      <Line class="total" label="Buyer pays" amount={desk.sale.paid()}/>
      for item in desk.planned.items {
        quantity = desk.planned.quantity(item.id)
        if quantity > 0 {
          <Line label="{quantity} × {item.name}" amount={item.price * quantity}/>
        }
      }
      <Line label="Shipping" amount={desk.sale.shipping}/>
    </dl>
    <dl><Line class="total" label="Cost of goods" amount={-desk.sale.goods_cost}/></dl>
    for at, parcel in plan.parcels() key at { <ParcelLines parcel={parcel} number={at + 1}/> }
    <dl>
      <Line class="total" label="Fees" amount={-desk.sale.fees()}/>
      <Line
        label="{plain(desk.planned.fees.share)}% of {dollars(desk.sale.paid())}"
        amount={desk.sale.share_fee}
      />
      <Line label="Per order" amount={desk.sale.flat_fee}/>
    </dl>
    <dl class="kept" class.loss={@kept < 0.0}>
      <Line
        class="total"
        label={if @kept < 0.0 { "You lose" } else { "You keep" }}
        amount={@kept.abs()}
      />
    </dl>
  </section>
}

view ParcelLines(parcel: Parcel, number: Int) {
  <dl>
    <Line class="total" label="Parcel {number}" amount={-parcel.cost()}/>
    <Line label="Postage, {parcel.quote.service_name}" amount={parcel.quote.price}/>
    if parcel.quote.surcharge > 0.0 { <Line label="Surcharge" amount={parcel.quote.surcharge}/> }
    <Line label="Box, {parcel.packing.carton.name}" amount={parcel.packing.carton.cost}/>
    <Line label="Wrap, {parcel.wrap.cubic_inches.with_commas()} in³" amount={parcel.wrap.cost}/>
    <Line label="Fill, {parcel.fill.cubic_inches.with_commas()} in³" amount={parcel.fill.cost}/>
    <Line label="Tape and label" amount={parcel.tape.cost}/>
  </dl>
}

view Line(label: Str, amount: Usd, ...div) {
  <div ...><dt>{label}</dt><dd>{dollars(amount)}</dd></div>
}

pub view Advice(plan: Plan) {
  live charge = desk.planned.fees.charge_to_cover(plan.cost())

  <section class="advice card stack screen-only" aria-label="What to charge">
    <p>
      "Charging " <strong>{dollars(@charge)}</strong>
      " for shipping covers the postage, the materials and the fee on that charge."
    </p>
    if Price.of(@charge) is some(price) {
      <button
        disabled={desk.is_searching or price == desk.sale.shipping}
        on.click={desk.change(it => it.order.shipping = price)}
      >
        "Charge {dollars(price)}"
      </button>
    }
  </section>
}
