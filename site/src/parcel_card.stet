// One parcel of a plan: what it weighs, and how to pack it.
import ./cutaway { Cutaway }
import ./layers { Layers }
import ./measures { Ounces, dollars, plain, pounds_and_ounces }
import ./parcel { Parcel }
import ./postage { whole_inches }

pub view ParcelCard(parcel: Parcel, number: Int, count: Int) {
  live carton = parcel.packing.carton

  <article class="parcel card stack">
    <header>
      <span class="eyebrow">"Parcel {number} of {count}"</span>
      <h3>{@carton.name}</h3>
      <span class="inside muted">"{@carton.inside.dimensions().text()} inside"</span>
    </header>
    <div class="overview">
      <Cutaway packing={parcel.packing} label="parcel {number}"/>
      <Weighing parcel={parcel}/>
    </div>
    <Layers packing={parcel.packing}/>
  </article>
}

view Weighing(parcel: Parcel) {
  live is_by_size = parcel.is_charged_by_size()
  live most = max(parcel.real_weight, parcel.quote.size_weight)
  live basis = if @is_by_size { "size" } else { "weight" }

  <div class="weighing">
    <Gauge label="Real weight" weight={parcel.real_weight} most={@most} counts={not @is_by_size}>
      "Includes {pounds_and_ounces(parcel.packaging_weight())} of packaging"
    </Gauge>
    <Gauge
      label="Size-based weight"
      weight={parcel.quote.size_weight}
      most={@most}
      counts={@is_by_size}
    >
      "{measured_by_carrier(parcel)} in outside, ÷ {parcel.quote.divisor}"
    </Gauge>
    <p class="stamp">
      <strong>{dollars(parcel.quote.postage)}</strong>
      <span>"Charged by {@basis}, at the {plain(parcel.quote.rate.up_to)} lb rate"</span>
    </p>
  </div>
}

fn measured_by_carrier(parcel: Parcel) -> Text {
  outside = parcel.packing.carton.outside()
  [outside.length, outside.width, outside.height].map(side => "{whole_inches(side)}").join(" × ")
}

view Gauge(label: Str, weight: Ounces, most: Ounces, counts: Bool, children: view()) {
  <div class="gauge" class.counts={counts}>
    <span>{label}</span>
    <b>{pounds_and_ounces(weight)}</b>
    <div class="track"><div style.width="{weight.units * 100 / most.units}%"></div></div>
    <small>children()</small>
  </div>
}
