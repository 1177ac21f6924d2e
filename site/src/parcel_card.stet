// One parcel of a plan: what it weighs, how it goes, and how to pack it.
import ./cutaway { Cutaway }
import ./layers { Layers }
import ./measures { Ounces, dollars, plain, pounds_and_ounces }
import ./parcel { Parcel, Terms }
import ./postage { whole_inches }

pub view ParcelCard(parcel: Parcel, number: Int, count: Int, terms: Terms) {
  live carton = parcel.packing.carton

  <article class="parcel card stack">
    <header>
      <span class="eyebrow">"Parcel {number} of {count}"</span>
      <h3>{@carton.name}</h3>
      <strong class="sent-by">"by {parcel.quote.service_name}"</strong>
      <span class="inside muted">"{@carton.inside.dimensions().text()} inside"</span>
    </header>
    <div class="overview">
      <Cutaway packing={parcel.packing} label="parcel {number}"/>
      <Weighing parcel={parcel}/>
    </div>
    if terms.services.size > 1 { <OtherServices parcel={parcel} terms={terms}/> }
    <Layers packing={parcel.packing}/>
  </article>
}

view Weighing(parcel: Parcel) {
  live is_by_size = parcel.is_charged_by_size()
  live most = max(parcel.real_weight, parcel.quote.size_weight)
  live basis = if @is_by_size { "size" } else { "weight" }
  live extra = if parcel.quote.surcharge > 0.0 { ", with its surcharge" } else { "" }

  <div class="weighing">
    <Gauge label="Real weight" weight={parcel.real_weight} most={@most} counts={not @is_by_size}>
      "Includes {pounds_and_ounces(parcel.packaging_weight())} of packaging"
    </Gauge>
    <Gauge
      label="Size-based weight"
      weight={parcel.quote.size_weight}
      most={@most}
      counts={@is_by_size}
    >
      "{measured_by_carrier(parcel)} in outside, ÷ {parcel.quote.divisor}"
    </Gauge>
    <p class="stamp">
      <strong>{dollars(parcel.quote.postage)}</strong>
      <span>"Charged by {@basis}, at the {plain(parcel.quote.rate.up_to)} lb rate{@extra}"</span>
    </p>
  </div>
}

view OtherServices(parcel: Parcel, terms: Terms) {
  <ul class="others screen-only" aria-label="Other services">
    for service in terms.services {
      if service.id == parcel.quote.service_id { continue }
      <li>
        <b>{service.name}</b>
        match service.answer(parcel.packing.carton, parcel.real_weight, terms.delivery) {
          :takes(quote) => " would charge {dollars(quote.postage)}."
          :objects(objection) => " {objection.text()}."
        }
      </li>
    }
  </ul>
}

fn measured_by_carrier(parcel: Parcel) -> Text {
  outside = parcel.packing.carton.outside()
  [outside.length, outside.width, outside.height].map(side => "{whole_inches(side)}").join(" × ")
}

view Gauge(label: Str, weight: Ounces, most: Ounces, counts: Bool, children: view()) {
  <div class="gauge" class.counts={counts}>
    <span>{label}</span>
    <b>{pounds_and_ounces(weight)}</b>
    <div class="track"><div style.width="{weight.units * 100 / most.units}%"></div></div>
    <small>children()</small>
  </div>
}
