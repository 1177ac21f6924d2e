// A tab for each service, which shows its rate table, its terms and its divisor.
import widgets/tabs
import ./bulky_parcels { BulkyParcels }
import ./desk
import ./editor { EditButton, ListHeader }
import ./measures { plain }
import ./rate_table { RateTable }
import ./service_dialog { ServiceDialog }
import ./services { Service }

// It outlasts a look at the order, so that the next price isn't typed into another service's table.
var shown_id = 0

pub view PostageScreen() {
  // The id of the service that's being edited in a dialog, which is 0 for a new one.
  var open_id: Int? = none

  live services = desk.current.services
  live shown = desk.current.service(@shown_id) else @services[0]

  <div class="stack">
    <section class="services card stack">
      <ListHeader title="Services" add_label="Add a service" on.add={@open_id = 0}>
        "Each parcel goes by the cheapest that takes it."
      </ListHeader>
      <tabs.Tabs
        id="services"
        aria-label="Services"
        items={@services.map(it => it.id)}
        selected={@shown.id}
        on.select={@shown_id = value}
      >
        view label(id) { {desk.current.service(id)?.name else ""} }
      </tabs.Tabs>
    </section>
    <tabs.Panel id="services">
      // The key ends any edit that's under way, which would otherwise land in another service.
      <div class="columns" key={@shown.id}>
        <RateTable service={@shown}/>
        <div class="stack">
          <ServiceCard service={@shown} on.edit={@open_id = @shown.id}/>
          <BulkyParcels service={@shown}/>
        </div>
      </div>
    </tabs.Panel>
    if @open_id is some(id) {
      <ServiceDialog
        service={desk.current.service(id)}
        on.add={@shown_id = value}
        on.close={@open_id = none}
      />
    }
  </div>
}

view ServiceCard(service: Service, on.edit) {
  live boxes = desk.current.boxes_of(service.id).map(carton => carton.name).join(", ")

  <section class="service card stack">
    <header class="row">
      <h2>{service.name}</h2>
      <EditButton name={service.name} class="end" on.click={on.edit()}/>
    </header>
    <dl>
      <dt>"Days in transit"</dt>
      <dd>{service.days.map(days => "{days}") else "None"}</dd>
      <dt>"Longest side"</dt>
      <dd>{service.longest_side.map(inches => "{inches} in") else "None"}</dd>
      <dt>"Surcharge"</dt>
      <dd>{service.surcharge.map(percent => "{plain(percent)}%") else "None"}</dd>
    </dl>
    if service.takes_only_its_own { <p>"It takes only its own boxes."</p> }
    if not @boxes.is_empty() {
      <p>"Its own boxes: {@boxes}."</p>
    } else if service.takes_only_its_own {
      <p>"It has none yet. Give it some under Boxes."</p>
    }
  </section>
}
