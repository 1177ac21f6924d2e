// Where a service's divisor is set, which gives a parcel its size-based weight.
import ./desk
import ./measures { Dimensions, pounds_and_ounces }
import ./number_field { NumberField }
import ./postage { Divisor, size_weight }
import ./services { Service }

const foot_cube = Dimensions { length: 12.0, width: 12.0, height: 12.0 }

fn set_divisor(service_id: Int, divisor: Divisor) {
  desk.change(it => it.set_divisor(service_id, divisor))
}

pub view BulkyParcels(service: Service) {
  live divisor = service.divisor

  <section class="card stack">
    <h2>"Bulky parcels"</h2>
    <p>
      "A carrier multiplies a box's outside length, width and height, each rounded up to a whole "
      "inch, and divides by this number to get pounds. You pay for that or for the real weight, "
      "whichever is more."
    </p>
    <label>
      "Cubic inches to a pound"
      <NumberField inputmode="numeric" value={@divisor} on.change={set_divisor(service.id, value)}/>
    </label>
    <p class="muted">
      "A one-foot cube counts as {pounds_and_ounces(size_weight(foot_cube, @divisor))}."
    </p>
  </section>
}
