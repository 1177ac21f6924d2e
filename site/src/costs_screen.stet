// The settings for padding, packing materials and the marketplace's fees.
import ./desk
import ./number_field { NumberField }
import ./parcel { Material }

pub view CostsScreen() {
  <div class="columns">
    <div class="stack">
      <PaddingCard/>
      <FeesCard/>
    </div>
    <MaterialsCard/>
  </div>
}

view PaddingCard() {
  live padding = desk.current.supplies.padding

  <section class="card stack">
    <hgroup><h2>"Padding"</h2><p>"How thickly you wrap an item, on every side."</p></hgroup>
    <div class="fields">
      <label>
        "Sturdy (in)"
        <NumberField
          value={@padding.sturdy}
          on.change={desk.change(it => it.supplies.padding.sturdy = value)}
        />
      </label>
      <label>
        "Delicate (in)"
        <NumberField
          value={@padding.delicate}
          on.change={desk.change(it => it.supplies.padding.delicate = value)}
        />
      </label>
      <label>
        "Fragile (in)"
        <NumberField
          value={@padding.fragile}
          on.change={desk.change(it => it.supplies.padding.fragile = value)}
        />
      </label>
    </div>
  </section>
}

view FeesCard() {
  live fees = desk.current.fees

  <section class="card stack">
    <hgroup>
      <h2>"Selling fees"</h2>
      <p>"The share is taken from all that the buyer pays, shipping included."</p>
    </hgroup>
    <div class="fields">
      <label>
        "Share (%)"
        <NumberField value={@fees.share} on.change={desk.change(it => it.fees.share = value)}/>
      </label>
      <label>
        "Per order ($)"
        <NumberField value={@fees.flat} on.change={desk.change(it => it.fees.flat = value)}/>
      </label>
    </div>
  </section>
}

view MaterialsCard() {
  live supplies = desk.current.supplies

  <section class="card stack">
    <hgroup><h2>"Materials"</h2><p>"They add to a parcel's cost, and to its weight."</p></hgroup>
    <MaterialFields
      name="Wrap"
      material={@supplies.wrap}
      on.change={desk.change(it => it.supplies.wrap = value)}
    >
      "For a cubic foot of the padding around the items"
    </MaterialFields>
    <MaterialFields
      name="Fill"
      material={@supplies.fill}
      on.change={desk.change(it => it.supplies.fill = value)}
    >
      "For a cubic foot of the space that's left in the box"
    </MaterialFields>
    <MaterialFields
      name="Tape"
      material={@supplies.tape}
      on.change={desk.change(it => it.supplies.tape = value)}
    >
      "For the tape and the label on one parcel"
    </MaterialFields>
  </section>
}

view MaterialFields(name: Str, material: Material, children: view(), on.change: Material) {
  <fieldset>
    <legend>children()</legend>
    <div class="fields">
      <label>
        "{name} cost ($)"
        <NumberField
          value={material.cost}
          on.change={on.change(Material { ..material, cost: value })}
        />
      </label>
      <label>
        "{name} weight (oz)"
        <NumberField
          value={material.weight}
          on.change={on.change(Material { ..material, weight: value })}
        />
      </label>
    </div>
  </fieldset>
}
