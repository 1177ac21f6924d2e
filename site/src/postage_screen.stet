// The services. Each has a rate table, which is edited like a spreadsheet, and a divisor for bulky
// parcels.
import browser
import calls
import editing { Draft }
import fields { Fields }
import form_state
import icons { Icon }
import extra/data_table { actions_column, column }
import extra/data_table/clipboard_text
import extra/data_table/grid
import widgets/dialog
import widgets/tabs
import widgets/toasts
import ./desk
import ./editor { EditButton, FormButtons, ListHeader }
import ./measures { Dimensions, Price, dollars, plain, pounds_and_ounces }
import ./number_field { NumberField }
import ./paste_dialog { PasteDialog }
import ./pasted_cells { paste_cells, repeated_limit }
import ./postage { Divisor, Limit, Rate, Zone, size_weight }
import ./service_dialog { ServiceDialog }
import ./services { Service }
import ./written { price_rule, read_dollars, read_price }

// A price that the grid reads with or without a dollar sign.
data Dollars { price: Price }

pub Dollars is Shown {
  fn text(self) -> Text { @price.text() }
}

pub Dollars is FromText {
  misfit = price_rule

  fn read(text: Str) -> Dollars? { Dollars { price: try read_price(text) } }
}

data Row { key id: Int, up_to: Limit, near: Dollars, mid: Dollars, far: Dollars }
pub Row is Fields

fn row_for(rate: Rate) -> Row {
  Row {
    id: rate.id,
    up_to: rate.up_to,
    near: Dollars { price: rate.near },
    mid: Dollars { price: rate.mid },
    far: Dollars { price: rate.far },
  }
}

fn Row.rate(self) -> Rate {
  Rate { id: @id, up_to: @up_to, near: @near.price, mid: @mid.price, far: @far.price }
}

// It outlasts a look at the order, so that the next price isn't typed into another service's table.
var shown_id = 0

pub view PostageScreen() {
  // The id of the service that's being edited in a dialog, which is 0 for a new one.
  var open_id: Int? = none

  live services = desk.current.services
  live shown = desk.current.service(@shown_id) else @services[0]

  <div class="stack">
    <section class="services card stack">
      <ListHeader title="Services" add_label="Add a service" on.add={@open_id = 0}>
        "Each parcel goes by the cheapest that takes it."
      </ListHeader>
      <tabs.Tabs
        id="services"
        aria-label="Services"
        items={@services.map(it => it.id)}
        selected={@shown.id}
        on.select={@shown_id = value}
      >
        view label(id) { {desk.current.service(id)?.name else ""} }
      </tabs.Tabs>
    </section>
    <tabs.Panel id="services">
      // The key ends any edit that's under way, which would otherwise land in another service.
      <div class="columns" key={@shown.id}>
        <RateTable service={@shown}/>
        <div class="stack">
          <ServiceCard service={@shown} on.edit={@open_id = @shown.id}/>
          <BulkyParcels service={@shown}/>
        </div>
      </div>
    </tabs.Panel>
    if @open_id is some(id) {
      <ServiceDialog
        service={desk.current.service(id).map(it => Service { ..it, rates: [] })}
        on.add={@shown_id = value}
        on.close={@open_id = none}
      />
    }
  </div>
}

view ServiceCard(service: Service, on.edit) {
  live boxes = desk.current.boxes_of(service.id).map(carton => carton.name).join(", ")

  <section class="service card stack">
    <header class="row">
      <h2>{service.name}</h2>
      <EditButton name={service.name} class="end" on.click={on.edit()}/>
    </header>
    <dl>
      <dt>"Days in transit"</dt>
      <dd>{service.days.map(days => "{days}") else "None"}</dd>
      <dt>"Longest side"</dt>
      <dd>{service.longest_side.map(inches => "{inches} in") else "None"}</dd>
      <dt>"Surcharge"</dt>
      <dd>{service.surcharge.map(percent => "{plain(percent)}%") else "None"}</dd>
    </dl>
    if service.takes_only_its_own { <p>"It takes only its own boxes."</p> }
    if not @boxes.is_empty() {
      <p>"Its own boxes: {@boxes}."</p>
    } else if service.takes_only_its_own {
      <p>"It has none yet. Give it some under Boxes."</p>
    }
  </section>
}

view RateTable(service: Service) {
  // The id of the rate that's being edited in a dialog, which is 0 for a new one.
  var open_id: Int? = none
  var is_pasting = false

  // What came of the last paste on a cell.
  var news = ""

  live columns = [column("up_to", "Up to")]
    + Zone.all.map(zone => column(zone.name, zone.label, sortable: false, numeric: true))
    + [actions_column("Edit")]
  live table = data_table.table(
    service.rates.map(rate => row_for(rate)),
    row => "{row.id}",
    @columns,
    default_sort: "up_to",
    is_paged: false,
  )
  live cursor = grid.cursor(
    @table,
    can_edit: (_, field) => field != "actions",
    on.edit: save_cells(service.id, value),
    on.open: @open_id = value.id,
  )

  // The grid would take part of a paste that ran on to the Edit column, so it never hears one.
  fn take_paste(event: ClipboardEvent) {
    if event.target?.as<HTMLInputElement>() is not none { return }
    event.prevent_default()
    event.stop_propagation()
    block = @cursor.block else return
    values = clipboard_text.read(event.clipboard_data?.get_data("text/plain") else "")
    (id, shown) = (service.id, @table.matching_rows().map(row => row.rate()))
    count = desk.change(it => paste_cells(edit it, id, shown, block, values)) catch refusal {
      // The line under a long table may be off the screen.
      @news = "Nothing was changed. {refusal.message()}"
      toasts.show(@news, kind: :warning)
      return
    }

    @news = "Changed {count.with_noun("cell", "cells")}"
  }

  task clear_news {
    run while @cursor.editing is not none

    @news = ""
  }

  <section class="card stack wide">
    <ListHeader title="Rate table" add_label="Add a rate" on.add={@open_id = 0}>
      "Type over a cell, or paste from a spreadsheet."
    </ListHeader>
    <div class="row">
      <button on.click={@is_pasting = true}>
        <Icon name={icons.clipboard_paste}/>"Paste a whole table"
      </button>
    </div>
    <grid.Grid
      table={@table}
      cursor={@cursor}
      label="Your rates"
      class="rates"
      empty="You have no rates yet."
      style.max-height="70vh"
      on.mount={element.on_paste(paste => take_paste(paste), capture: true)}
    >
      view editor(entry) { <CellEditor cursor={@cursor} entry={entry}/> }
      view cell(row, field) {
        rate = row.rate()
        if Zone.from_name(field) is some(zone) {
          "{dollars(rate.to(zone))}"
        } else if field == "up_to" {
          "{plain(rate.up_to)} lb"
        } else {
          <EditButton
            name="the {plain(rate.up_to)} lb rate"
            tabindex="-1"
            on.click={@open_id = rate.id}
          />
        }
      }
    </grid.Grid>
    <p role="status">{@news}</p>
    if @is_pasting {
      <PasteDialog service={service} on.close={@is_pasting = false}/>
    }
    if @open_id is some(id) {
      <RateDialog
        service={service}
        rate={service.rates.first_where(it => it.id == id)}
        on.close={@open_id = none}
      />
    }
  </section>
}

// The grid drops an entry that it refuses, and only says so on a line that may be off the screen,
// or gone with the table.
view CellEditor(cursor: grid.cursor<Row>, entry: grid.Editing<Row>) {
  var is_abandoned = false

  // One click can both refuse an entry and close its cell.
  action warn(message: Text) {
    skip if running for message

    toasts.show(message, kind: :warning, duration: warning_time)
    await sleep(warning_time)
  }

  fn warn_if_refused() {
    if warning_for(entry) is some(message) { warn(message) }
  }

  // The cell stays open to be corrected, until he goes to another or leaves the table behind.
  task warn_while_open {
    run while entry.problem is not none

    warn_if_refused()
  }

  fn note_key(event: KeyboardEvent) {
    is_here = event.target?.as<Element>()?.id == "{cursor.editor_id}"
    @is_abandoned = is_here and event.key == "Escape"
  }

  task warn_on_closing {
    document.on_keydown(key => note_key(key), capture: true)
    _exit = on_exit(() => if not @is_abandoned { warn_if_refused() })
    await until false
  }

  <grid.Editor cursor={cursor} editing={entry}/>
}

const warning_time = 8s
const weight_rule = "Enter just the pounds, from 0.01 to 1000, with at most two decimal places."

// It reads the row as the grid does, and returns none for an entry that the grid takes.
fn warning_for(entry: grid.Editing<Row>) -> Text? {
  var texts = Map.of(fields.values(entry.record), it => (it.name, it.text))
  texts[entry.column.field] = entry.text
  if fields.read<Row>(texts) is not none { return none }

  typed = if entry.text.is_blank() { "The empty cell" } else { "“{entry.text.trim()}”" }
  rule = if entry.column.field == "up_to" { weight_rule } else { price_rule }
  "{typed} wasn't saved. {rule}"
}

fn save_cells(service_id: Int, changes: List<grid.Edit<Row>>) {
  is_saved = desk.change(
    it => it.save_rates(service_id, changes.map(change => merged(change, it.rates_of(service_id))))
  )
  if not is_saved {
    toasts.show("The weight wasn't saved. {repeated_limit}", kind: :warning)
  }
}

// Only the edited cells are taken, since another tab may have changed the rest of the row.
fn merged(change: grid.Edit<Row>, rates: [Rate]) -> Rate {
  typed = change.after.rate()
  var rate = rates.first_where(it => it.id == typed.id) else return typed
  if change.fields.has("up_to") { rate.up_to = typed.up_to }
  if change.fields.has("near") { rate.near = typed.near }
  if change.fields.has("mid") { rate.mid = typed.mid }
  if change.fields.has("far") { rate.far = typed.far }
  rate
}

view RateDialog(service: Service, rate: Rate?, on.close) {
  var draft = Draft.of(rate)
  var was_refused = false

  live title = if rate is none { "New rate" } else { "Edit rate" }

  fn save(change: calls.Edit<Rate?>) {
    entered = form_state.typed(change) else return
    service_id = service.id
    if desk.change(it => it.save_rates(service_id, [entered])) {
      on.close()
    } else {
      @was_refused = true
    }
  }

  fn remove() {
    id = rate?.id else return
    service_id = service.id
    desk.change_and_tell("Removed the rate.", it => it.remove_rate(service_id, id))
    on.close()
  }

  <dialog.AlertDialog aria-label={@title} on.close={on.close()}>
    <form
      id="editor"
      edits={edit @draft}
      key="rate"
      on.submit={save(form)}
      on.input={@was_refused = false}
    >
      <h2>{@title}</h2>
      <label>"Up to (lb)" <input inputmode="decimal" value={edit @draft.up_to}/></label>
      <div class="fields">
        <PriceField label="Near ($)" price={edit @draft.near}/>
        <PriceField label="Midway ($)" price={edit @draft.mid}/>
        <PriceField label="Far ($)" price={edit @draft.far}/>
      </div>
      if @was_refused { <p class="alert danger" role="alert">{repeated_limit}</p> }
      <FormButtons can_remove={rate is not none} on.remove={remove()} on.close={on.close()}/>
    </form>
  </dialog.AlertDialog>
}

// The form reads a plain number by itself, in the seller's own language.
view PriceField(label: Str, edit price: Draft<Price>) {
  fn read_dollar_sign() {
    typed = Text(@price.text())
    if typed.has('$') and read_dollars(typed) is some(amount) {
      editing.enter(edit @price, amount.text(), shown: typed)
    }
  }

  <label>
    {label}
    <input inputmode="decimal" value={edit @price} on.input={read_dollar_sign()}/>
  </label>
}

const foot_cube = Dimensions { length: 12.0, width: 12.0, height: 12.0 }

fn set_divisor(service_id: Int, divisor: Divisor) {
  desk.change(it => it.set_divisor(service_id, divisor))
}

view BulkyParcels(service: Service) {
  live divisor = service.divisor

  <section class="card stack">
    <h2>"Bulky parcels"</h2>
    <p>
      "A carrier multiplies a box's outside length, width and height, each rounded up to a whole "
      "inch, and divides by this number to get pounds. You pay for that or for the real weight, "
      "whichever is more."
    </p>
    <label>
      "Cubic inches to a pound"
      <NumberField inputmode="numeric" value={@divisor} on.change={set_divisor(service.id, value)}/>
    </label>
    <p class="muted">
      "A one-foot cube counts as {pounds_and_ounces(size_weight(foot_cube, @divisor))}."
    </p>
  </section>
}
