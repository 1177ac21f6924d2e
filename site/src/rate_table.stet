// A service's rates, in a grid that's edited like a spreadsheet.
import browser
import icons { Icon }
import extra/data_table { actions_column, column }
import extra/data_table/cells { Block }
import extra/data_table/clipboard_text
import extra/data_table/grid
import widgets/toasts
import ./cell_editor { CellEditor }
import ./desk
import ./editor { EditButton, ListHeader }
import ./measures { dollars, plain }
import ./paste_dialog { PasteDialog }
import ./pasted_cells { paste_cells }
import ./postage { Rate }
import ./rate_cells { Column, repeated_weight_rule }
import ./rate_dialog { RateDialog }
import ./rate_row { Row, row_for }
import ./services { Service }

fn save_cells(service_id: Int, changes: List<grid.Edit<Row>>) {
  is_saved = desk.change(
    it => it.save_rates(service_id, changes.map(change => merged(change, it.rates_of(service_id))))
  )
  if not is_saved {
    toasts.show("The weight wasn't saved. {repeated_weight_rule}", kind: :warning)
  }
}

// Only the edited cells are taken, since another tab may have changed the rest of the row.
fn merged(change: grid.Edit<Row>, rates: [Rate]) -> Rate {
  typed = change.after.rate()
  var rate = rates.first_where(it => it.id == typed.id) else return typed
  for edited in change.fields.filter_map(field => Column.from_name(field)) {
    edited.copy_cell(typed, edit rate)
  }

  rate
}

// Returns what came of it, for the line under the table.
fn save_paste(service_id: Int, shown: [Rate], block: Block, text: Str) -> Text {
  values = clipboard_text.read(text)
  count = desk.change(it => paste_cells(edit it, service_id, shown, block, values)) catch refusal {
    // The line under a long table may be off the screen.
    message = "Nothing was changed. {refusal.message()}"
    toasts.show(message, kind: :warning)
    return message
  }

  "Changed {count.with_noun("cell", "cells")}"
}

fn heading_for(shown: Column) -> data_table.Column {
  zone = shown.zone else return column(shown.name, "Up to")
  column(shown.name, zone.label, sortable: false, numeric: true)
}

pub view RateTable(service: Service) {
  // The id of the rate that's being edited in a dialog, which is 0 for a new one.
  var open_id: Int? = none
  var is_pasting = false

  // What came of the last paste on a cell.
  var news = ""

  live columns = Column.all.map(it => heading_for(it)) + [actions_column("Edit")]
  live table = data_table.table(
    service.rates.map(rate => row_for(rate)),
    row => "{row.id}",
    @columns,
    default_sort: Column.up_to.name,
    is_paged: false,
  )
  live cursor = grid.cursor(
    @table,
    can_edit: (_, field) => Column.from_name(field) is not none,
    on.edit: save_cells(service.id, value),
    on.open: @open_id = value.id,
  )

  // The grid would take part of a paste that ran on to the Edit column, so it never hears one.
  fn take_paste(event: ClipboardEvent) {
    if event.target?.as<HTMLInputElement>() is not none { return }
    event.prevent_default()
    event.stop_propagation()
    block = @cursor.block else return
    text = event.clipboard_data?.get_data("text/plain") else ""
    @news = save_paste(service.id, @table.matching_rows().map(row => row.rate()), block, text)
  }

  task clear_news {
    run while @cursor.editing is not none

    @news = ""
  }

  <section class="card stack wide">
    <ListHeader title="Rate table" add_label="Add a rate" on.add={@open_id = 0}>
      "Type over a cell, or paste from a spreadsheet."
    </ListHeader>
    <div class="row">
      <button on.click={@is_pasting = true}>
        <Icon name={icons.clipboard_paste}/>"Paste a whole table"
      </button>
    </div>
    <grid.Grid
      table={@table}
      cursor={@cursor}
      label="Your rates"
      class="rates"
      empty="You have no rates yet."
      style.max-height="70vh"
      on.mount={element.on_paste(paste => take_paste(paste), capture: true)}
    >
      view editor(entry) { <CellEditor cursor={@cursor} entry={entry}/> }
      view cell(row, field) {
        rate = row.rate()
        if Column.from_name(field) is some(shown) {
          match shown.zone {
            some(zone) => "{dollars(rate.to(zone))}"
            none => "{plain(rate.up_to)} lb"
          }
        } else {
          <EditButton
            name="the {plain(rate.up_to)} lb rate"
            tabindex="-1"
            on.click={@open_id = rate.id}
          />
        }
      }
    </grid.Grid>
    <p role="status">{@news}</p>
    if @is_pasting {
      <PasteDialog service={service} on.close={@is_pasting = false}/>
    }
    if @open_id is some(id) {
      <RateDialog
        service={service}
        rate={service.rates.first_where(it => it.id == id)}
        on.close={@open_id = none}
      />
    }
  </section>
}
