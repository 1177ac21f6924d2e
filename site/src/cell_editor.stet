// An open cell of the rate table, which warns of an entry that wasn't saved.
import browser
import fields
import extra/data_table/grid
import widgets/toasts
import ./rate_cells { Column, price_rule, typed_weight_rule }
import ./rate_row { Row }

// The grid drops an entry that it refuses, and only says so on a line that may be off the screen,
// or gone with the table.
pub view CellEditor(cursor: grid.cursor<Row>, entry: grid.Editing<Row>) {
  var is_abandoned = false

  // One click can both refuse an entry and close its cell.
  action warn(message: Text) {
    skip if running for message

    toasts.show(message, kind: :warning, duration: warning_time)
    await sleep(warning_time)
  }

  fn warn_if_refused() {
    if warning_for(entry) is some(message) { warn(message) }
  }

  // The cell stays open to be corrected, until he goes to another or leaves the table behind.
  task warn_while_open {
    run while entry.problem is not none

    warn_if_refused()
  }

  fn note_key(event: KeyboardEvent) {
    is_here = event.target?.as<Element>()?.id == "{cursor.editor_id}"
    @is_abandoned = is_here and event.key == "Escape"
  }

  task warn_on_closing {
    document.on_keydown(key => note_key(key), capture: true)
    _exit = on_exit(() => if not @is_abandoned { warn_if_refused() })
    await until false
  }

  <grid.Editor cursor={cursor} editing={entry}/>
}

const warning_time = 8s

// It reads the row as the grid does, and returns none for an entry that the grid takes.
fn warning_for(entry: grid.Editing<Row>) -> Text? {
  var texts = Map.of(fields.values(entry.record), it => (it.name, it.text))
  texts[entry.column.field] = entry.text
  if fields.read<Row>(texts) is not none { return none }

  typed = if entry.text.is_blank() { "The empty cell" } else { "“{entry.text.trim()}”" }
  is_weight = Column.from_name(entry.column.field) == :up_to
  rule = if is_weight { typed_weight_rule } else { price_rule }
  "{typed} wasn't saved. {rule}"
}
