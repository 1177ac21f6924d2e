// The list of what the seller sells.
import calls
import editing { Draft }
import form_state
import extra/data_table { actions_column, column }
import widgets/dialog
import ./desk
import ./editor { EditButton, FormButtons, ListHeader, SizeFields }
import ./goods { Fragility, Item }
import ./measures { dollars, pounds_and_ounces }
import ./swatch { Swatch }

pub view ItemsScreen() {
  // The id of the item that's being edited, which is 0 for a new one.
  var open_id: Int? = none

  live columns = [
    column("name", "Item", cell_class: "wrap"),
    column("size", "Size", has_data: false),
    column("weight", "Weight"),
    column("fragility", "Handling"),
    column("price", "Price"),
    column("cost", "Your cost"),
    actions_column("Edit"),
  ]
  live table = data_table.table(desk.current.items, item => "{item.id}", @columns)

  <section class="card stack">
    <ListHeader title="What you sell" add_label="Add an item" on.add={@open_id = 0}>
      "Measure each item bare, as it stands. The padding is added for you."
    </ListHeader>
    <data_table.Table table={@table} label="Your items" empty="You have no items yet.">
      view cell(item, field) {
        match field {
          "name" => <span><Swatch item={item}/>" {item.name}"</span>
          "size" => "{item.size.dimensions().text()}"
          "weight" => "{pounds_and_ounces(item.weight)}"
          "fragility" => "{handling(item)}"
          "price" => "{dollars(item.price)}"
          "cost" => "{dollars(item.cost)}"
          else => <EditButton name={item.name} on.click={@open_id = item.id}/>
        }
      }
    </data_table.Table>
    if @table.page_count > 1 { <data_table.Footer table={@table}/> }
    if @open_id is some(id) {
      <ItemDialog
        item={desk.current.items.first_where(it => it.id == id)}
        on.close={@open_id = none}
      />
    }
  </section>
}

fn handling(item: Item) -> Text {
  if item.is_upright { "{item.fragility.label}, upright" } else { item.fragility.label }
}

view ItemDialog(item: Item?, on.close) {
  var draft = Draft.of(item)

  live title = if item is none { "New item" } else { "Edit item" }

  fn save(change: calls.Edit<Item?>) {
    entered = form_state.typed(change) else return
    desk.change(it => it.save_item(entered))
    on.close()
  }

  fn remove() {
    id = item?.id else return
    desk.change_and_tell("Removed the item.", it => it.remove_item(id))
    on.close()
  }

  <dialog.AlertDialog aria-label={@title} on.close={on.close()}>
    <form id="editor" edits={edit @draft} key="item" on.submit={save(form)}>
      <h2>{@title}</h2>
      <label>"Name" <input value={edit @draft.name}/></label>
      <SizeFields size={edit @draft.size}/>
      <div class="fields">
        <label>"Weight (oz)" <input inputmode="decimal" value={edit @draft.weight}/></label>
        <label>"Price ($)" <input inputmode="decimal" value={edit @draft.price}/></label>
        <label>"Your cost ($)" <input inputmode="decimal" value={edit @draft.cost}/></label>
      </div>
      <label>
        "Fragility"
        <select value={edit @draft.fragility}>
          for fragility in Fragility.all {
            <option value={fragility.name}>{fragility.label}</option>
          }
        </select>
      </label>
      <label>
        <input type="checkbox" checked={edit @draft.is_upright}/>"It has to stay upright"
      </label>
      <FormButtons can_remove={item is not none} on.remove={remove()} on.close={on.close()}/>
    </form>
  </dialog.AlertDialog>
}
