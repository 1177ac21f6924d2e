// The list of the seller's boxes.
import calls
import editing { Draft }
import form_state
import extra/data_table { actions_column, column }
import widgets/dialog
import ./desk
import ./editor { EditButton, FormButtons, ListHeader, SizeFields }
import ./goods { Carton }
import ./measures { dollars, pounds_and_ounces }

pub view BoxesScreen() {
  // The id of the box that's being edited, which is 0 for a new one.
  var open_id: Int? = none

  live columns = [
    column("name", "Box", cell_class: "wrap"),
    column("inside", "Inside", has_data: false),
    column("weight", "Empty weight"),
    column("cost", "Cost"),
    column("on_hand", "On hand"),
    actions_column("Edit"),
  ]
  live table = data_table.table(desk.current.cartons, carton => "{carton.id}", @columns)

  <section class="card stack">
    <ListHeader title="Boxes on hand" add_label="Add a box" on.add={@open_id = 0}>
      "An order is only tried in the boxes that you have."
    </ListHeader>
    <data_table.Table table={@table} label="Your boxes" empty="You have no boxes yet.">
      view cell(carton, field) {
        match field {
          "name" => {
            "{carton.name}"
            if desk.current.service(carton.owner) is some(owner) {
              " " <span class="owner badge">"{owner.name} only"</span>
            }
          }
          "inside" => "{carton.inside.dimensions().text()}"
          "weight" => "{pounds_and_ounces(carton.weight)}"
          "cost" => "{dollars(carton.cost)}"
          "on_hand" => if carton.on_hand == 0 {
            <span class="badge warning">"None left"</span>
          } else {
            "{carton.on_hand}"
          }
          else => <EditButton name={carton.name} on.click={@open_id = carton.id}/>
        }
      }
    </data_table.Table>
    if @table.page_count > 1 { <data_table.Footer table={@table}/> }
    if @open_id is some(id) {
      <BoxDialog
        carton={desk.current.cartons.first_where(it => it.id == id)}
        on.close={@open_id = none}
      />
    }
  </section>
}

view BoxDialog(carton: Carton?, on.close) {
  var draft = Draft.of(carton)

  live title = if carton is none { "New box" } else { "Edit box" }

  fn save(change: calls.Edit<Carton?>) {
    entered = form_state.typed(change) else return
    if desk.change(it => it.save_carton(entered)) { on.close() }
  }

  fn remove() {
    id = carton?.id else return
    desk.change_and_tell("Removed the box.", it => it.remove_carton(id))
    on.close()
  }

  <dialog.AlertDialog aria-label={@title} on.close={on.close()}>
    <form id="editor" edits={edit @draft} key="box" on.submit={save(form)}>
      <h2>{@title}</h2>
      <label>"Name" <input value={edit @draft.name}/></label>
      <p class="muted">"Measure inside, with the opening at the top."</p>
      <SizeFields size={edit @draft.inside}/>
      <div class="fields">
        <label>"Wall thickness (in)" <input inputmode="decimal" value={edit @draft.wall}/></label>
        <label>"Empty weight (oz)" <input inputmode="decimal" value={edit @draft.weight}/></label>
      </div>
      <div class="fields">
        <label>"Cost ($)" <input inputmode="decimal" value={edit @draft.cost}/></label>
        <label>"How many you have" <input inputmode="numeric" value={edit @draft.on_hand}/></label>
      </div>
      <label>
        "Belongs to"
        <select value={edit @draft.owner}>
          <option value="">"No service"</option>
          for service in desk.current.services {
            <option value={service.id}>{service.name}</option>
          }
        </select>
        <small>"A service's own box goes by no other."</small>
      </label>
      <FormButtons can_remove={carton is not none} on.remove={remove()} on.close={on.close()}/>
    </form>
  </dialog.AlertDialog>
}
