// Where a service is added, changed or removed. Its table and divisor are on the screen behind.
import calls
import editing { Draft }
import form_state
import unicode
import widgets/dialog
import ./desk
import ./editor { FormButtons }
import ./goods { Name }
import ./services { Service }

// `on.add` is given the new service's id.
pub view ServiceDialog(service: Service?, on.add: Int, on.close) {
  // A form won't save at the first press if another tab has changed its value. The rates aren't
  // edited here, so they're left out, and a change to them doesn't get in the way.
  var draft = Draft.of(service.map(it => Service { ..it, rates: [] }))
  var refusal: Text? = none

  live title = if service is none { "New service" } else { "Edit service" }

  fn save(change: calls.Edit<Service?>) {
    typed = form_state.typed(change) else return
    name = Name.of(unicode.trim(typed.name)) else {
      @refusal = "Enter a name."
      return
    }

    if not desk.change(it => it.save_service(Service { ..typed, name })) {
      @refusal = "Two services can't have the same name."
      return
    }

    if service is none and desk.current.services.last() is some(added) { on.add(added.id) }
    on.close()
  }

  fn remove() {
    saved = service else return
    id = saved.id
    if not desk.current.can_remove_service(id) {
      @refusal = why_it_stays(saved)
      return
    }

    desk.change_and_tell("Removed {saved.name}.", it => it.remove_service(id))
    on.close()
  }

  <dialog.AlertDialog aria-label={@title} on.close={on.close()}>
    <form
      id="editor"
      edits={edit @draft}
      key="service"
      on.submit={save(form)}
      on.input={@refusal = none}
    >
      <h2>{@title}</h2>
      <label>"Name" <input value={edit @draft.name}/></label>
      <p class="muted">"Leave any of these three empty if it has none."</p>
      <div class="fields">
        <label>"Days in transit" <input inputmode="numeric" value={edit @draft.days}/></label>
        <label>
          "Longest side (in)" <input inputmode="numeric" value={edit @draft.longest_side}/>
        </label>
        <label>"Surcharge (%)" <input inputmode="decimal" value={edit @draft.surcharge}/></label>
      </div>
      <label>
        <input type="checkbox" checked={edit @draft.takes_only_its_own}/>
        "It takes only its own boxes"
      </label>
      if @refusal is some(refusal) { <p class="alert danger" role="alert">{refusal}</p> }
      <FormButtons can_remove={service is not none} on.remove={remove()} on.close={on.close()}/>
    </form>
  </dialog.AlertDialog>
}

fn why_it_stays(service: Service) -> Text {
  boxes = desk.current.boxes_of(service.id).map(carton => carton.name).join(", ")
  if boxes.is_empty() {
    return "{service.name} is your only service, so it can't be removed."
  }

  "{service.name} can't be removed while it has boxes: {boxes}. Change them under Boxes."
}
