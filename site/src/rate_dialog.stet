// Where one rate is added, changed or removed.
import calls
import editing { Draft }
import form_state
import widgets/dialog
import ./desk
import ./dollar_sign { read_with_dollar_sign }
import ./editor { FormButtons }
import ./measures { Price }
import ./postage { Rate }
import ./rate_cells { repeated_weight_rule }
import ./services { Service }

pub view RateDialog(service: Service, rate: Rate?, on.close) {
  var draft = Draft.of(rate)
  var was_refused = false

  live title = if rate is none { "New rate" } else { "Edit rate" }

  fn save(change: calls.Edit<Rate?>) {
    entered = form_state.typed(change) else return
    service_id = service.id
    if desk.change(it => it.save_rates(service_id, [entered])) {
      on.close()
    } else {
      @was_refused = true
    }
  }

  fn remove() {
    id = rate?.id else return
    service_id = service.id
    desk.change_and_tell("Removed the rate.", it => it.remove_rate(service_id, id))
    on.close()
  }

  <dialog.AlertDialog aria-label={@title} on.close={on.close()}>
    <form
      id="editor"
      edits={edit @draft}
      key="rate"
      on.submit={save(form)}
      on.input={@was_refused = false}
    >
      <h2>{@title}</h2>
      <label>"Up to (lb)" <input inputmode="decimal" value={edit @draft.up_to}/></label>
      <div class="fields">
        <PriceField label="Near ($)" price={edit @draft.near}/>
        <PriceField label="Midway ($)" price={edit @draft.mid}/>
        <PriceField label="Far ($)" price={edit @draft.far}/>
      </div>
      if @was_refused {
        <p class="alert danger" role="alert">{repeated_weight_rule}</p>
      }
      <FormButtons can_remove={rate is not none} on.remove={remove()} on.close={on.close()}/>
    </form>
  </dialog.AlertDialog>
}

// It can't be a NumberField, which saves as it's left. This waits for Save, in the form's draft.
view PriceField(label: Str, edit price: Draft<Price>) {
  fn enter_dollars() {
    typed = Text(@price.text())
    if read_with_dollar_sign(typed) is some(amount) {
      editing.enter(edit @price, amount.text(), shown: typed)
    }
  }

  <label>
    {label}
    <input inputmode="decimal" value={edit @price} on.input={enter_dollars()}/>
  </label>
}
