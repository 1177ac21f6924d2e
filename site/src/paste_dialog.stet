// Where the seller pastes his carrier's whole table, in place of the rates that he has.
import browser
import router
import widgets/dialog
import ./desk
import ./paste_refusal { Refusal }
import ./pasted_table { read_table }
import ./services { Service }

pub view PasteDialog(service: Service, on.close) {
  var text = ""

  // It stays in view while he corrects the line that it names.
  var refusal: Refusal? = none

  task keep_text {
    run while not @text.is_empty()

    await router.ask_before_leaving("Leave without saving?")
  }

  fn replace_rates() {
    pasted = read_table(@text) catch refused {
      @refusal = refused
      if refused is :line(number, _) { select_line(number) }
      return
    }

    id = service.id
    count = pasted.rates.size.with_noun("rate", "rates")
    note = if pasted.had_heading { " The first line was skipped as a heading." } else { "" }
    desk.change_and_tell(
      "Replaced the table with {count}.{note}",
      it => it.replace_rates(id, pasted),
    )
    on.close()
  }

  <dialog.AlertDialog aria-label="Paste your rates" on.close={on.close()}>
    <form on.submit={replace_rates()}>
      <h2>"Paste your rates for {service.name}"</h2>
      <label>
        "Your carrier's table"
        <textarea id="pasted" wrap="off" spellcheck="false" value={edit @text}></textarea>
      </label>
      <small class="muted">
        "Each line has a weight in pounds and the Near, Midway and Far prices, with tabs between "
        "them, as a spreadsheet copies them. The first line may be a heading."
      </small>
      if @refusal is some(refusal) {
        <p class="alert danger" role="alert">{refusal.message()}</p>
      }
      <footer>
        <button type="button" on.click={on.close()}>"Cancel"</button>
        <button class="primary">"Replace every row"</button>
      </footer>
    </form>
  </dialog.AlertDialog>
}

fn select_line(number: Int) {
  field = document.get_element_by_id("pasted")?.as<HTMLTextAreaElement>() else return
  text = field.value

  // The browser counts in UTF-16 units, and ends each line with a single one.
  sizes = text.split('\n').list().map(line => line.utf16_size())
  start = sizes[..number - 1].sum(size => size + 1)
  field.focus()
  field.set_selection_range(start, start + sizes[number - 1])

  // Lines don't wrap, so they're all the same height. This brings it to the middle.
  middle = (F64(number) - 0.5) / F64(sizes.size) * F64(field.scroll_height)
  field.scroll_to(0, middle - F64(field.client_height) / 2.0)
  Window.scroll_into_view("pasted")
}
