// Where the seller pastes his carrier's whole table, in place of the rates that he has.
import router
import widgets/dialog
import ./desk
import ./pasted_table { Refusal, read_table }

pub view PasteDialog(on.close) {
  var text = ""

  // It stays in view while he corrects the line that it names.
  var refusal: Refusal? = none

  task keep_text {
    run while not @text.is_empty()

    await router.ask_before_leaving("Leave without saving?")
  }

  fn replace_rates() {
    pasted = read_table(@text) catch refused {
      @refusal = refused
      return
    }

    count = pasted.rates.size.with_noun("rate", "rates")
    desk.change_and_tell("Replaced the table with {count}.", it => it.replace_rates(pasted))
    on.close()
  }

  <dialog.AlertDialog aria-label="Paste your rates" on.close={on.close()}>
    <form on.submit={replace_rates()}>
      <h2>"Paste your rates"</h2>
      <label>
        "Your carrier's table"
        <textarea wrap="off" spellcheck="false" value={edit @text}></textarea>
      </label>
      <small class="muted">
        "Each line has a weight in pounds and the Near, Midway and Far prices, with tabs between "
        "them, as a spreadsheet copies them. The first line may be a heading."
      </small>
      if @refusal is some(refusal) {
        <p class="alert danger" role="alert">{refusal.message()}</p>
      }
      <footer>
        <button type="button" on.click={on.close()}>"Cancel"</button>
        <button class="primary">"Replace every row"</button>
      </footer>
    </form>
  </dialog.AlertDialog>
}
