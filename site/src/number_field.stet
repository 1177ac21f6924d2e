// A field whose number is saved as it's left. Otherwise it goes back, and says what's allowed. An
// optional number may be emptied.
import editing { Draft }
import fields { Fields }
import widgets/toasts
import ./dollar_sign { read_with_dollar_sign }
import ./measures { plain }

// No number in the shop is finer than this, or negative.
type Number = Decimal(2)

pub view NumberField<T: Fields + Owned + Copy>(
  value: T,
  blank_is_zero: Bool = false,
  takes_dollar_sign: Bool = false,
  on.change: T,
  ...input,
) {
  // A field that's tied to a draft reads the seller's own language, and keeps what doesn't fit.
  var draft = Draft<Number>.blank()

  live saved = fields.values(value)[0].text

  task follow {
    restart on @saved

    editing.enter(edit @draft, @saved)
  }

  fn typed_digits() -> Text? {
    text = @draft.text()
    if text.is_blank() {
      return if blank_is_zero { "0" } else { "" }
    }

    if takes_dollar_sign and read_with_dollar_sign(text) is some(amount) { return plain(amount) }
    plain(try @draft.value())
  }

  fn save() {
    entered = if typed_digits() is some(digits) { fields.read<T>(as_entry(digits)) } else { none }
    editing.enter(edit @draft, @saved)
    if entered is some(number) {
      on.change(number)
    } else {
      toasts.show(allowed<T>(), kind: :warning)
    }
  }

  <input inputmode="decimal" value={edit @draft} on.change={save()} .../>
}

fn as_entry(text: Text) -> Map<Text, Text> { Map.of([text], it => (Text(""), it)) }

// A type gives its range in the message for a number that's outside it.
fn allowed<T: Fields + Owned>() -> Text {
  field = fields.inspect<T>(as_entry("-1"))[0]
  range = field.problem else panic("no number in the shop is negative")
  :decimal(places) = field.kind else return "{range}"
  "{range} Use at most {places.with_noun("decimal place", "decimal places")}."
}
