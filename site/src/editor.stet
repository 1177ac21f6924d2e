// The parts that the screens for items, boxes, services and rates have in common.
import editing { Draft }
import icons { Icon }
import ./measures { Measured }

// `children` is a sentence about the list.
pub view ListHeader(title: Str, add_label: Str, children: view(), on.add) {
  <header class="row">
    <hgroup><h2>{title}</h2><p>children()</p></hgroup>
    <button class="primary end" on.click={on.add()}><Icon name={icons.plus}/>{add_label}</button>
  </header>
}

pub view EditButton(name: Str, ...button) {
  <button class="ghost icon small" aria-label="Edit {name}" ...><Icon name={icons.pencil}/></button>
}

pub view SizeFields(edit size: Draft<Measured>) {
  <div class="fields">
    <label>"Length (in)" <input inputmode="decimal" value={edit @size.length}/></label>
    <label>"Width (in)" <input inputmode="decimal" value={edit @size.width}/></label>
    <label>"Height (in)" <input inputmode="decimal" value={edit @size.height}/></label>
  </div>
}

pub view FormButtons(can_remove: Bool, on.remove, on.close) {
  <footer>
    if can_remove {
      <button type="button" class="ghost danger remove" on.click={on.remove()}>"Remove"</button>
    }
    <button type="button" on.click={on.close()}>"Cancel"</button>
    <button class="primary">"Save"</button>
  </footer>
}
