// An order packing sheet, which fits items into the boxes on hand and shows what the seller keeps.
import form_state
import icons { Icon }
import router
import widgets/dialog
import widgets/tabs
import widgets/toasts
import widgets/tooltips
import ./backup_screen { BackupScreen }
import ./boxes_screen { BoxesScreen }
import ./costs_screen { CostsScreen }
import ./damaged_save
import ./desk
import ./example { is_made_up }
import ./items_screen { ItemsScreen }
import ./postage { Zone }
import ./postage_screen { PostageScreen }
import ./sheet { Sheet }

// Nothing can bring it back.
claim before damaged_save.discard(_) { dialog.confirm returned true }

table Screen | label: Str {
  order      | "Order"
  items      | "Items"
  boxes      | "Boxes"
  postage    | "Postage"
  costs      | "Costs"
  backup     | "Backup"
}

view Page() {
  var screen = Screen.order
  var is_typing = false

  // A field isn't saved until it's left, nor a dialog's form until Save is pressed.
  task keep_entries {
    run while @is_typing or form_state.is_dirty("editor")

    await router.ask_before_leaving("Leave without saving?")
  }

  <div class="app">
    <header class="masthead screen-only">
      <h1><Icon name={icons.package_open}/>"Pack & Price"</h1>
      <tabs.Tabs
        id="screens"
        aria-label="Screens"
        items={Screen.all}
        selected={@screen}
        on.select={@screen = value}
      >
        view label(each) { {each.label} }
      </tabs.Tabs>
      <ExampleNote/>
      <UndoButtons/>
    </header>
    <main
      class.settings={@screen != :order}
      on.input={@is_typing = true}
      on.change={@is_typing = false}
      on.focusin={@is_typing = false}
    >
      if desk.is_unreadable {
        <p class="alert warning" role="alert">
          "Your saved shop couldn't be read, so this is the example. "
          "You can download the damaged save under Backup."
        </p>
      } else if damaged_save.text is not none {
        <p class="alert warning screen-only" role="status">
          "An earlier save couldn't be read. You can download or discard it under Backup."
        </p>
      }
      <tabs.Panel id="screens">
        match @screen {
          :order => <Sheet/>
          :items => <ItemsScreen/>
          :boxes => <BoxesScreen/>
          :postage => <PostageScreen/>
          :costs => <CostsScreen/>
          :backup => <BackupScreen/>
        }
      </tabs.Panel>
    </main>
    <toasts.ToastList/>
    <tooltips.Tooltips/>
  </div>
}

// A single price may match the example's by chance, so that only counts while a plan uses it.
view ExampleNote() {
  live has_row = desk.current.services.any(
    service => service.rates.any(rate => Zone.all.all(zone => is_made_up(rate, service.id, zone)))
  )
  live is_in_a_plan = desk.options.any(
    plan => plan.parcels()
      .any(it => is_made_up(it.quote.rate, it.quote.service_id, desk.planned.order.zone))
  )

  if @has_row or @is_in_a_plan {
    <p class="example-note">"You still have made-up rates. Enter yours under Postage."</p>
  }
}

view UndoButtons() {
  <div class="tools">
    <button
      class="ghost icon"
      aria-label="Undo the last change"
      data-tip="Undo"
      disabled={not desk.can_undo}
      on.click={desk.step_back()}
    >
      <Icon name={icons.undo}/>
    </button>
    <button
      class="ghost icon"
      aria-label="Redo"
      data-tip="Redo"
      disabled={not desk.can_redo}
      on.click={desk.step_forward()}
    >
      <Icon name={icons.redo}/>
    </button>
  </div>
}
