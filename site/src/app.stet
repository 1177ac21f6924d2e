// An order packing sheet, which fits items into the boxes on hand and shows what the seller keeps.
import icons { Icon }
import widgets/tabs
import widgets/toasts
import widgets/tooltips
import ./boxes_screen { BoxesScreen }
import ./costs_screen { CostsScreen }
import ./items_screen { ItemsScreen }
import ./postage_screen { PostageScreen }
import ./sheet { Sheet }

table Screen | label: Str {
  order      | "Order"
  items      | "Items"
  boxes      | "Boxes"
  postage    | "Postage"
  costs      | "Costs"
}

view Page() {
  var screen = Screen.order

  <div class="app">
    <header class="masthead screen-only">
      <h1><Icon name={icons.package_open}/>"Pack & Price"</h1>
      <tabs.Tabs
        id="screens"
        aria-label="Screens"
        items={Screen.all}
        selected={@screen}
        on.select={@screen = value}
      >
        view label(each) { {each.label} }
      </tabs.Tabs>
    </header>
    <main class.settings={@screen != :order}>
      <tabs.Panel id="screens">
        match @screen {
          :order => <Sheet/>
          :items => <ItemsScreen/>
          :boxes => <BoxesScreen/>
          :postage => <PostageScreen/>
          :costs => <CostsScreen/>
        }
      </tabs.Panel>
    </main>
    <toasts.ToastList/>
    <tooltips.Tooltips/>
  </div>
}
