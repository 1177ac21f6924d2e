// An order packing sheet: it fits the items into the boxes on hand, and shows what the seller
// keeps.
import icons { Icon }
import widgets/toasts
import widgets/tooltips
import ./sheet { Sheet }

view Page() {
  <div class="app">
    <header class="masthead">
      <h1><Icon name={icons.package_open}/>"Pack & Price"</h1>
    </header>
    <main><Sheet/></main>
    <toasts.ToastList/>
    <tooltips.Tooltips/>
  </div>
}
