// The page's state: the shop, which is saved in the browser, and the plans for its order.
import storage
import worker
import extra/undo { History }
import widgets/toasts
import ./example { example_shop }
import ./plans { Plan, PlanId }
import ./profit { sale_of }
import ./shop { Order, Shop }

pub const shop_key = "shop"

var history = History<Shop>.new(max_steps: 100)

// Undoing past another tab's change would erase it.
live saved =
  storage.slot(shop_key, example_shop(), from_text: Shop.read, on.outside_change: forget_history())

pub live current = @saved.value
pub live is_unreadable = @saved.is_unreadable
pub live can_undo = @history.can_undo()
pub live can_redo = @history.can_redo()

// Shop's own methods are proved to keep this. It's here for a handler that goes around them.
tested claim @current.is_readable()

// This leaves out what doesn't affect the packing, so that changing it doesn't repeat the search.
live to_pack = Shop { ..@current, order: Order { ..@current.order, buyer: "", shipping: 0.0 } }

// The plans that the last search found, and the shop that it was given.
pub var options: List<Plan> = []
pub var searched: Shop? = none
var choice: PlanId? = none
var has_chosen_since_change = false

pub live is_searching = @searched != @to_pack

// The old plans stay in view during a search. Whatever is shown with them reads this and not
// `current`, so that no figure mixes two orders.
pub live planned = @searched else @to_pack
pub live sale = sale_of(@planned.ordered(), @current.order.shipping, @planned.fees)
pub live chosen = @options.first_where(plan => plan.id() == @choice) else @options.first()

// A large order takes a second or two, so the search is kept off the page's thread if it can be.
task search {
  restart on @to_pack

  @has_chosen_since_change = false

  // It mustn't wait unless the page says so, as it doesn't once a change has been taken back.
  if @is_searching {
    wanted = @to_pack
    @options = (await worker.run(() => wanted.plans())) else wanted.plans()
    @searched = wanted
  }

  // A box that was picked for one order may be a poor one for another.
  if not @has_chosen_since_change { @choice = none }
}

// A choice outlasts a search that's under way, since the notice of that is slow to appear.
pub fn choose(id: PlanId) {
  @choice = id
  @has_chosen_since_change = true
}

pub fn change<R: Owned, E>(make_change: pure fn(edit Shop) -> R fails E) -> R fails E {
  before = @current
  outcome = @saved.change(make_change)
  if @current != before {
    @history.record(before)
    offer_undo.stop()
  }

  outcome
}

pub fn step_back() {
  var restored = copy @current
  if @history.undo(edit restored) { @saved.set(restored) }
  offer_undo.stop()
}

pub fn step_forward() {
  var restored = copy @current
  if @history.redo(edit restored) { @saved.set(restored) }
}

fn forget_history() {
  @history.clear()
  offer_undo.stop()
}

// Makes a change that loses something, and says so with an offer to undo it.
pub fn change_and_tell(message: Str, make_change: pure fn(edit Shop)) {
  before = @current
  change(make_change)
  if @current == before { toasts.show(message) } else { offer_undo(message) }
}

// The next change withdraws the offer, so that it never undoes the wrong one.
action offer_undo(message: Text) {
  restart if running

  if await toasts.show_with_button(message, "Undo") { step_back() }
}

pub fn ship() {
  if @is_searching { return }
  plan = @chosen else return
  change_and_tell("Shipped. Took {plan.title()} off the shelf.", it => it.ship(plan))
}
