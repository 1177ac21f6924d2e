// The page's state: the shop, which is saved in the browser, and the plans for its order.
import storage
import worker
import ./example { example_shop }
import ./plans { Plan, PlanId }
import ./profit { sale_of }
import ./shop { Order, Shop }

live saved = storage.slot("shop", example_shop(), from_text: Shop.read)

pub live current = @saved.value

// This leaves out what doesn't affect the packing, so that changing it doesn't repeat the search.
live to_pack = Shop { ..@current, order: Order { ..@current.order, buyer: "", shipping: 0.0 } }

// The plans that the last search found, and the shop that it was given.
pub var options: List<Plan> = []
pub var searched: Shop? = none
var choice: PlanId? = none

pub live is_searching = @searched != @to_pack

// The old plans stay in view during a search. Whatever is shown with them reads this and not
// `current`, so that no figure mixes two orders.
pub live planned = @searched else @to_pack
pub live sale = sale_of(@planned.ordered(), @current.order.shipping, @planned.fees)
pub live chosen = @options.first_where(plan => plan.id() == @choice) else @options.first()

// A large order takes a second or two, so the search is kept off the page's thread if it can be.
task search {
  restart on @to_pack

  wanted = @to_pack
  @options = (await worker.run(() => wanted.plans())) else wanted.plans()
  @searched = wanted

  // A box that was picked for one order may be a poor one for another.
  @choice = none
}

pub fn choose(id: PlanId) { @choice = id }

pub fn change<R: Owned>(make_change: pure fn(edit Shop) -> R) -> R { @saved.change(make_change) }
