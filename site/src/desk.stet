// The page's state: the shop, which is saved in the browser, and the plan that's being looked at.
import storage
import ./example { example_shop }
import ./plans { PlanId }
import ./profit { sale_of }
import ./shop { Order, Shop }

live saved = storage.slot("shop", example_shop(), from_text: Shop.read)

pub live current = @saved.value
pub live sale = sale_of(@current.ordered(), @current.order.shipping, @current.fees)

// This leaves out what doesn't affect the packing, so that changing it doesn't repeat the search.
live to_pack = Shop { ..@current, order: Order { ..@current.order, buyer: "", shipping: 0.0 } }

pub live options = @to_pack.plans()

var choice: PlanId? = none

pub live chosen = @options.first_where(plan => plan.id() == @choice) else @options.first()

// A box that was picked for one order may be a poor one for another.
task go_back_to_cheapest {
  restart on @to_pack

  @choice = none
}

pub fn choose(id: PlanId) { @choice = id }

pub fn change<R: Owned>(make_change: pure fn(edit Shop) -> R) -> R { @saved.change(make_change) }
