// What the seller keeps from an order.
import json { Json }
import ./goods { Item }
import ./measures { Percent, Price, Usd }
import ./plans { Plan }

pub type Share = Percent where 0.0 <= it <= 90.0, "Enter from 0 to 90 percent."

// The marketplace takes `share` of all that the buyer pays, shipping included, and then `flat`.
pub data Fees { share: Share, flat: Price }
pub Fees is Json

// It's rounded to the nearest cent, and half a cent goes up.
pub fn Fees.share_of(self, paid: Usd) -> Usd {
  claim @is_share_of(paid, result)

  Usd.units((paid.units * @share.units + 5000).floor_div(10_000))
}

spec fn Fees.is_share_of(self, paid: Usd, fee: Usd) -> Bool {
  -5000 < fee.units * 10_000 - paid.units * @share.units <= 5000
}

// The shipping charge that pays back `cost`, once the marketplace has had its share of the charge.
pub fn Fees.charge_to_cover(self, cost: Usd) -> Usd {
  claim @is_charge_for(cost, result)

  Usd.units((cost.units * 10_000).ceil_div(10_000 - @share.units))
}

spec fn Fees.is_charge_for(self, cost: Usd, charge: Usd) -> Bool {
  left = 10_000 - @share.units
  (charge.units - 1) * left < cost.units * 10_000 <= charge.units * left
}

// A seller who charges that is never out of pocket on shipping, however the fee gets rounded.
pub proof fn covers_the_cost(
  fees: Fees,
  cost: Usd,
  charge: Usd,
  sales: Usd,
  fee_without: Usd,
  fee_with: Usd,
) {
  require fees.is_charge_for(cost, charge)
  require fees.is_share_of(sales, fee_without), fees.is_share_of(sales + charge, fee_with)
  claim charge - (fee_with - fee_without) >= cost
}

// The part of an order's accounts that's the same however it's packed.
pub data Sale { price: Usd, shipping: Usd, goods_cost: Usd, share_fee: Usd, flat_fee: Usd }

pub fn sale_of(items: [Item], shipping: Usd, fees: Fees) -> Sale {
  claim result.price.units == items.sum(item => item.price.units)
  claim result.goods_cost.units == items.sum(item => item.cost.units)
  claim result.shipping == shipping and result.flat_fee == fees.flat
  claim result.share_fee == fees.share_of(result.paid())

  price = Usd.units(items.sum(item => item.price.units))
  goods_cost = Usd.units(items.sum(item => item.cost.units))
  Sale {
    price,
    shipping,
    goods_cost,
    share_fee: fees.share_of(price + shipping),
    flat_fee: fees.flat,
  }
}

pub fn Sale.paid(self) -> Usd { @price + @shipping }

pub fn Sale.fees(self) -> Usd { @share_fee + @flat_fee }

// It's negative if the order loses money.
pub fn Sale.kept(self, plan: Plan) -> Usd {
  spec sending = plan.parcels().sum(parcel => {
    materials = parcel.wrap.cost.units + parcel.fill.cost.units + parcel.tape.cost.units
    parcel.quote.postage.units + parcel.packing.carton.cost.units + materials
  })

  spec spent = @goods_cost.units + @share_fee.units + @flat_fee.units + sending

  // Every cent that the buyer pays is either spent or kept.
  claim @price.units + @shipping.units == spent + result.units

  @paid() - @goods_cost - @fees() - plan.cost()
}
