import ./helpers { carton, item, terms }
import ./plans { find_plans }

const fees = Fees { share: 12.5, flat: 0.3 }

test "half a cent of a fee is rounded up, and less is rounded down" {
  expect fees.share_of(0.04) == 0.01
  expect fees.share_of(0.03) == 0.0
}

test "the charge that covers a cost allows for the fee on that charge" {
  expect fees.charge_to_cover(8.75) == 10.0
  expect fees.charge_to_cover(8.76) == 10.02
  expect Fees { ..fees, share: 0.0 }.charge_to_cover(8.76) == 8.76
}

test "the seller keeps what's left, which may be a loss" {
  // The parcel is 21 oz, so it's $6 of postage, $1 for the box and 25 cents of tape.
  items = [item(1, 4.0, 4.0, 4.0)]
  plan = find_plans(items, [carton(1, 4.0, 4.0, 4.0)], terms)[0]
  expect sale_of(items, 6.0, fees).kept(plan) == 4.45
  expect sale_of(items, 0.0, fees).kept(plan) == -0.8
}
