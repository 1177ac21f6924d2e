import ./arranging { arrange }
import ./goods { Carton, Item }
import ./helpers { carton, item }

fn parcel_of(only: Item, box: Carton) -> Parcel? {
  seal(arrange([only], box, helpers.padding) else panic("it should fit"), helpers.terms)
}

test "the real weight has the box, the wrap, the fill and the tape" {
  // The wrap is 6³ − 4³ = 152 cubic inches, and the fill is 6 × 6 × 2 = 72.
  vase = Item { ..item(1, 4.0, 4.0, 4.0), fragility: :fragile }
  parcel = parcel_of(vase, carton(1, 6.0, 6.0, 8.0)) else panic("it has a rate")
  expect parcel.wrap == Usage { cubic_inches: 152, cost: 1.52, weight: 15.2 }
  expect parcel.fill == Usage { cubic_inches: 72, cost: 0.08, weight: 0.8 }
  expect parcel.real_weight == 37.0
  expect parcel.materials() == 2.85

  // The vase alone would have gone at the 2 lb rate.
  expect not parcel.is_charged_by_size()
  expect parcel.quote.postage == 9.0
}

test "a bulky parcel is charged by the outside of its box" {
  (hat, box) = (item(1, 9.0, 9.0, 9.0), carton(1, 10.0, 10.0, 10.0))
  expect parcel_of(hat, box)?.is_charged_by_size() == true
  expect parcel_of(hat, box)?.quote.postage == 9.0
  expect parcel_of(hat, Carton { ..box, wall: 0.1 })?.quote.postage == 35.0
}

test "a parcel that's off the end of the table has no price" {
  anvil = Item { ..item(1, 4.0, 4.0, 4.0), weight: 315.0 }
  expect parcel_of(anvil, carton(1, 4.0, 4.0, 4.0))?.quote.postage == 35.0
  expect parcel_of(Item { ..anvil, weight: 315.1 }, carton(1, 4.0, 4.0, 4.0)) is none
  expect parcel_of(item(1, 4.0, 4.0, 4.0), carton(1, 20.0, 20.0, 11.0)) is none
}

test "the least bit of fill is still weighed and paid for" {
  parcel = parcel_of(item(1, 4.0, 4.0, 3.99), carton(1, 4.0, 4.0, 4.0)) else panic("it has a rate")
  expect parcel.wrap == Usage { cubic_inches: 0, cost: 0.0, weight: 0.0 }
  expect parcel.fill == Usage { cubic_inches: 1, cost: 0.01, weight: 0.1 }
}
