import crc
import random
import ./example { example_shop }
import ./helpers { item, mug, older_save, ordering, post, small_shop }
import ./packing { Block }

test "an order can have forty pieces in all, and no more" {
  var shop = example_shop()
  expect shop.set_quantity(1, 37)
  expect not shop.set_quantity(2, 2) and not shop.set_quantity(2, -1)
  expect shop.ordered().size == 40
}

test "a new item doesn't inherit the order of one that was removed" {
  var shop = example_shop()
  expect shop.set_quantity(8, 3)
  shop.remove_item(8)
  shop.save_item(item(0, 1.0, 1.0, 1.0))
  expect shop.items.last()?.id == 8 and shop.quantity(8) == 0
}

test "two rates can't have the same limit" {
  var shop = example_shop()
  first = shop.services[0].rates[0]
  expect not shop.save_rates(1, [Rate { ..first, id: 0 }])
  expect shop.save_rates(1, [Rate { ..first, near: 1.0 }])

  // One row may take a limit that another gives up in the same paste.
  expect shop.save_rates(1, [
    Rate { ..first, up_to: 1.0 },
    Rate { ..shop.services[0].rates[1], up_to: 1.5 },
  ])
  expect shop.services[0].rates.size == 11
}

test "shipping two of the same box takes both off the shelf" {
  var shop = ordering([(mug, 2)])
  shop.ship(shop.plans().first_where(plan => plan.title() == "Cube + Cube") else panic("no plan"))
  expect shop.cartons.map(carton => carton.on_hand) == [10, 8, 6, 5, 3, 2]
  expect shop.ordered().is_empty()
}

test "a saved shop reads back, unless it has been tampered with" {
  shop = example_shop()
  text = json.encode(shop)
  expect Shop.read(text) == shop
  expect Shop.read(text.replace(`"id":2,`, `"id":1,`)) is none
  expect Shop.read(text.replace(`"divisor":166`, `"divisor":0`)) is none
  expect Shop.read(text.replace(`"up_to":0.50`, `"up_to":1.00`)) is none
  expect Shop.read(text.replace(`[1,2]`, `[1,40]`)) is none
}

test "a saved shop whose services don't add up isn't read" {
  (twin, mailer) = (Service { ..post, id: 2, name: "Twin" }, small_shop().cartons[0])
  sound = Shop { ..small_shop(), services: [post, twin], cartons: [Carton { ..mailer, owner: 2 }] }
  expect Shop.read(json.encode(sound)) == sound
  odd = each(
    Shop { ..sound, services: [], cartons: [] },
    Shop { ..sound, services: [post] },
    Shop { ..sound, order: Order { send_by: 3 } },
    Shop { ..sound, services: [Service { ..post, id: 2 }, twin] },
    Shop { ..sound, services: [post, Service { ..twin, name: " POST" }] },
    Shop { ..sound, services: [post, Service { ..twin, rates: post.rates + post.rates }] },
  )
  expect Shop.read(json.encode(odd)) is none
}

test "an older save has just Standard, with its own table and divisor, and loses nothing" {
  expect Shop.read(older_save) == example_shop()

  var expected = example_shop()
  expected.services[0].divisor = 139
  expected.services[0].rates[10].far = 87.0
  expect Shop.read(older_save.replace(":166", ":139").replace("88.00", "87.00")) == expected
  expect Shop.read(older_save.replace(`"up_to":0.50`, `"up_to":1.00`)) is none
}

// Every plan's boxes and cost, and where each piece goes, for some random orders.
fn digest_of_plans(take shop: Shop, orders: Int) -> u32 {
  var rng = random.new(1), digest: u32 = 0
  for _ in 0..orders {
    shop.order = Order { zone: Zone.all[rng.below(3)] }
    for _ in 0..1 + rng.below(10) {
      shop.order.quantities.get_or_insert(1 + rng.below(8), 0) += 1
    }

    for plan in shop.plans() {
      digest = crc.crc32(digest, "{plan.title()} {plan.cost()}")
      for piece in plan.parcels().flat_map(parcel => parcel.packing.pieces) {
        Block { left, right, back, front, bottom, top } = piece.space
        digest = crc.crc32(digest, "{piece.item.id} {left} {right} {back} {front} {bottom} {top}")
      }
    }
  }

  digest
}

test "an older save gets the plans, arrangements and prices that it had" {
  // The digest was taken from the last version that had no services.
  expect digest_of_plans(Shop.read(older_save) else panic("it's sound"), 20) == 205_983_371
}

test "a new item isn't on order, even if a backup had a quantity for its id" {
  var backup = example_shop()
  backup.order.quantities[9] = 40
  var shop = Shop.read(json.encode(backup)) else panic("it's a sound backup")
  shop.save_item(item(0, 1.0, 1.0, 1.0))
  expect shop.items.last()?.id == 9 and shop.piece_count() == 5
  expect Shop.read(json.encode(shop)) == shop
}

test "a shop still reads back once a backup's ids have run out" {
  var backup = example_shop()
  backup.items[1].id = 4_294_967_295
  var shop = Shop.read(json.encode(backup)) else panic("it's a sound backup")
  shop.save_item(item(0, 1.0, 1.0, 1.0))
  expect Shop.read(json.encode(shop)) == shop
  expect shop.items.last()?.id == 2
}

test "the largest values that can be entered don't overflow" {
  var shop = Shop { ..example_shop(), items: [], order: Order {} }
  shop.set_divisor(1, 100_000)
  shop.supplies.fill = parcel.Material { cost: 100_000.0, weight: each(0.0, 3200.0) }
  shop.cartons = [Carton { ..helpers.carton(1, 120.0, 120.0, 120.0), wall: 12.0 }]
  shop.save_item(Item { ..item(0, 0.01, 0.01, 0.01), price: 100_000.0 })
  expect shop.set_quantity(1, 40)

  fees = Fees { share: 90.0, flat: 100_000.0 }
  sale = profit.sale_of(shop.ordered(), 100_000.0, fees)
  plans = shop.plans()
  expect plans.is_empty() == (shop.supplies.fill.weight > 0.0)
  expect plans.all(
    plan => sale.kept(plan) < 0.0 and fees.charge_to_cover(plan.cost()) > plan.cost()
  )
}

test "forty of the largest items, with the most wrap, don't overflow" {
  var shop = Shop { ..example_shop(), items: [], order: Order {} }
  shop.set_divisor(1, each(1, 100_000))
  shop.supplies.padding.sturdy = 12.0
  shop.supplies.wrap = parcel.Material { cost: 100_000.0, weight: 3200.0 }
  shop.cartons = [Carton { ..helpers.carton(1, 120.0, 120.0, 120.0), wall: 12.0, weight: 3200.0 }]
  side = helpers.inches(each(6, 96, 120))
  shop.save_item(Item { ..item(0, side, side, side), weight: 3200.0 })
  expect shop.set_quantity(1, each(1, 40))
  expect shop.plans().is_empty()
}
