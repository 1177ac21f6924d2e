import ./helpers { carton, post }

const anywhere = Delivery { zone: :mid }

// It's 5 lb by size at a divisor of 200.
const cube = carton(1, 10.0, 10.0, 10.0)

fn postage_by(service: Service, box: Carton = cube) -> Usd? {
  best_quote([service], box, 16.0, anywhere)?.postage
}

test "each service weighs a box by its own divisor" {
  expect postage_by(post) == 9.0
  expect postage_by(Service { ..post, divisor: 500 }) == 6.0
  expect postage_by(Service { ..post, divisor: 199 }) == 35.0
  expect postage_by(Service { ..post, divisor: 49 }) is none
}

test "half a cent of a surcharge is rounded up, and less is rounded down" {
  expect postage_by(Service { ..post, surcharge: 0.5 }) == 9.05
  expect postage_by(Service { ..post, surcharge: 0.49 }) == 9.04
  expect postage_by(Service { ..post, surcharge: 0.0 }) == 9.0
}

test "the largest surcharge on the largest price doesn't overflow" {
  dear = Rate { id: 1, up_to: 1000.0, near: 0.0, mid: 100_000.0, far: 0.0 }
  expect postage_by(Service { ..post, rates: [dear], surcharge: 100.0 }) == 200_000.0
}

test "the longest side is any side of the outside, and may be met exactly" {
  short = Service { ..post, longest_side: 10 }
  box = each(carton(1, 9.8, 2.0, 2.0), carton(1, 2.0, 9.8, 2.0), carton(1, 2.0, 2.0, 9.8))
  expect postage_by(short, box: Carton { ..box, wall: 0.1 }) == 6.0
  expect postage_by(short, box: Carton { ..box, wall: 0.11 }) is none
}

test "a service's own box goes by no other, and it may take no other box" {
  only_own = Service { ..post, takes_only_its_own: true }
  expect postage_by(each(post, only_own), box: Carton { ..cube, owner: 1 }) == 9.0
  expect postage_by(each(post, only_own), box: Carton { ..cube, owner: 2 }) is none
  expect postage_by(only_own) is none
}

test "of several reasons not to take a parcel, the first is given" {
  var service = Service { id: 1, name: "Fussy", longest_side: 9, takes_only_its_own: true }
  var delivery = Delivery { zone: :mid, send_by: 2, within: 2 }
  expect service.answer(cube, 16.0, delivery) == :objects(:not_chosen)
  delivery.send_by = 1
  expect service.answer(cube, 16.0, delivery) == :objects(:has_no_days)
  service.days = 3
  expect service.answer(cube, 16.0, delivery) == :objects(:too_slow(3))
  service.days = 2
  expect service.answer(Carton { ..cube, owner: 2 }, 16.0, delivery) == :objects(:anothers_box)
  expect service.answer(cube, 16.0, delivery) == :objects(:not_its_own_box)
  service.takes_only_its_own = false
  expect service.answer(cube, 16.0, delivery) == :objects(:too_long(9))
  service.longest_side = 10
  expect service.answer(cube, 16.0, delivery) == :objects(:beyond_rates)
}

fn winner(services: [Service]) -> Int? { best_quote(services, cube, 16.0, anywhere)?.service_id }

test "the lowest postage wins, then the fewest days, and then the first that was added" {
  twin = Service { ..post, id: 2 }
  expect winner([Service { ..post, days: 1, surcharge: 0.1 }, twin]) == 2
  expect winner([post, Service { ..twin, days: 60 }]) == 2
  expect winner([Service { ..post, days: 3 }, Service { ..twin, days: 2 }]) == 2
  expect winner([Service { ..post, days: 2 }, Service { ..twin, days: 2 }]) == 1
  expect winner([twin, post]) == 2
  expect winner([]) is none
}
