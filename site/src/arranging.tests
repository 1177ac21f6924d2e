import ./helpers { carton, inches, item, item_to_fill, padding, snug_blocks }

test "identical items fill a box exactly, whichever way they have to be turned" {
  bricks = List.filled(24, item(1, 5.0, 3.0, 2.0))
  box = each(carton(1, 10.0, 9.0, 8.0), carton(1, 8.0, 10.0, 9.0), carton(1, 9.0, 8.0, 10.0))
  expect arrange(bricks, box, padding)?.pieces.size == 24
  expect arrange(bricks + [bricks[0]], box, padding) is none
}

test "small things go beside a tall one, in several layers" {
  items = [item(1, 4.0, 4.0, 9.0)] + List.filled(3, item(2, 4.0, 4.0, 3.0))
  expect arrange(items, carton(1, 8.0, 4.0, 9.0), padding)?.layer_count() == 3
}

test "a pinwheel is found, which needs the same item turned both ways" {
  planks = List.filled(4, item(1, 3.0, 2.0, 1.0))
  expect arrange(planks, carton(1, 5.0, 5.0, 1.0), padding) is not none
}

test "a box that has the volume for two cubes may still not take them" {
  cubes = List.filled(2, item(1, 6.0, 6.0, 6.0))
  expect arrange(cubes, carton(1, 11.0, 11.0, 11.0), padding) is none
}

test "an upright item is refused by a box that it could only lie in" {
  bottle = item(1, 3.0, 3.0, 10.0)
  flat_box = carton(1, 12.0, 12.0, 4.0)
  expect arrange([bottle], flat_box, padding) is not none
  expect arrange([Item { ..bottle, is_upright: true }], flat_box, padding) is none
}

test "the heavier item goes underneath" {
  light = item(1, 6.0, 6.0, 3.0)
  heavy = Item { ..item(2, 6.0, 6.0, 2.0), weight: 80.0 }
  expect arrange([light, heavy], carton(1, 6.0, 6.0, 5.0), padding)?.items() == [heavy, light]
}

type Whole = Int where 1 <= it <= 6
type Sides = (Whole, Whole, Whole)

test "one item is packed exactly when it can be" (thing: Sides, room: Sides, is_upright: Bool) {
  fits = if is_upright {
    thing.2 <= room.2
      and min(thing.0, thing.1) <= min(room.0, room.1)
      and max(thing.0, thing.1) <= max(room.0, room.1)
  } else {
    (inner, outer) = ([thing.0, thing.1, thing.2].sorted(), [room.0, room.1, room.2].sorted())
    inner[0] <= outer[0] and inner[1] <= outer[1] and inner[2] <= outer[2]
  }

  only = Item { ..item(1, inches(thing.0), inches(thing.1), inches(thing.2)), is_upright }
  box = carton(1, inches(room.0), inches(room.1), inches(room.2))
  expect (arrange([only], box, padding) is not none) == fits
}

test "up to five pieces are packed whenever they can be" (seed: u32) {
  var rng = random.new(seed)
  for count in [2, 3, 4, 5, 5, 5] {
    room = [rng.between(3, 40), rng.between(3, 40), rng.between(1, 40)]
    var items = List<Item>()
    for at, block in snug_blocks(count, room, edit rng) {
      items.push(item_to_fill(at + 1, block, edit rng))
    }

    box = carton(1, inches(room[0]), inches(room[1]), inches(room[2]))
    expect arrange(items, box, padding) is not none
  }
}

test "the search stacks by weight, whatever order it's given" {
  slabs = [1, 2, 3, 4].map(id => Item {
    ..item(id, 6.0, 6.0, inches(id)),
    weight: measures.Ounces.units(100 - id),
    is_upright: true,
  })

  var given = copy slabs, rng = random.new(each(0..8))
  rng.shuffle(edit given)
  expect search(given, carton(1, 6.0, 6.0, 10.0), padding, :endless)?.items() == slabs
}

test "the search never leaves a box that would be better packed upside down" (seed: u32) {
  var rng = random.new(seed)
  items = snug_blocks(5, [12, 10, 14], edit rng).map(block => item_to_fill(1, block, edit rng))
  packing = search(items, carton(1, 12.0, 10.0, 14.0), padding, :endless) else panic("no fit")
  var below = 0, above = 0
  for under in packing.pieces {
    for over in packing.pieces {
      if under.layer < over.layer and under.space.shares_floor(over.space) {
        below += under.item.weight.units
        above += over.item.weight.units
      }
    }
  }

  expect below >= above
}

// No claim says that more than five pieces are ever packed.
test "up to forty pieces are packed in a box that's twice the size they need" (seed: u32) {
  var rng = random.new(seed)
  for count in [rng.between(6, 8), rng.between(9, 20), 40] {
    room = [rng.between(4, 20), rng.between(4, 20), rng.between(4, 20)]
    items = snug_blocks(count, room, edit rng).map(block => item_to_fill(1, block, edit rng))
    box = carton(1, inches(2 * room[0]), inches(2 * room[1]), inches(2 * room[2]))
    expect arrange(items, box, padding)?.pieces.size == count
  }
}
