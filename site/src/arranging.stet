// The search for a way to get some items into one box. It makes a number of greedy attempts, and if
// they fail for a few items, it tries everything. The same items and box always get the same
// answer.
import random { Rng }
import ./fitting { Layout, Patience, Place, Shape, Spot, fit }
import ./goods { Carton, Item, Padding, padded_bulk }
import ./measures { Inches }
import ./packing { Block, Face, Move, Packing, Piece, Turn }
import ./volumes { box_has_the_volume }

part proofs/arranging

// An attempt takes longer with more items, so a large order gets fewer of them.
table attempts_for(item_count: Int) -> Int {
  0..=6   => 120
  7..=12  => 60
  13..=20 => 24
  else    => 12
}

// The first attempts lay everything the same way, once for each turn. The rest are shuffled.
const tidy_attempts = 6

// Each further item makes a full search many times longer, so only five get one. A few more than
// that usually show their fit early, if they have one.
table patience_for(item_count: Int) -> Patience? {
  0..=5 => :endless
  6..=8 => :steps(200)
  else  => none
}

claim every count in 0..=5 { patience_for(count) is some(:endless) }

pub fn arrange(items: [Item], carton: Carton, padding: Padding) -> Packing? {
  claim if result is some(packing) { is_permutation(packing.items(), items) }
  claim if result is some(packing) { packing.carton == carton and packing.padding == padding }

  // Five pieces or fewer are only refused if there's no way at all to pack them.
  claim every other: Packing {
    if items.size <= 5 and other.is_of(items, carton, padding) { result is not none }
  }

  if not might_fit(items, Packing(carton, padding)) { return none }

  var rng = random.new(1)
  for attempt in 0..attempts_for(items.size) {
    var packing = Packing(carton, padding)
    sequence = sequence_for(items, attempt, edit rng)
    if lower_all(edit packing, sequence, attempt, edit rng) { return packing }
  }

  patience = try patience_for(items.size)
  search(items.sorted_by(item => -item.padded(padding).volume()), carton, padding, patience)
}

// It's quickest with the largest items first.
fn search(items: [Item], carton: Carton, padding: Padding, patience: Patience) -> Packing? {
  // The panic below is never reached.
  claim Packing.lower never returned false
  claim if result is some(packing) { is_permutation(packing.items(), items) }
  claim if result is some(packing) { packing.carton == carton and packing.padding == padding }
  claim every other: Packing {
    if patience is :endless and other.is_of(items, carton, padding) { result is not none }
  }

  shapes = items.map(item => Shape {
    size: item.padded(padding),
    turns: flattest_first(item),
    weight: item.weight,
  })

  prove every other: Packing {
    if other.is_of(items, carton, padding) {
      any layout: Layout { layout.fits(shapes, carton.inside.dimensions()) }
    }
  } by {
    packing_is_a_layout(other, items, shapes)
  }

  spots = try fit(shapes, carton.inside.dimensions(), patience)
  var placed = List<(Item, Spot)>()
  for at, item in items { placed.push((item, spots[at])) }
  prove placed.map(it => it.0) == items
  prove placed.size == items.size and every at, it in placed { it == (items[at], spots[at]) }
  prove every it in placed { is_in_box(it, carton, padding) }
  prove are_clear(placed, padding)

  // Going from the bottom up, each item lands no higher than its spot.
  spec unsorted = placed
  placed.sort_by(it => it.1.bottom)
  proof permutation_map(placed, unsorted, it => it.0)
  prove every it in placed { is_in_box(it, carton, padding) }
  prove are_clear(placed, padding)
  var packing = Packing(carton, padding)
  for at, (item, spot) in placed {
    invariant packing.items() == placed[..at].map(it => it.0)
    invariant packing.carton == carton and packing.padding == padding
    invariant packing.pieces.size == at and every done in 0..at {
      is_at_or_under(packing.pieces[done].space, placed[done], padding)
    }

    if not packing.lower(item, spot.move) { panic("an item didn't go in its spot") }
  }

  packing
}

// A quick test that saves searching a box that's plainly too small.
fn might_fit(items: [Item], empty: Packing) -> Bool {
  proved require empty.pieces.is_empty()
  claim every other: Packing {
    if other.is_of(items, empty.carton, empty.padding) { result }
  }

  needed = items.sum(item => item.padded(empty.padding).volume())
  prove needed == padded_bulk(items, empty.padding)
  prove every other: Packing {
    if other.is_of(items, empty.carton, empty.padding) {
      needed <= empty.carton.inside.bulk(0.0)
        and every item in items { fits_alone(item, empty.carton, empty.padding) }
    }
  } by {
    box_has_the_volume(other)
    each_fits_alone(other)
  }

  needed <= empty.carton.inside.dimensions().volume()
    and items.all(item => lowest_move(empty, item, flattest_first(item)) is not none)
}

// A tidy attempt begins with the heaviest, so that they end up at the bottom. A shuffled one begins
// with the largest, but for a few that change places.
fn sequence_for(items: [Item], attempt: Int, edit rng: Rng) -> List<Item> {
  claim is_permutation(result, items)

  if attempt < tidy_attempts { return items.sorted_by(item => -item.weight.units) }

  var sequence = items.sorted_by(item => -item.volume())
  for at in 1..sequence.size {
    if rng.chance(0.25) { sequence.swap(at, rng.below(at)) }
  }

  sequence
}

// The turns to try for an item, with the favorite first.
fn turns_for(item: Item, attempt: Int, edit rng: Rng) -> List<Turn> {
  var turns = flattest_first(item)
  if attempt < tidy_attempts {
    turns.swap(0, attempt % turns.size)
  } else {
    rng.shuffle(edit turns)
  }

  turns
}

fn flattest_first(item: Item) -> List<Turn> {
  claim every turn: Turn { result.has(turn) == turn.suits(item) }

  var turns = List<Turn>()
  for face in Face.all {
    if item.is_upright and face != :base { continue }
    for is_crosswise in [false, true] { turns.push(Turn { face, is_crosswise }) }
  }

  turns.sorted_by(turn => turn.apply(item.size.dimensions()).height)
}

// Returns false as soon as an item won't go in.
fn lower_all(edit packing: Packing, items: [Item], attempt: Int, edit rng: Rng) -> Bool {
  claim if result { packing.items() == old packing.items() + items }
  claim packing.carton == old packing.carton and packing.padding == old packing.padding

  for item in items {
    move = lowest_move(packing, item, turns_for(item, attempt, edit rng)) else return false
    if not packing.lower(item, move) { return false }
  }

  true
}

// The move that lands an item lowest. A tie goes to the earlier turn, and then the earlier corner.
fn lowest_move(packing: Packing, item: Item, turns: [Turn]) -> Move? {
  claim every turn in turns {
    if packing.pieces.is_empty() and fits_turned(item, turn, packing.carton, packing.padding) {
      result is not none
    }
  }

  corners = free_corners(packing)
  padded = item.padded(packing.padding)
  inside = packing.carton.inside
  var best: Move? = none
  var lowest: Inches = inside.height
  for at, turn in turns {
    invariant if packing.pieces.is_empty() {
      every tried in turns[..at] {
        not fits_turned(item, tried, packing.carton, packing.padding)
      }
    }

    size = turn.apply(padded)
    for corners_tried, corner in corners {
      invariant if packing.pieces.is_empty() and corners_tried > 0 {
        not fits_turned(item, turn, packing.carton, packing.padding)
      }

      // An item that would stick out from this corner slides in until it's against the wall.
      back = min(corner.0, inside.width - size.width)
      left = min(corner.1, inside.length - size.length)
      space = packing.landing(size, left, back) else continue
      if space.bottom == 0.0 { return Move { left, back, turn } }
      if space.bottom < lowest { (best, lowest) = (Move { left, back, turn }, space.bottom) }
    }
  }

  best
}

// The places worth trying are on top of, beside and in front of each piece. Each is its distance
// from the back and then from the left, so they sort into rows.
fn free_corners(packing: Packing) -> List<(Inches, Inches)> {
  claim if packing.pieces.is_empty() { result == [(0.0, 0.0)] }

  var corners: List<(Inches, Inches)> = [(0.0, 0.0)]
  for piece in packing.pieces {
    space = piece.space
    corners.push((space.back, space.left))
    corners.push((space.back, space.right))
    corners.push((space.front, space.left))
    corners.push((0.0, space.right))
    corners.push((space.front, 0.0))
  }

  corners.sort()
  corners.dedup()
  corners
}
