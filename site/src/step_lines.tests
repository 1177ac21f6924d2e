import random
import ./heap_helpers { as_it_is, lowered, random_heap, random_kinds }
import ./helpers { carton, inches, item, prop_it_up }
import ./measures { Inches }
import ./packing { Face, Packing, Turn }
import ./steps { steps_of }

fn packed(row: [(Item, Turn, Inches)]) -> List<Step> { steps_of(lowered(row)) }

fn numbers_in(steps: [Step], layer: Int) -> List<List<Int>> {
  lines_of(steps, layer).map(line => line.numbers())
}

const book = Item { ..item(1, 8.0, 5.0, 1.0), name: "Book" }
const block = Item { ..item(2, 4.0, 4.0, 4.0), name: "Block" }

test "pieces share a line though they're apart or spun round, but not across layers" {
  spun = Turn { face: :base, is_crosswise: true }
  steps = packed([
    (book, as_it_is, 0.0),
    (block, as_it_is, 10.0),
    (book, spun, 20.0),
    (book, as_it_is, 0.0),
  ])
  expect numbers_in(steps, 1) == [[1, 3], [2]] and numbers_in(steps, 2) == [[4]]
  expect lines_of(steps, 1).map(line => line.title()) == ["2 × Book", "Block"]
}

test "pieces in different poses have their own lines, even at the same height" {
  tipped = Turn { face: :side, is_crosswise: false }
  expect numbers_in(packed([(block, as_it_is, 0.0), (block, tipped, 10.0)]), 1) == [[1], [2]]
}

test "pieces that are tipped onto different faces share a line if they look the same" {
  candle = item(3, 3.0, 3.0, 9.0)
  (side, end) = (Turn { ..as_it_is, face: :side }, Turn { ..as_it_is, face: :end })
  expect numbers_in(packed([(candle, side, 0.0), (candle, end, 10.0)]), 1) == [[1, 2]]
}

test "two items that differ only in their ids don't share a line" {
  twin = Item { ..book, id: 9 }
  expect numbers_in(packed([(book, as_it_is, 0.0), (twin, as_it_is, 10.0)]), 1) == [[1], [2]]
}

// Padded, each of these is a 4 inch cube.
const glass = Item { ..item(4, 2.0, 2.0, 2.0), name: "Glass", fragility: :fragile, weight: 1.0 }
const bulb = Item { ..glass, id: 5, name: "Bulb" }
const jar = Item { ..block, id: 6, is_upright: true }

// Puts a jar on each item, so far to its right, and gives the cautions on the jars' line.
fn cautions_of_jars(stands: [(Item, Int)]) -> List<Text> {
  var row = List<(Item, Turn, Inches)>()
  for at, (stand, overhang) in stands {
    row.extend([(stand, as_it_is, inches(8 * at)), (jar, as_it_is, inches(8 * at + overhang))])
  }

  [line] = lines_of(packed(row), 2) else panic("the jars don't share a line")
  line.cautions()
}

fn pad(name: Str) -> Text {
  "It rests on something lighter and fragile: {name}. Add padding between them."
}

test "a shared line gives each caution once, for just the steps that need it" {
  expect cautions_of_jars([(block, 0), (glass, 0), (glass, 3), (glass, 0), (bulb, 0), (block, 3)])
    == ["Steps 8–10: {pad("Glass")}", "Steps 9, 12: {prop_it_up}", "Step 11: {pad("Bulb")}"]
  expect cautions_of_jars([(block, 3), (block, 3)]) == ["Steps 3, 4: {prop_it_up}"]
  expect cautions_of_jars([(block, 0), (block, 0)]).is_empty()
}

test "a piece on its own line has its cautions without a number" {
  expect cautions_of_jars([(glass, 3)]) == [pad("Glass"), prop_it_up]
}

fn any_turn(kind: Item, edit rng: random.Rng) -> Turn {
  face = if kind.is_upright { Face.base } else { Face.all[rng.below(3)] }
  Turn { face, is_crosswise: rng.chance(0.5) }
}

// Forty pieces of just three items in a wide box, so that many in a layer are alike.
fn three_kinds(seed: u32) -> Packing {
  var rng = random.new(seed)
  kinds = random_kinds(3, edit rng)
  random_heap(carton(1, 30.0, 30.0, 120.0), edit rng, it => {
    kind = kinds[it.below(3)]
    (kind, any_turn(kind, edit it))
  })
}

test "a random heap's lines are its steps, filed by item and by the words for them" (seed: u32) {
  packing = three_kinds(seed)
  steps = steps_of(packing)
  for layer in 1..=packing.layer_count() {
    var filed = Map<(Int, Text), List<Int>>()
    for step in steps {
      if step.piece.layer != layer { continue }
      filed.get_or_insert((step.piece.item.id, step.instruction()), []).push(step.number)
    }

    lines = lines_of(steps, layer)
    expect lines.map(line => (line.item.id, line.instruction)) == filed.keys()
    expect lines.map(line => line.numbers()) == filed.values()
  }
}
