// A search that finds a fit whenever there is one. Two pieces are clear of each other just when one
// ends before the other starts, along some axis. So it never tries positions. It only chooses how
// each piece is turned and how each pair is parted, and the positions follow.
import ./measures { Dimensions, Inches, Ounces }
import ./packing { Move, Turn }

// Along the box, across it, and up.
type Axis = Int where 0 <= it < 3

// Hundredths of an inch along each axis.
type Triple = [Int; 3]

fn triple(size: Dimensions) -> Triple { [size.length.units, size.width.units, size.height.units] }

// A piece to find room for: its padded size, and the turns that it may take, favorite first.
pub data Shape { size: Dimensions, turns: List<Turn>, weight: Ounces }

pub data Spot { move: Move, bottom: Inches }

data Pose { turn: Turn, size: Triple }

// What's known of a piece so far. It takes one of `poses`, and lies between `from` and `to`.
data Slot { weight: Ounces, poses: List<Pose>, least: Triple, from: Triple, to: Triple }

// Along this axis, the first piece ends before the second starts.
data Parting { axis: Axis, first: Int, second: Int }

data Sketch { slots: List<Slot>, partings: List<Parting> }

type Choice = pose(Int, Pose) | part(Parting)

// How long to go on before giving up.
pub type Patience = endless | steps(Int)

// Returns false if it has run out.
fn Patience.spend(edit self) -> Bool {
  :steps(left) = self else return true
  if left <= 0 { return false }
  self = :steps(left - 1)
  true
}

// A spot for each shape, in the same order.
pub fn fit(shapes: [Shape], room: Dimensions, patience: Patience) -> List<Spot>? {
  var left = patience
  slots = shapes.map(shape => slot_for(shape, triple(room)))
  done = try finish(Sketch { slots, partings: [] }, edit left)
  is_flipped = is_top_heavy(done.slots)
  done.slots.map(slot => slot.spot(room.height, is_flipped))
}

// Whether, of the pieces that lie one over another, the upper ones weigh more.
fn is_top_heavy(slots: [Slot]) -> Bool {
  var excess: Ounces = 0.0
  for lower in slots {
    for upper in slots {
      if lower.from[2] < upper.from[2]
          and lower.meets_along(0, upper)
          and lower.meets_along(1, upper) {
        excess += upper.weight - lower.weight
      }
    }
  }

  excess > 0.0
}

fn slot_for(shape: Shape, room: Triple) -> Slot {
  var poses = List<Pose>()
  for turn in shape.turns {
    size = triple(turn.apply(shape.size))
    if poses.all(pose => pose.size != size) { poses.push(Pose { turn, size }) }
  }

  Slot { weight: shape.weight, poses, least: least_of(poses), from: [0, 0, 0], to: room }
}

// The least that any of the poses takes along each axis.
fn least_of(poses: [Pose]) -> Triple {
  var least = poses[0].size
  for pose in poses {
    for axis in 0..3 { least[axis] = min(least[axis], pose.size[axis]) }
  }

  least
}

// Flipping moves a piece from the bottom of the box to the top. It doesn't turn the piece over.
fn Slot.spot(self, ceiling: Inches, is_flipped: Bool) -> Spot {
  move = Move { left: Inches.units(@from[0]), back: Inches.units(@from[1]), turn: @poses[0].turn }
  if is_flipped {
    return Spot { move, bottom: ceiling - Inches.units(@from[2] + @least[2]) }
  }

  Spot { move, bottom: Inches.units(@from[2]) }
}

fn finish(take sketch: Sketch, edit patience: Patience) -> Sketch? {
  if not patience.spend() or not sketch.tighten() { return none }
  choices = sketch.hardest_question() else return sketch
  for choice in choices {
    if finish(sketch.after(choice), edit patience) is some(done) { return done }
  }

  none
}

fn Sketch.after(self, choice: Choice) -> Sketch {
  var next = self
  match choice {
    :pose(at, pose) => next.slots[at] = Slot { ..@slots[at], poses: [pose], least: pose.size }
    :part(parting) => next.partings.push(parting)
  }

  next
}

// Works out all that follows from the choices so far. Returns false if a piece is left with no
// room.
fn Sketch.tighten(edit self) -> Bool {
  loop {
    for edit slot in @slots {
      if not slot.drop_cramped_poses() { return false }
    }

    var has_moved = false
    for parting in @partings {
      if push_apart(edit @slots, parting) { has_moved = true }
    }

    if not has_moved { return true }
  }
}

// Returns false if there's no room for any.
fn Slot.drop_cramped_poses(edit self) -> Bool {
  if @poses.all(pose => @has_room_for(pose.size)) { return true }
  roomy = @poses.filter(pose => @has_room_for(pose.size))
  if roomy.is_empty() { return false }
  @least = least_of(roomy)
  @poses = roomy
  true
}

fn Slot.has_room_for(self, size: Triple) -> Bool {
  for axis in 0..3 {
    if @from[axis] + size[axis] > @to[axis] { return false }
  }

  true
}

// Has each piece leave room for the other. Returns false if they already did.
fn push_apart(edit slots: [Slot], parting: Parting) -> Bool {
  Parting { axis, first, second } = parting
  from = slots[first].from[axis] + slots[first].least[axis]
  to = slots[second].to[axis] - slots[second].least[axis]
  if from <= slots[second].from[axis] and to >= slots[first].to[axis] { return false }
  slots[second].from[axis] = max(from, slots[second].from[axis])
  slots[first].to[axis] = min(to, slots[first].to[axis])
  true
}

// The choices for the piece or the pair that has the fewest, so that a dead end shows early. It's
// none once each piece has one pose, and can start at its `from` without meeting another.
fn Sketch.hardest_question(self) -> List<Choice>? {
  var fewest: List<Choice>? = none
  for at, slot in @slots {
    if slot.poses.size > 1 and is_fewer(slot.poses.size, fewest) {
      fewest = slot.poses.map(pose => Choice.pose(at, pose))
    }

    for other in 0..at {
      if not slot.meets(@slots[other]) { continue }
      ways = @ways_to_part(other, at)
      if is_fewer(ways.size, fewest) { fewest = ways }
    }
  }

  fewest
}

fn is_fewer(count: Int, choices: List<Choice>?) -> Bool {
  if choices is some(known) { count < known.size } else { true }
}

fn Slot.meets(self, other: Slot) -> Bool {
  @meets_along(0, other) and @meets_along(1, other) and @meets_along(2, other)
}

fn Slot.meets_along(self, axis: Axis, other: Slot) -> Bool {
  other.from[axis] < @from[axis] + @least[axis]
    and @from[axis] < other.from[axis] + other.least[axis]
}

// They go side by side if they can, or else with the heavier one underneath if they can.
fn Sketch.ways_to_part(self, a: Int, b: Int) -> List<Choice> {
  (heavy, light) = if @slots[a].weight >= @slots[b].weight { (a, b) } else { (b, a) }
  var ways = List<Choice>()
  for axis in 0..3 {
    forward = Parting { axis, first: heavy, second: light }
    if @has_room_for(forward) { ways.push(:part(forward)) }

    // Until some pair is parted along this axis, the other way round is only a mirror image.
    backward = Parting { axis, first: light, second: heavy }
    if @has_room_for(backward) and @partings.any(it => it.axis == axis) {
      ways.push(:part(backward))
    }
  }

  ways
}

fn Sketch.has_room_for(self, parting: Parting) -> Bool {
  first = @slots[parting.first]
  second = @slots[parting.second]
  axis = parting.axis
  first.from[axis] + first.least[axis] + second.least[axis] <= second.to[axis]
}
