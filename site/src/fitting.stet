// A search that finds a fit whenever there is one. Two pieces are clear of each other just when one
// ends before the other starts, along some axis. So it never tries positions. It only chooses how
// each piece is turned and how each pair is parted, and the positions follow.
import ./measures { Dimensions, Inches, Ounces }
import ./packing { Move, Turn }

part proofs/fitting

// Along the box, across it, and up.
type Axis = Int where 0 <= it < 3

// Hundredths of an inch along each axis.
type Triple = [Int; 3]

fn triple(size: Dimensions) -> Triple { [size.length.units, size.width.units, size.height.units] }

// A piece to find room for: its padded size, and the turns that it may take, favorite first.
pub data Shape { size: Dimensions, turns: List<Turn>, weight: Ounces }

pub spec fn Shape.is_solid(self) -> Bool {
  @size.length > 0.0 and @size.width > 0.0 and @size.height > 0.0
}

pub data Spot { move: Move, bottom: Inches }

data Pose { turn: Turn, size: Triple }

// What's known of a piece so far. It takes one of `poses`, and lies between `from` and `to`.
// Whichever pose that is, it needs at least `least` along each axis.
type Slot { weight: Ounces, poses: List<Pose>, least: Triple, from: Triple, to: Triple }
  claim @poses.size > 1 or (@poses.size == 1 and @least == @poses[0].size)
  claim every pose in @poses {
    every axis in 0..3 { pose.size[axis] > 0 }
  }

// Along this axis, the first piece ends before the second starts.
data Parting { axis: Axis, first: Int, second: Int }

// An arrangement that's partly decided.
type Sketch { room: Triple, slots: List<Slot>, partings: List<Parting> }
  // Only a parting takes any of the room from a piece.
  claim every axis in 0..3 {
    @partings.any(it => it.axis == axis)
      or every slot in @slots { slot.from[axis] == 0 and slot.to[axis] == @room[axis] }
  }
  claim @partings.all_distinct(it => it) and every it in @partings { it.is_among(@slots.size) }

type Choice = pose(Int, Pose) | part(Parting)

// How long to go on before giving up.
pub type Patience = endless | steps(Int)

// Returns false if it has run out.
fn Patience.spend(edit self) -> Bool {
  :steps(left) = self else return true
  if left <= 0 { return false }
  self = :steps(left - 1)
  true
}

// A spot for each shape, in the same order.
pub fn fit(shapes: [Shape], room: Dimensions, patience: Patience) -> List<Spot>? {
  proved require every shape in shapes { shape.is_solid() }
  claim terminates
  claim if result is some(spots) { are_sound(spots, shapes, room) }
  claim every layout: Layout {
    if patience is :endless and layout.fits(shapes, room) { result is not none }
  }

  var remaining = patience
  slots = shapes.map(shape => slot_for(shape, triple(room)))
  done = try finish(Sketch { room: triple(room), slots, partings: [] }, edit remaining)
  is_flipped = is_top_heavy(done.slots)
  done.slots.map(slot => slot.spot(room.height, is_flipped))
}

// Whether, of the pieces that lie one over another, the upper ones weigh more.
fn is_top_heavy(slots: [Slot]) -> Bool {
  var excess: Ounces = 0.0
  for lower in slots {
    for upper in slots {
      if lower.from[2] < upper.from[2]
          and lower.meets_along(0, upper)
          and lower.meets_along(1, upper) {
        excess += upper.weight - lower.weight
      }
    }
  }

  excess > 0.0
}

fn slot_for(shape: Shape, room: Triple) -> Slot {
  proved require shape.is_solid()
  claim result.is_for(shape) and result.from == [0, 0, 0] and result.to == room
  claim every place: Place {
    if place.suits(shape, room) { result.allows(place) }
  }

  var poses = List<Pose>()
  for turn in shape.turns {
    size = triple(turn.apply(shape.size))
    if poses.all(pose => pose.size != size) { poses.push(Pose { turn, size }) }
  }

  Slot { weight: shape.weight, poses, least: least_of(poses), from: [0, 0, 0], to: room }
}

fn least_of(poses: [Pose]) -> Triple {
  claim poses.size > 1 or (poses.size == 1 and result == poses[0].size)
  claim every pose in poses {
    every axis in 0..3 { result[axis] <= pose.size[axis] }
  }

  var least = poses[0].size
  for pose in poses {
    for axis in 0..3 { least[axis] = min(least[axis], pose.size[axis]) }
  }

  least
}

// Flipping moves a piece from the bottom of the box to the top. It doesn't turn the piece over.
fn Slot.spot(self, ceiling: Inches, is_flipped: Bool) -> Spot {
  move = Move { left: Inches.units(@from[0]), back: Inches.units(@from[1]), turn: @poses[0].turn }
  if is_flipped {
    return Spot { move, bottom: ceiling - Inches.units(@from[2] + @least[2]) }
  }

  Spot { move, bottom: Inches.units(@from[2]) }
}

// Tries each answer to one question, and so on until there are none left to ask.
fn finish(take sketch: Sketch, edit patience: Patience) -> Sketch? {
  decreases sketch.open_questions()
  claim if result is some(done) {
    done.narrows(old sketch) and done.is_settled(done.slots.size)
  }

  claim if result is some(done) {
    every slot in done.slots { slot.is_roomy() }
  }

  claim if old patience is :endless { patience is :endless }
  claim if old patience is :endless and (old sketch).is_possible() { result is not none }

  if not patience.spend() or not sketch.tighten() { return none }
  prove sketch.pose_count() <= (old sketch).pose_count()
  choices = sketch.hardest_question() else return sketch
  for at, choice in choices {
    invariant if old patience is :endless {
      patience is :endless and every tried in choices[..at] { not sketch.is_possible_with(tried) }
    }

    if finish(sketch.after(choice), edit patience) is some(done) { return done }
  }

  none
}

fn Sketch.after(self, choice: Choice) -> Sketch {
  proved require @offers(choice)
  claim result.narrows(self) and 0 <= result.open_questions() < @open_questions()
  claim if @is_possible_with(choice) { result.is_possible() }

  var next = self
  match choice {
    :pose(at, pose) => next.slots[at] = Slot { ..@slots[at], poses: [pose], least: pose.size }
    :part(parting) => next.partings.push(parting)
  }

  proof partings_are_few(next)
  next
}

// Works out all that follows from the choices so far. Returns false if a piece is left with no
// room.
fn Sketch.tighten(edit self) -> Bool {
  claim @partings == old @partings
  claim if result {
    every parting in @partings { @obeys(parting) }
  }

  claim @narrows(old self)
  claim if result {
    every slot in @slots { slot.is_roomy() }
  }

  claim every layout: Layout {
    if (old self).allows(layout) { result and @allows(layout) }
  }

  loop {
    invariant @narrows(old self) and @partings == old @partings
    decreases @slack()

    for edit slot in @slots {
      if not slot.drop_cramped_poses() { return false }
    }

    spec roomy = self
    var has_moved = false
    for at, parting in copy @partings {
      invariant @narrows(roomy) and @partings == roomy.partings
      invariant if has_moved {
        @slack() < roomy.slack()
      } else {
        identical(self, roomy) and every done in roomy.partings[..at] { @obeys(done) }
      }

      if @push_apart(parting) { has_moved = true }
    }

    if not has_moved { return true }
  }
}

// Returns false if there's no room for any.
fn Slot.drop_cramped_poses(edit self) -> Bool {
  claim @narrows(old self)
  claim if result { @is_roomy() }
  claim every place: Place {
    if (old self).allows(place) { result and @allows(place) }
  }

  claim @from == old @from and @to == old @to

  if @poses.all(pose => @has_room_for(pose.size)) { return true }
  roomy = @poses.filter(pose => @has_room_for(pose.size))
  if roomy.is_empty() { return false }
  @least = least_of(roomy)
  @poses = roomy
  true
}

fn Slot.has_room_for(self, size: Triple) -> Bool {
  claim result == every axis in 0..3 { @from[axis] + size[axis] <= @to[axis] }

  for axis in 0..3 {
    if @from[axis] + size[axis] > @to[axis] { return false }
  }

  true
}

// Has each piece leave room for the other. Returns false if they already did.
fn Sketch.push_apart(edit self, parting: Parting) -> Bool {
  proved require @partings.has(parting)
  claim every layout: Layout {
    if (old self).allows(layout) { @allows(layout) }
  }

  claim @partings == old @partings
  claim @narrows(old self)
  claim result or identical(self, old self)
  claim result or @obeys(parting)
  claim @slack() <= (old self).slack()
  claim if result and every slot in old @slots { slot.is_roomy() } { @slack() < (old self).slack() }

  Parting { axis, first, second } = parting
  from = @slots[first].from[axis] + @slots[first].least[axis]
  to = @slots[second].to[axis] - @slots[second].least[axis]
  if from <= @slots[second].from[axis] and to >= @slots[first].to[axis] { return false }
  @slots[second].from[axis] = max(from, @slots[second].from[axis])
  @slots[first].to[axis] = min(to, @slots[first].to[axis])
  true
}

// The choices for the piece or the pair that has the fewest, so that a dead end shows early. It's
// none once each piece has one pose, and can start at its `from` without meeting another.
fn Sketch.hardest_question(self) -> List<Choice>? {
  proved require every parting in @partings { @obeys(parting) }
  claim if result is none { @is_settled(@slots.size) }
  claim if result is some(choices) {
    every choice in choices { @offers(choice) }
  }

  claim if result is some(choices) { @is_covered_by(choices) }

  var fewest: List<Choice>? = none
  for at, slot in @slots {
    invariant if fewest is none { @is_settled(at) }

    if slot.poses.size > 1 and is_fewer(slot.poses.size, fewest) {
      fewest = slot.poses.map(pose => Choice.pose(at, pose))
    }

    for other in 0..at {
      invariant if fewest is none {
        @is_settled(at)
          and slot.poses.size == 1
          and every done in 0..other { slot.is_clear_of(@slots[done]) }
      }

      if not slot.meets(@slots[other]) { continue }
      ways = @ways_to_part(other, at)
      if is_fewer(ways.size, fewest) { fewest = ways }
    }
  }

  fewest
}

fn is_fewer(count: Int, choices: List<Choice>?) -> Bool {
  if choices is some(known) { count < known.size } else { true }
}

fn Slot.meets(self, other: Slot) -> Bool {
  @meets_along(0, other) and @meets_along(1, other) and @meets_along(2, other)
}

fn Slot.meets_along(self, axis: Axis, other: Slot) -> Bool {
  other.from[axis] < @from[axis] + @least[axis]
    and @from[axis] < other.from[axis] + other.least[axis]
}

// They go side by side if they can, or else with the heavier one underneath if they can.
fn Sketch.ways_to_part(self, a: Int, b: Int) -> List<Choice> {
  proved require 0 <= a < b < @slots.size and not @slots[a].is_clear_of(@slots[b])
  proved require every parting in @partings { @obeys(parting) }
  claim @is_covered_by(result)
  claim every choice in result { @offers(choice) }

  (heavy, light) = if @slots[a].weight >= @slots[b].weight { (a, b) } else { (b, a) }
  var ways = List<Choice>()
  for axis in 0..3 {
    invariant (any way in ways { @is_possible_with(way) }) or every layout: Layout {
      every done in 0..axis {
        if @allows(layout) { not layout.parts(a, b, done) }
      }
    }

    prove every layout: Layout {
      if @allows(layout) and layout.parts(a, b, axis) and not @partings.any(it => it.axis == axis) {
        @is_possible_with(:part(Parting { axis, first: heavy, second: light }))
      }
    } by {
      either_way_round(self, layout, axis, heavy, light)
    }

    forward = Parting { axis, first: heavy, second: light }
    if @has_room_for(forward) { ways.push(:part(forward)) }

    // Until some pair is parted along this axis, the other way round is only a mirror image.
    backward = Parting { axis, first: light, second: heavy }
    if @has_room_for(backward) and @partings.any(it => it.axis == axis) {
      ways.push(:part(backward))
    }
  }

  ways
}

fn Sketch.has_room_for(self, parting: Parting) -> Bool {
  first = @slots[parting.first]
  second = @slots[parting.second]
  axis = parting.axis
  first.from[axis] + first.least[axis] + second.least[axis] <= second.to[axis]
}

// What the claims mean by a fit. A place is any space that's square to the box, even in midair.
pub spec data Place { from: List<Int>, size: Triple } where from.size == 3
pub spec data Layout { places: List<Place> }

spec fn Place.is_before(self, other: Place, axis: Axis) -> Bool {
  @from[axis] + @size[axis] <= other.from[axis]
}

pub spec fn Place.suits(self, shape: Shape, room: Triple) -> Bool {
  (any turn in shape.turns { @size == triple(turn.apply(shape.size)) })
    and every axis in 0..3 { 0 <= @from[axis] and @from[axis] + @size[axis] <= room[axis] }
}

spec fn Layout.parts(self, a: Int, b: Int, axis: Axis) -> Bool {
  require 0 <= a < @places.size, 0 <= b < @places.size

  @places[a].is_before(@places[b], axis) or @places[b].is_before(@places[a], axis)
}

spec fn Layout.has_no_overlap(self) -> Bool {
  every b in 0..@places.size {
    every a in 0..b {
      any axis in 0..3 { @parts(a, b, axis) }
    }
  }
}

pub spec fn Layout.fits(self, shapes: [Shape], room: Dimensions) -> Bool {
  @places.size == shapes.size
    and @has_no_overlap()
    and every at in 0..shapes.size { @places[at].suits(shapes[at], triple(room)) }
}

pub spec fn Spot.place(self, shape: Shape) -> Place {
  from = [@move.left.units, @move.back.units, @bottom.units]
  Place { from, size: triple(@move.turn.apply(shape.size)) }
}

pub spec fn Place.is_clear_of(self, other: Place) -> Bool {
  any axis in 0..3 { @is_before(other, axis) or other.is_before(self, axis) }
}

// Each shape takes one of its own turns, is inside the room, and is clear of the others.
pub spec fn are_sound(spots: [Spot], shapes: [Shape], room: Dimensions) -> Bool {
  spots.size == shapes.size and every at, spot in spots {
    shapes[at].turns.has(spot.move.turn)
      and spot.place(shapes[at]).suits(shapes[at], triple(room))
      and every other in 0..at {
        spot.place(shapes[at]).is_clear_of(spots[other].place(shapes[other]))
      }
  }
}
