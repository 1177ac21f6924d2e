// The definitions and lemmas that only fitting.stet's proofs use.
part of fitting

spec fn Slot.is_for(self, shape: Shape) -> Bool {
  every pose in @poses {
    shape.turns.has(pose.turn) and pose.size == triple(pose.turn.apply(shape.size))
  }
}

// The search only ever takes poses and room away from a piece.
spec fn Slot.narrows(self, wider: Slot) -> Bool {
  @poses.size <= wider.poses.size
    and (every pose in @poses { wider.poses.has(pose) })
    and every axis in 0..3 {
      wider.from[axis] <= @from[axis] and @to[axis] <= wider.to[axis]
    }
}

spec fn Sketch.narrows(self, wider: Sketch) -> Bool {
  @slots.size == wider.slots.size and every at, slot in @slots { slot.narrows(wider.slots[at]) }
}

spec fn Slot.is_roomy(self) -> Bool {
  every pose in @poses {
    every axis in 0..3 { @from[axis] + pose.size[axis] <= @to[axis] }
  }
}

// The choice is one that hasn't been made yet.
spec fn Sketch.offers(self, choice: Choice) -> Bool {
  match choice {
    :pose(at, pose) =>
      0 <= at < @slots.size and @slots[at].poses.size > 1 and @slots[at].poses.has(pose)
    :part(parting) => parting.is_among(@slots.size) and not @partings.has(parting)
  }
}

spec fn Slot.is_clear_of(self, other: Slot) -> Bool {
  any axis in 0..3 {
    @from[axis] + @least[axis] <= other.from[axis]
      or other.from[axis] + other.least[axis] <= @from[axis]
  }
}

// The first `count` pieces have one pose each, and are clear of each other.
spec fn Sketch.is_settled(self, count: Int) -> Bool {
  require count <= @slots.size

  every at in 0..count {
    @slots[at].poses.size == 1 and every other in 0..at { @slots[at].is_clear_of(@slots[other]) }
  }
}

spec fn Layout.follows(self, choice: Choice) -> Bool {
  match choice {
    :pose(at, pose) => 0 <= at < @places.size and @places[at].size == pose.size
    :part(it) => 0 <= it.first < @places.size
      and 0 <= it.second < @places.size
      and @places[it.first].is_before(@places[it.second], it.axis)
  }
}

spec fn Slot.allows(self, place: Place) -> Bool {
  (any pose in @poses { pose.size == place.size }) and every axis in 0..3 {
    @least[axis] <= place.size[axis]
      and @from[axis] <= place.from[axis]
      and place.from[axis] + place.size[axis] <= @to[axis]
  }
}

spec fn Sketch.allows(self, layout: Layout) -> Bool {
  layout.places.size == @slots.size
    and layout.has_no_overlap()
    and (every at in 0..@slots.size { @slots[at].allows(layout.places[at]) })
    and every parting in @partings { layout.follows(:part(parting)) }
}

spec fn Sketch.is_possible(self) -> Bool {
  any layout: Layout { @allows(layout) }
}

spec fn Sketch.is_possible_with(self, choice: Choice) -> Bool {
  any layout: Layout { @allows(layout) and layout.follows(choice) }
}

// Trying just these choices can't lose the last fit.
spec fn Sketch.is_covered_by(self, choices: [Choice]) -> Bool {
  if @is_possible() {
    any choice in choices { @is_possible_with(choice) }
  }
}

spec fn Place.mirrored(self, axis: Axis, room: Triple) -> Place {
  var from = @from
  from[axis] = room[axis] - @from[axis] - @size[axis]
  Place { from, size: @size }
}

// Until some pair is parted along an axis, a fit's mirror image is a fit too.
proof fn either_way_round(sketch: Sketch, layout: Layout, axis: Axis, first: Int, second: Int) {
  require sketch.allows(layout), not sketch.partings.any(it => it.axis == axis)
  require 0 <= first < layout.places.size,
    0 <= second < layout.places.size,
    layout.parts(first, second, axis)
  claim sketch.is_possible_with(:part(Parting { axis, first, second }))

  mirror = Layout { places: layout.places.map(place => place.mirrored(axis, sketch.room)) }
  prove mirror.has_no_overlap()
}

// The rest is why the search ends. Each push uses up some slack, and each choice closes a question.
spec fn Sketch.slack(self) -> Int {
  claim result >= 0

  @slots.sum(slot => slot.slack(0) + slot.slack(1) + slot.slack(2))
}

spec fn Slot.slack(self, axis: Axis) -> Int { max(0, @to[axis] - @from[axis]) }

spec fn Sketch.pose_count(self) -> Int { @slots.sum(slot => slot.poses.size) }

spec fn Sketch.open_questions(self) -> Int {
  @pose_count() + 3 * @slots.size * @slots.size - @partings.size
}

spec fn Parting.is_among(self, count: Int) -> Bool { 0 <= @first < count and 0 <= @second < count }

spec fn Sketch.obeys(self, parting: Parting) -> Bool {
  Parting { axis, first, second } = parting
  parting.is_among(@slots.size)
    and @slots[first].from[axis] + @slots[first].least[axis] <= @slots[second].from[axis]
}

spec fn Parting.number(self, count: Int) -> Int { 3 * (@first * count + @second) + @axis }

proof fn partings_are_few(sketch: Sketch) {
  claim sketch.partings.size <= 3 * sketch.slots.size * sketch.slots.size

  count = sketch.slots.size

  pigeonhole_in_range(sketch.partings, it => it.number(count), 0, 3 * count * count)
}
