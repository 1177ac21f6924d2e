// The geometry of a box that's seen from above its right front corner. The unit is a hundredth of
// an inch.
import ./measures { Inches }
import ./packing { Block, are_apart }
import ./steps { Step }

pub data Point { x: Int, y: Int }

pub fn project(along: Inches, across: Inches, up: Inches) -> Point {
  Point { x: (along - across).units * 7 / 8, y: (along + across).units / 2 - up.units }
}

// The corners of a polygon, as SVG takes them.
pub fn outline(corners: [(Inches, Inches, Inches)]) -> Text {
  points = corners.map(((along, across, up)) => project(along, across, up))
  points.map(point => "{point.x},{point.y}").join(" ")
}

pub fn top_face(block: Block) -> Text {
  Block { left, right, back, front, top, .. } = block
  outline([(left, back, top), (right, back, top), (right, front, top), (left, front, top)])
}

pub fn front_face(block: Block) -> Text {
  Block { left, right, front, bottom, top, .. } = block
  outline([(left, front, top), (right, front, top), (right, front, bottom), (left, front, bottom)])
}

pub fn right_face(block: Block) -> Text {
  Block { right, back, front, bottom, top, .. } = block
  outline([(right, back, top), (right, front, top), (right, front, bottom), (right, back, bottom)])
}

// The edges that face the eye, as an SVG path, for the part of a block between two heights.
pub fn edges(block: Block, bottom: Inches, top: Inches) -> Text {
  Block { left, right, back, front, .. } = block
  near_corners = [(left, front), (right, front), (right, back)]
  var lines =
    near_corners.map(((along, across)) => outline([(along, across, bottom), (along, across, top)]))
  if bottom == block.bottom {
    lines.push(outline(near_corners.map(((along, across)) => (along, across, bottom))))
  }

  if top == block.top { lines.push("{top_face(block)}Z") }
  lines.map(line => "M{line}").join(" ")
}

// The part of a step's piece that's between two heights, which is usually all of it.
pub data Slice { step: Step, bottom: Inches, top: Inches }

pub fn Slice.space(self) -> Block { Block { ..@step.piece.space, bottom: @bottom, top: @top } }

// Orders the pieces so that each is painted after those that it hides. No plain sort does that.
// Pieces can even hide each other in a ring, and then one is painted in slices.
pub fn back_to_front(steps: [Step]) -> List<Slice> {
  // At each of its heights a piece is painted once, and nothing else is painted.
  claim every step: Step, height: Inches {
    times_covered(result, step, height)
      == if reaches(step, height) { steps.count_of(step) } else { 0 }
  }

  // Nothing is painted over what's nearer, and that stays so whichever pieces are left out.
  claim every later in 0..result.size {
    every earlier in 0..later {
      not is_seen_before(result[earlier].space(), result[later].space())
    }
  }

  var waiting =
    steps.map(step => Slice { step, bottom: step.piece.space.bottom, top: step.piece.space.top })
  var painted = List<Slice>()
  while not waiting.is_empty() {
    invariant every step: Step, height: Inches {
      times_covered(painted, step, height) + times_covered(waiting, step, height)
        == if reaches(step, height) { steps.count_of(step) } else { 0 }
    }

    invariant every done in painted {
      every slice in waiting { not hides(done.space(), slice.space()) }
    }

    invariant every later in 0..painted.size {
      every earlier in 0..later { not hides(painted[earlier].space(), painted[later].space()) }
    }

    if hindmost(waiting, below: none) is some(at) {
      painted.push(waiting.remove(at))
      continue
    }

    // Up to the lowest top, they're all side by side, and so can't form a ring.
    level = waiting.map(slice => slice.top).min() else panic("some are waiting")
    at = hindmost(waiting, below: level) else panic("pieces in a box don't overlap")
    painted.push(Slice { ..waiting[at], top: level })
    waiting[at].bottom = level
  }

  painted
}

// The first slice that hides no other, counting only its part below a height if one is given.
fn hindmost(slices: [Slice], below: Inches?) -> Size? {
  for at, slice in slices {
    part = Block { ..slice.space(), top: below else slice.top }
    if part.bottom >= part.top { continue }
    if not hides_any(part, slices[..at]) and not hides_any(part, slices[at + 1..]) { return at }
  }

  none
}

fn hides_any(part: Block, slices: [Slice]) -> Bool { slices.any(it => hides(part, it.space())) }

spec fn times_covered(slices: [Slice], step: Step, height: Inches) -> Int {
  slices.count(slice => slice.step == step and slice.bottom <= height < slice.top)
}

spec fn reaches(step: Step, height: Inches) -> Bool {
  step.piece.space.bottom <= height < step.piece.space.top
}

// A move toward the eye is equally far to the right, to the front and up.
pub proof fn looks_along_the_diagonal(along: Inches, across: Inches, up: Inches, by: Inches) {
  require 0.0 <= along <= 240.0
    and 0.0 <= across <= 240.0
    and 0.0 <= up <= 240.0
    and 0.0 <= by <= 240.0
  claim project(along + by, across + by, up + by) == project(along, across, up)
}

// Whether they're apart, and some point inside `near` is between the eye and a point inside `far`.
spec fn is_seen_before(near: Block, far: Block) -> Bool {
  are_apart(near, far) and any x: Int, y: Int, z: Int, by: Int {
    by > 0 and is_within(far, x, y, z) and is_within(near, x + by, y + by, z + by)
  }
}

// The point is in quarters of a unit, which are fine enough to find any overlap.
spec fn is_within(block: Block, x: Int, y: Int, z: Int) -> Bool {
  4 * block.left.units < x < 4 * block.right.units
    and 4 * block.back.units < y < 4 * block.front.units
    and 4 * block.bottom.units < z < 4 * block.top.units
}

// Whether some line of sight passes through `near` and then through `far`.
fn hides(near: Block, far: Block) -> Bool {
  // If `far` slid toward the eye, it would meet `near` after one distance and leave it after
  // another.
  meets = max(near.left - far.right, max(near.back - far.front, near.bottom - far.top))
  leaves = min(near.right - far.left, min(near.front - far.back, near.top - far.bottom))
  meets < leaves and leaves > 0.0
}
