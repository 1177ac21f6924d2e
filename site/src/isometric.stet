// The geometry of a box that's seen from above its right front corner. The unit is a hundredth of
// an inch.
import ./measures { Inches }
import ./packing { Block, are_apart }
import ./steps { Step }

pub data Point { x: Int, y: Int }

pub fn project(along: Inches, across: Inches, up: Inches) -> Point {
  Point { x: (along - across).units * 7 / 8, y: (along + across).units / 2 - up.units }
}

// The corners of a polygon, as SVG takes them.
pub fn outline(corners: [(Inches, Inches, Inches)]) -> Text {
  points = corners.map(((along, across, up)) => project(along, across, up))
  points.map(point => "{point.x},{point.y}").join(" ")
}

pub fn top_face(block: Block) -> Text {
  Block { left, right, back, front, top, .. } = block
  outline([(left, back, top), (right, back, top), (right, front, top), (left, front, top)])
}

pub fn front_face(block: Block) -> Text {
  Block { left, right, front, bottom, top, .. } = block
  outline([(left, front, top), (right, front, top), (right, front, bottom), (left, front, bottom)])
}

pub fn right_face(block: Block) -> Text {
  Block { right, back, front, bottom, top, .. } = block
  outline([(right, back, top), (right, front, top), (right, front, bottom), (right, back, bottom)])
}

// Orders the steps so that each is painted after those that it hides. No plain sort does that.
pub fn back_to_front(steps: [Step]) -> List<Step> {
  claim is_permutation(result, steps)

  // Nothing is painted over what's nearer, and that stays so whichever pieces are left out.
  claim every later in 0..result.size {
    every earlier in 0..later {
      not is_seen_before(result[earlier].piece.space, result[later].piece.space)
    }
  }

  var waiting: List<Step> = steps, painted = List<Step>()
  while not waiting.is_empty() {
    invariant every step: Step {
      painted.count_of(step) + waiting.count_of(step) == steps.count_of(step)
    }

    // Three pieces can hide each other in a ring, and then one of them just has to go first.
    next = waiting.find_where(
      step => not waiting.any(other => hides(step.piece.space, other.piece.space))
    ) else 0
    painted.push(waiting.remove(next))
  }

  painted
}

// A move toward the eye is equally far to the right, to the front and up.
pub proof fn looks_along_the_diagonal(along: Inches, across: Inches, up: Inches, by: Inches) {
  require 0.0 <= along <= 240.0
    and 0.0 <= across <= 240.0
    and 0.0 <= up <= 240.0
    and 0.0 <= by <= 240.0
  claim project(along + by, across + by, up + by) == project(along, across, up)
}

// Whether they're apart, and some point inside `near` is between the eye and a point inside `far`.
spec fn is_seen_before(near: Block, far: Block) -> Bool {
  are_apart(near, far) and any x: Int, y: Int, z: Int, by: Int {
    by > 0 and is_within(far, x, y, z) and is_within(near, x + by, y + by, z + by)
  }
}

// The point is in quarters of a unit, which are fine enough to find any overlap.
spec fn is_within(block: Block, x: Int, y: Int, z: Int) -> Bool {
  4 * block.left.units < x < 4 * block.right.units
    and 4 * block.back.units < y < 4 * block.front.units
    and 4 * block.bottom.units < z < 4 * block.top.units
}

// Whether some line of sight passes through `near` and then through `far`.
fn hides(near: Block, far: Block) -> Bool {
  is_nearer = far.right <= near.left or far.front <= near.back or far.top <= near.bottom

  // If `far` slid toward the eye, it would meet `near` after one distance and leave it after
  // another.
  meets = max(near.left - far.right, max(near.back - far.front, near.bottom - far.top))
  leaves = min(near.right - far.left, min(near.front - far.back, near.top - far.bottom))
  is_nearer and meets < leaves
}
