// Rounds a resized map to the caller's step. That has nothing to do with the steps of the flow.

import ./geometry { Point }

// Any coordinate divided by a step is finite. At 0, nothing is rounded.
pub fn is_valid_step(step: F64) -> Bool { step == 0.0 or 1e-100 <= step <= 1e100 }

pub fn round_to_step(edit points: [Point], step: F64) {
  proved require step != 0.0

  claim are_rounded(old points, points, step)

  for edit point in points {
    point = Point { x: nearest_multiple(point.x, step), y: nearest_multiple(point.y, step) }
  }
}

// Adding 0 turns -0 into 0, and changes nothing else.
fn nearest_multiple(coordinate: F64, step: F64) -> F64 { (coordinate / step).round() * step + 0.0 }

// Says that each point has been rounded, at its own index. With a step of 0, none has changed.
pub spec fn are_rounded(before: [Point], after: [Point], step: F64) -> Bool {
  after.size == before.size and every i in 0..before.size {
    identical(after[i].x, rounded(before[i].x, step))
      and identical(after[i].y, rounded(before[i].y, step))
  }
}

spec fn rounded(coordinate: F64, step: F64) -> F64 {
  if step == 0.0 { return coordinate }

  multiple = (coordinate / step).round() * step
  if multiple == 0.0 { 0.0 } else { multiple }
}
