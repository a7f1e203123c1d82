// Rounds a resized map to the caller's step. That has nothing to do with the steps of the flow.

import ./geometry { Point }

// Any coordinate divided by a step is finite. At 0, nothing is rounded.
pub fn is_valid_step(step: F64) -> Bool { step == 0.0 or 1e-100 <= step <= 1e100 }

pub fn round_to_step(edit points: [Point], step: F64) {
  proved require step != 0.0

  claim are_rounded(old points, points, step)
  claim are_on_step(points, step)

  for edit point in points {
    point = Point { x: nearest_multiple(point.x, step), y: nearest_multiple(point.y, step) }
  }
}

// Adding 0 turns -0 into 0, and changes nothing else.
fn nearest_multiple(coordinate: F64, step: F64) -> F64 {
  claim is_multiple(result, step)

  count = (coordinate / step).round()
  prove count.is_nan() or count.floor() == count
  count * step + 0.0
}

// Says that each point has been rounded, at its own index. With a step of 0, none has changed.
pub spec fn are_rounded(before: [Point], after: [Point], step: F64) -> Bool {
  after.size == before.size and every i in 0..before.size {
    identical(after[i].x, rounded(before[i].x, step))
      and identical(after[i].y, rounded(before[i].y, step))
  }
}

spec fn rounded(coordinate: F64, step: F64) -> F64 {
  if step == 0.0 { return coordinate }

  multiple = (coordinate / step).round() * step
  if multiple == 0.0 { 0.0 } else { multiple }
}

// Says that each coordinate is a whole number times the step, and isn't -0.
pub spec fn are_on_step(points: [Point], step: F64) -> Bool {
  every point in points { is_multiple(point.x, step) and is_multiple(point.y, step) }
}

// That the flow gives no NaN is only tested, so this has to allow one.
spec fn is_multiple(coordinate: F64, step: F64) -> Bool {
  not identical(coordinate, -0.0)
    and (coordinate.is_nan()
      or any count: F64 { count.floor() == count and coordinate == count * step })
}
