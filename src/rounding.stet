// Rounds a resized map to the caller's step.

import ./corners { Corners, are_one_corner }
import ./geometry { Point, Ring, stay_joined }
import ./route { were_carried }

// Any coordinate divided by a step is finite. At 0, nothing is rounded.
pub fn is_valid_step(step: F64) -> Bool { step == 0.0 or 1e-100 <= step <= 1e100 }

// Two copies of a corner are only rounded as one if they end within this much of a step.
const tie_width = 1e-3

// Takes a map's points before resizing and where they ended, and returns them on the step.
pub fn rounded_map(
  before: [Point],
  ends: [Point],
  rings: [Ring],
  slack: F64,
  step: F64,
) -> List<Point> {
  proved require step != 0.0
  proved require stay_joined(before, ends) and every ring in rings { ring.is_within(before.size) }

  claim stay_joined(before, result)
  claim are_on_step(result, step)
  claim were_rounded(before, ends, result, slack, step)

  var points = with_ties_settled(before, ends, rings, slack, step)
  round_to_step(edit points, step)
  points
}

// Returns the places to round from. Two copies of a corner that end on either side of half a step
// would be rounded a whole step apart, so one takes the other's place.
fn with_ties_settled(
  before: [Point],
  after: [Point],
  rings: [Ring],
  slack: F64,
  step: F64,
) -> List<Point> {
  proved require stay_joined(before, after) and every ring in rings { ring.is_within(before.size) }

  claim stay_joined(before, result)
  claim are_settled(before, after, result, slack, step)

  var tied = List<Size>()
  for ring in rings {
    for i in ring.first..ring.first + ring.size {
      if is_near_tie(after[i].x, step) or is_near_tie(after[i].y, step) { tied.push(i) }
    }
  }

  corners = Corners.new(tied.map(i => before[i]), slack)
  List.filled_by(after.size, i => {
    first = tied[corners.first_copy(before[i]) else return after[i]]
    if round_as_one(before, after, i, first, slack, step) { after[first] } else { after[i] }
  })
}

fn is_near_tie(coordinate: F64, step: F64) -> Bool {
  count = coordinate / step
  (count - count.round()).abs() >= 0.5 - tie_width
}

fn round_as_one(before: [Point], after: [Point], i: Size, j: Size, slack: F64, step: F64) -> Bool {
  proved require after.size == before.size and i < before.size and j < before.size

  are_one_corner(before[i], before[j], slack)
    and are_one_corner(after[i], after[j], tie_width * step)
}

fn round_to_step(edit points: [Point], step: F64) {
  proved require step != 0.0

  claim are_nearest_multiples(old points, points, step)
  claim are_on_step(points, step)

  for edit point in points {
    point = Point { x: nearest_multiple(point.x, step), y: nearest_multiple(point.y, step) }
  }
}

// Adding 0 turns -0 into 0, and changes nothing else.
fn nearest_multiple(coordinate: F64, step: F64) -> F64 {
  claim is_multiple(result, step)

  count = (coordinate / step).round()
  prove count.is_nan() or count.floor() == count
  count * step + 0.0
}

// The rest of this file says, for claims, what rounding to a step other than 0 promises.

// Says that each coordinate is a whole number times the step, and isn't -0.
pub spec fn are_on_step(points: [Point], step: F64) -> Bool {
  every point in points { is_multiple(point.x, step) and is_multiple(point.y, step) }
}

// That the flow gives no NaN is only tested, so this has to allow one.
spec fn is_multiple(coordinate: F64, step: F64) -> Bool {
  not identical(coordinate, -0.0)
    and (coordinate.is_nan()
      or any count: F64 { count.floor() == count and coordinate == count * step })
}

// Says that one route took every point to where it ended, before it was rounded.
pub spec fn were_carried_and_rounded(
  before: [Point],
  after: [Point],
  slack: F64,
  step: F64,
) -> Bool {
  any ends: List<Point> {
    were_carried(before, ends) and were_rounded(before, ends, after, slack, step)
  }
}

// Says that each point was rounded from where it ended, or from where a copy of its corner did.
pub spec fn were_rounded(
  before: [Point],
  ends: [Point],
  after: [Point],
  slack: F64,
  step: F64,
) -> Bool {
  any settled: List<Point> {
    are_settled(before, ends, settled, slack, step) and are_nearest_multiples(settled, after, step)
  }
}

// Says that each point is where it ended, or where another copy of its corner did, right beside it.
spec fn are_settled(
  before: [Point],
  after: [Point],
  settled: [Point],
  slack: F64,
  step: F64,
) -> Bool {
  after.size == before.size and settled.size == before.size and every i in 0..before.size {
    identical(settled[i], after[i]) or any j in 0..before.size {
      identical(settled[i], after[j]) and round_as_one(before, after, i, j, slack, step)
    }
  }
}

// Says that each point has gone to the nearest multiple of the step, at its own index.
spec fn are_nearest_multiples(before: [Point], after: [Point], step: F64) -> Bool {
  after.size == before.size and every i in 0..before.size {
    identical(after[i].x, rounded(before[i].x, step))
      and identical(after[i].y, rounded(before[i].y, step))
  }
}

spec fn rounded(coordinate: F64, step: F64) -> F64 {
  multiple = (coordinate / step).round() * step
  if multiple == 0.0 { 0.0 } else { multiple }
}
