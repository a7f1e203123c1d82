import ./shapes { at }

// Returns bits, so that 0 and -0 differ.
fn rounded_bits(coordinate: F64, step: F64) -> u64 {
  var points = [at(coordinate, 0.0), at(0.0, coordinate)]
  round_to_step(edit points, step)
  expect points[0].x.bits() == points[1].y.bits()
  points[0].x.bits()
}

test "the nearest multiple is the one that whole numbers give" (number: i16, size: u8) {
  (coordinate, step) = (Int(number), Int(size) + 1)
  nearest = coordinate.sign() * ((2 * coordinate.abs() + step) / (2 * step)) * step
  expect rounded_bits(F64(coordinate) / 64.0, F64(step) / 64.0) == (F64(nearest) / 64.0).bits()
}

test "halves go away from zero, and what's just under a half doesn't" {
  (coordinate, nearest) = each((0.5, 1.0), (-0.5, -1.0), (2.5, 3.0), (0.49999999999999994, 0.0))
  expect rounded_bits(coordinate, 1.0) == nearest.bits()
}

test "zero is never negative" {
  expect rounded_bits(each(-0.0, -5e-324, -4e-101), each(1e-100, 0.1, 1e100)) == 0
}

test "a step that no float holds exactly is multiplied as it is" {
  expect rounded_bits(0.31, 0.1) == 0.30000000000000004.bits()
}

test "the largest coordinate can be rounded to the smallest step and the largest" {
  expect F64.from_bits(rounded_bits(1e100, each(1e-100, 1e100))).is_near(1e100, 1e85)
}

test "copies of a corner that would be rounded apart end at one place, and nothing else moves" {
  // The last point is a label on the second copy, and the one before it is too far to be a copy.
  points = [0.25, 0.25 - 9e-13, 0.25 - 2e-12, 0.25 - 9e-13].map(x => at(x, 1.0))
  rings = [Ring { first: 0, size: 3, region: 0 }]
  expect with_ties_settled(points, points, rings, 1e-12, 0.5)
    == [points[0], points[0], points[2], points[0]]
  expect with_ties_settled(points, points, rings, 1e-12, 0.2) == points
}
