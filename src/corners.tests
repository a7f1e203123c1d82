import random
import ./shapes { at }

test "each point is within the slack of its stand-in, even in a row of close points" (seed: Int) {
  var rng = random.new(seed)
  points = List.filled_by(100, _ => at(F64(rng.below(40)), F64(rng.below(3))))
  corners = Corners.new(points, 2.0)
  for point in points {
    first = corners.stand_in(point)
    expect points.has(first) and corners.stand_in(first) == first
    expect (first.x - point.x).abs() <= 2.0 and (first.y - point.y).abs() <= 2.0
  }
}

test "the corners beside an edge are in order, with one copy of each, and not its ends" {
  points = [at(7.0, 0.1), at(0.0, 0.0), at(3.0, 0.0), at(7.1, 0.0), at(5.0, 0.3), at(0.1, 0.0)]
  expect Corners.new(points, 0.125).beside(at(0.0, 0.0), at(9.0, 0.0), 0.25)
    == [at(3.0, 0.0), at(7.0, 0.1)]
}
