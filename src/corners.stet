// A tool that computes a corner once for each region gets copies that differ by rounding. This says
// which vertices are meant as one corner.

import ./beside { points_beside }
import ./geometry { Bounds, Point, PointKey, Ring, is_collapsed }
import ./point_tree { PointTree }

// Returns a map's slack, which is how far apart the copies of a corner may be. That's a trillionth
// of the largest coordinate in any ring that isn't ignored. `Regions` keeps it for a caller's map.
pub fn slack_of(points: [Point], rings: [Ring]) -> F64 {
  proved require every ring in rings { ring.is_within(points.size) }

  var largest = 0.0
  for ring in rings {
    outline = ring.outline(points)
    if is_collapsed(outline) { continue }

    for point in outline { largest = max(largest, max(point.x.abs(), point.y.abs())) }
  }

  largest * 1e-12
}

pub fn are_one_corner(one: Point, other: Point, slack: F64) -> Bool {
  (one.x - other.x).abs() <= slack and (one.y - other.y).abs() <= slack
}

// The rings that can cross or be cut, and how deep a crossing may be without being a tangle.
pub data Cornered { rings: List<Ring>, slack: F64 }

// Leaves out each speck, which is a ring that's only a point or a line once the copies of a corner
// are taken as one. It takes the whole map's slack to say which those are. What's left is then
// judged as a map of its own, whose slack is smaller only if a speck had the largest coordinate.
pub fn Cornered.of(points: [Point], rings: [Ring]) -> Cornered {
  proved require every ring in rings { ring.is_within(points.size) }

  claim every ring in result.rings { rings.has(ring) }

  slack = slack_of(points, rings)
  kept = rings.filter(ring => has_three_corners(ring.outline(points), slack))
  Cornered { rings: kept, slack: slack_of(points, kept) }
}

fn has_three_corners(outline: [Point], slack: F64) -> Bool {
  first = outline.first() else return false
  second = outline.first_where(point => not are_one_corner(point, first, slack)) else return false
  outline.any(
    point => not (are_one_corner(point, first, slack) or are_one_corner(point, second, slack))
  )
}

// Has the first copy of each corner stand for the rest. Each is within the slack of the one that
// stands for it, so a row of close vertices doesn't all become one corner.
pub type Corners {
  pub readonly points: List<Point>,
  pub readonly slack: F64,
  tree: PointTree,
  firsts: Map<PointKey, Size>,
}
  claim @tree.size == @points.size
  claim every _, first in @firsts { first < @points.size }

pub fn Corners.new(take points: List<Point>, slack: F64) -> Corners {
  claim result.points.size == points.size

  tree = PointTree.new(points)
  var firsts = Map<PointKey, Size>()
  for first, point in points {
    if firsts.has(point.key()) { continue }

    for i in tree.within(Bounds.of(point).widened(slack)) {
      _ = firsts.get_or_insert(points[i].key(), first)
    }
  }

  Corners { points, slack, tree, firsts }
}

// Returns the index of the copy that stands for a point, or none if it isn't one of those given.
pub fn Corners.first_copy(self, point: Point) -> Size? {
  claim if result is some(first) { first < @points.size }

  try @firsts.get(point.key())
}

// Returns that copy itself. Any other point stands for itself.
pub fn Corners.stand_in(self, point: Point) -> Point {
  @points[@first_copy(point) else return point]
}

// Returns, in order, the corners that are within a distance of an edge, and farther from its ends.
pub fn Corners.beside(self, from: Point, to: Point, distance: F64) -> List<Point> {
  near = points_beside(from, to, distance, @points, @tree).map(point => @stand_in(point))
  Map.of(near, point => (point.key(), point)).values()
}
