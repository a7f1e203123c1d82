// Says where a point is, beside a straight edge or an outline of them.

import ./geometry { Bounds, Point, exact_turn }
import ./point_tree { PointTree }

// Returns true if a point is within a distance of an edge, and farther than that from its ends.
pub fn is_beside(point: Point, from: Point, to: Point, distance: F64) -> Bool {
  if point.distance(from) <= distance or point.distance(to) <= distance { return false }
  if Bounds.of(from).including(to).overlaps(Bounds.of(point)) and exact_turn(from, to, point) == 0 {
    return true
  }

  // Since it's not near an end, it can only be near the edge if it's between them.
  heading = direction(from, to)
  place = along_and_across(point, from, to)
  distance > 0.0
    and place.y.abs() <= distance * heading.x.hypot(heading.y)
    and place.x > 0.0
    and along_and_across(point, to, from).x > 0.0
}

// Takes some points and their tree, and returns those that are beside an edge, in order along it.
pub fn points_beside(
  from: Point,
  to: Point,
  distance: F64,
  points: [Point],
  tree: PointTree,
) -> List<Point> {
  proved require tree.size == points.size

  tree.within(Bounds.of(from).including(to).widened(distance))
    .map(i => points[i])
    .filter(point => is_beside(point, from, to, distance))
    .sorted_by(point => (along_and_across(point, from, to).x, point.x, point.y))
}

// Returns how far a point is along an edge, and how far to its side, times its direction's length.
pub fn along_and_across(point: Point, from: Point, to: Point) -> Point {
  (heading, offset) = (direction(from, to), point.minus(from))
  Point {
    x: heading.x * offset.x + heading.y * offset.y,
    y: heading.x * offset.y - heading.y * offset.x,
  }
}

// Its length is from a half to 1, so products neither overflow nor vanish. It's scaled by a power
// of two, so a point that's exactly at a given distance isn't rounded to beyond it.
fn direction(from: Point, to: Point) -> Point {
  (_, exponent) = from.distance(to).frexp()
  Point { x: (to.x - from.x).ldexp(-exponent), y: (to.y - from.y).ldexp(-exponent) }
}

// Where a point is, beside an outline or the ground that a region covers.
pub type Side = inside | outside | border

// Returns true if a ray that goes right from a point meets an edge. Counting those edges gives the
// point's side. `is_on_left` says whether the point is to the left of the edge, looking along it,
// which each caller works out as exactly as it needs to.
pub inline fn passes_right_of(from: Point, to: Point, point: Point, is_on_left: Bool) -> Bool {
  (from.y > point.y) != (to.y > point.y) and is_on_left == (to.y > from.y)
}
