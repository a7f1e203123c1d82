// Joins a border that has a vertex on one side only, by putting that vertex into the other side.

import ./borders { Borders, Edge }
import ./corners { are_one_corner, slack_of }
import ./geometry { Bounds, Point, Ring, exact_turn }
import ./point_tree { PointTree }

// Returns the rings' edges, each with the rings' vertices that are within `distance` of it, and
// farther than that from its ends, but not copies of them. Returns none as soon as those alone are
// over the limit.
pub fn joined_borders(
  points: [Point],
  rings: [Ring],
  distance: F64,
  max_vertices: Int,
) -> Borders? {
  proved require every ring in rings { ring.is_within(points.size) }

  var places = rings.flat_map(ring => ring.outline(points).list())
  places.sort_by(point => (point.x + 0.0, point.y + 0.0))
  places.dedup()
  (tree, slack) = (PointTree.new(places), slack_of(points, rings))

  var borders = Borders.of(points, rings), room = max(max_vertices, 0)
  for edge, edit added in borders.added {
    (from, to) = (edge.from(), edge.to())
    added = points_joining(from, to, distance, places, tree)
    added.retain(
      point => not (are_one_corner(point, from, slack) or are_one_corner(point, to, slack))
    )
    if added.size > room { return none }

    room -= added.size
  }

  borders
}

// Takes some points and their tree, and returns those that join an edge, in order along it.
pub fn points_joining(
  from: Point,
  to: Point,
  distance: F64,
  points: [Point],
  tree: PointTree,
) -> List<Point> {
  proved require tree.size == points.size

  tree.within(Bounds.of(from).including(to).widened(distance))
    .map(i => points[i])
    .filter(point => joins(point, from, to, distance))
    .sorted_by(point => (along_and_across(point, from, to).x, point.x, point.y))
}

// Returns true if a point is within a distance of an edge, and farther than that from its ends.
pub fn joins(point: Point, from: Point, to: Point, distance: F64) -> Bool {
  if point.distance(from) <= distance or point.distance(to) <= distance { return false }
  if Bounds.of(from).including(to).overlaps(Bounds.of(point)) and exact_turn(from, to, point) == 0 {
    return true
  }

  // Since it's not near an end, it can only be near the edge if it's beside it.
  step = direction(from, to)
  place = along_and_across(point, from, to)
  distance > 0.0
    and place.y.abs() <= distance * step.x.hypot(step.y)
    and place.x > 0.0
    and along_and_across(point, to, from).x > 0.0
}

// Returns how far a point is along an edge, and how far to its side, times its direction's length.
pub fn along_and_across(point: Point, from: Point, to: Point) -> Point {
  (step, offset) = (direction(from, to), point.minus(from))
  Point { x: step.x * offset.x + step.y * offset.y, y: step.x * offset.y - step.y * offset.x }
}

// Its length is from a half to 1, so products neither overflow nor vanish. It's scaled by a power
// of two, so a point that's exactly at the join distance isn't rounded to beyond it.
fn direction(from: Point, to: Point) -> Point {
  (_, exponent) = from.distance(to).frexp()
  Point { x: (to.x - from.x).ldexp(-exponent), y: (to.y - from.y).ldexp(-exponent) }
}
