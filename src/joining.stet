// Joins a border that has a vertex on one side only, by putting that vertex into the other side.

import ./beside { points_beside }
import ./borders { Borders, Edge }
import ./corners { are_one_corner }
import ./geometry { Point, Ring }
import ./point_tree { PointTree }

// Returns the rings' edges, each with the rings' vertices that are within `distance` of it, and
// farther than that from its ends, but not copies of them. Returns none as soon as those alone are
// over the limit.
pub fn joined_borders(
  points: [Point],
  rings: [Ring],
  distance: F64,
  slack: F64,
  max_vertices: Int,
) -> Borders? {
  proved require every ring in rings { ring.is_within(points.size) }

  // Of the vertices that are at one place, only the first can join an edge.
  var places = rings.flat_map(ring => ring.outline(points).list())
  places.sort_by(point => point.key())
  places.dedup()
  tree = PointTree.new(places)

  var borders = Borders.of(points, rings), room = max(max_vertices, 0)
  for edge, edit added in borders.added {
    (from, to) = (edge.from(), edge.to())
    added = points_beside(from, to, distance, places, tree)
    added.retain(
      point => not (are_one_corner(point, from, slack) or are_one_corner(point, to, slack))
    )
    if added.size > room { return none }

    room -= added.size
  }

  borders
}
