// Keeps the vertices that have been added to a map's edges. They're kept once for each pair of
// ends, so both sides of a border can only ever get the same ones.

import arrays
import ./geometry { Point, Ring, is_collapsed }

// An edge, whichever way it's walked. It holds the bits of its ends, so that it can be a key.
pub type Edge { bits: [u64; 4] }

pub fn Edge.between(one: Point, other: Point) -> Edge {
  (from, to) = if is_forward(one, other) { (one, other) } else { (other, one) }

  // Adding 0 turns -0 into 0, which is the same place.
  Edge { bits: arrays.map([from.x, from.y, to.x, to.y], value => (value + 0.0).bits()) }
}

fn is_forward(from: Point, to: Point) -> Bool {
  from.x < to.x or (from.x == to.x and from.y < to.y)
}

pub fn Edge.from(self) -> Point {
  Point { x: F64.from_bits(@bits[0]), y: F64.from_bits(@bits[1]) }
}

pub fn Edge.to(self) -> Point {
  Point { x: F64.from_bits(@bits[2]), y: F64.from_bits(@bits[3]) }
}

// Each edge has the vertices that were added to it, in order from its `from` to its `to`.
pub data Borders { added: Map<Edge, List<Point>> }

// Returns the edges of some rings, with nothing added yet.
pub fn Borders.of(points: [Point], rings: [Ring]) -> Borders {
  proved require every ring in rings { ring.is_within(points.size) }

  var added = Map<Edge, List<Point>>()
  for ring in rings {
    outline = ring.outline(points)
    for i, from in outline {
      to = outline[(i + 1) % outline.size]
      if from != to { added[Edge.between(from, to)] = [] }
    }
  }

  Borders { added }
}

// Returns the added vertices that a ring passes on its way from one of its own to the next.
pub fn Borders.along(self, from: Point, to: Point) -> List<Point> {
  points = @added.get(Edge.between(from, to)) else return []
  if is_forward(from, to) { points } else { points.reversed() }
}

// Cuts the edges that the map has by now into equal pieces, with a cut for each time that an edge
// is listed.
pub fn Borders.split(self, cuts: [Edge]) -> Borders {
  by_edge = cuts.group_by(edge => edge)
  var next = copy self
  for edge, edit added in next.added {
    var from = edge.from()
    for to in replace(edit added, []) + [edge.to()] {
      if by_edge.get(Edge.between(from, to)) is some(own) {
        added.extend(points_between(from, to, own.size))
      }

      added.push(to)
      from = to
    }

    _ = added.pop()
  }

  next
}

// Spaces some points along an edge, the same in both directions. One that's too short gets fewer.
fn points_between(from: Point, to: Point, count: Size) -> List<Point> {
  edge = Edge.between(from, to)
  var points =
    List.filled_by(count, i => edge.from().toward(edge.to(), F64(i + 1) / F64(count + 1)))
  points.retain(point => point != from and point != to)
  points.dedup()
  if is_forward(from, to) { points } else { points.reversed() }
}

// A map in which each ring has vertices of its own. `sources` has each vertex's index in the
// caller's list, or none if it was added.
pub data Layout { vertices: List<Point>, sources: List<Size?>, rings: List<Ring> }

// Returns the caller's map with the added vertices in it, or none if that would be over the limit.
pub fn Borders.lay_out(self, points: [Point], rings: [Ring], max_vertices: Int) -> Layout? {
  proved require every ring in rings { ring.is_within(points.size) }

  var layout = Layout { vertices: [], sources: [], rings: [] }
  var is_in_ring = List.filled(points.size, false)
  for ring in rings {
    (first, outline) = (layout.vertices.size, ring.outline(points))
    has_edges = not is_collapsed(outline)
    for i, from in outline {
      is_in_ring[ring.first + i] = true
      layout.push(from, ring.first + i)
      if has_edges {
        for point in @along(from, outline[(i + 1) % outline.size]) { layout.push(point, none) }
      }

      if layout.vertices.size > max_vertices { return none }
    }

    layout.rings.push(Ring { ..ring, first, size: layout.vertices.size - first })
  }

  for i, point in points {
    if not is_in_ring[i] { layout.push(point, i) }
  }

  if layout.vertices.size <= max_vertices { layout } else { none }
}

fn Layout.push(edit self, point: Point, source: Size?) {
  @vertices.push(point)
  @sources.push(source)
}
