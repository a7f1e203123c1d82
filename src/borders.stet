// Keeps the vertices that have been added to a map's edges. They're kept once for each pair of
// ends, so both sides of a border can only ever get the same ones.

import ./corners { Corners }
import ./geometry { Point, PointKey, Ring, is_collapsed }

// An edge, whichever way it's walked. It holds the keys of its ends, so that it can be one too.
pub type Edge { from_key: PointKey, to_key: PointKey }

pub fn Edge.between(one: Point, other: Point) -> Edge {
  (from, to) = if is_forward(one, other) { (one, other) } else { (other, one) }
  Edge { from_key: from.key(), to_key: to.key() }
}

fn is_forward(from: Point, to: Point) -> Bool {
  from.x < to.x or (from.x == to.x and from.y < to.y)
}

pub fn Edge.from(self) -> Point { Point.of_key(@from_key) }

pub fn Edge.to(self) -> Point { Point.of_key(@to_key) }

// Each edge has the vertices that were added to it, in order from its `from` to its `to`.
pub data Borders { added: Map<Edge, List<Point>> }

// Returns the edges of some rings, with nothing added yet.
pub fn Borders.of(points: [Point], rings: [Ring]) -> Borders {
  proved require every ring in rings { ring.is_within(points.size) }

  var added = Map<Edge, List<Point>>()
  for ring in rings {
    outline = ring.outline(points)
    for i, from in outline {
      to = outline[(i + 1) % outline.size]
      if from != to { added[Edge.between(from, to)] = [] }
    }
  }

  Borders { added }
}

// Returns the added vertices that a ring passes on its way from one of its own to the next.
pub fn Borders.along(self, from: Point, to: Point) -> List<Point> {
  claim identical(result, @passed(from, to))

  if from == to { return [] }
  points = @added.get(Edge.between(from, to)) else return []
  if is_forward(from, to) { points } else { points.reversed() }
}

// One vertex to add to an edge, at a given point or else wherever spaces them evenly. The edge is
// named by the corners that stand for its ends, so every copy of it gets the same vertices.
pub data Cut { edge: Edge, point: Point? = none }

// Cuts the edges that the map has by now.
pub fn Borders.split(self, cuts: [Cut], corners: Corners) -> Borders {
  by_edge = cuts.group_by(cut => cut.edge)
  var next = copy self
  for edge, edit added in next.added {
    var from = edge.from()
    for to in replace(edit added, []) + [edge.to()] {
      (start, end) = (corners.stand_in(from), corners.stand_in(to))
      if by_edge.get(Edge.between(start, end)) is some(own) {
        added.extend(points_between(start, end, own))
      }

      added.push(to)
      from = to
    }

    _ = added.pop()
  }

  next
}

// Returns the points of an edge's cuts, the same in both directions. If none is given, it spaces
// out up to seven, or fewer on an edge that's too short.
fn points_between(from: Point, to: Point, cuts: [Cut]) -> List<Point> {
  edge = Edge.between(from, to)
  var points = cuts.filter_map(cut => cut.point).sorted_by(point => point.distance(edge.from()))
  if points.is_empty() {
    // Whole eighths keep round coordinates exact, so a label that's on a border stays on it.
    points = List.filled_by(cuts.size, i => {
      edge.from().toward(edge.to(), (8.0 * F64(i + 1) / F64(cuts.size + 1)).round() / 8.0)
    })
  }

  points.retain(point => point != from and point != to)
  points.dedup()
  if is_forward(from, to) { points } else { points.reversed() }
}

// A map in which each ring has vertices of its own. `sources` has each vertex's index in the
// caller's list, or none if it was added.
pub data Layout { vertices: List<Point>, sources: List<Size?>, rings: List<Ring> }

// Returns the caller's map with the added vertices in it, or none if that would be over the limit.
pub fn Borders.lay_out(self, points: [Point], rings: [Ring], max_vertices: Int) -> Layout? {
  proved require every ring in rings { ring.is_within(points.size) }

  claim if result is some(layout) {
    layout.vertices.size <= max_vertices
      and @makes(points, rings, layout.vertices, layout.sources, layout.rings)
  }

  var layout = Layout { vertices: [], sources: [], rings: [] }
  var is_in_ring = List.filled(points.size, false)
  for ring in rings {
    own = try @ring_with_added(points, ring, max_vertices - layout.vertices.size)
    layout.rings.push(Ring { ..ring, first: layout.vertices.size, size: own.vertices.size })
    layout.vertices.extend(own.vertices)
    layout.sources.extend(own.sources)
    is_in_ring[ring.first..ring.first + ring.size].fill(true)
  }

  for i, point in points {
    if not is_in_ring[i] { layout.push(point, i) }
  }

  if layout.vertices.size <= max_vertices { layout } else { none }
}

// Returns one ring's vertices and sources, or none if there's no room for them.
fn Borders.ring_with_added(self, points: [Point], ring: Ring, room: Int) -> Layout? {
  proved require ring.is_within(points.size)

  claim if result is some(own) {
    own.vertices.size <= max(room, 0)
      and are_sourced(points, own.vertices, own.sources)
      and identical(own.vertices, @filled(ring.outline(points), ring.size))
  }

  outline = ring.outline(points)
  is_ignored = is_collapsed(outline)
  var own = Layout { vertices: [], sources: [], rings: [] }
  for i, from in outline {
    invariant are_sourced(points, own.vertices, own.sources)
    invariant identical(own.vertices, @filled(outline, i))

    own.push(from, ring.first + i)
    if not is_ignored {
      added = @along(from, outline[(i + 1) % outline.size])
      own.vertices.extend(added)
      own.sources.grow_by(added.size, none)
    }

    if own.vertices.size > room { return none }
  }

  own
}

fn Layout.push(edit self, point: Point, source: Size) {
  @vertices.push(point)
  @sources.push(source)
}

// The rest of this file says, for claims, what a layout is.

// Says that a new map is the caller's, with these borders' vertices added to its edges.
pub spec fn Borders.makes(
  self,
  points: [Point],
  rings: [Ring],
  vertices: [Point],
  sources: [Size?],
  new_rings: [Ring],
) -> Bool {
  are_sourced(points, vertices, sources)
    and new_rings.size == rings.size
    and every i, ring in rings { @makes_ring(points, ring, vertices, new_rings[i]) }
}

spec fn Borders.makes_ring(
  self,
  points: [Point],
  ring: Ring,
  vertices: [Point],
  new: Ring,
) -> Bool {
  new.region == ring.region
    and new.is_hole == ring.is_hole
    and 0 <= ring.first <= ring.first + ring.size <= points.size
    and 0 <= new.first <= new.first + new.size <= vertices.size
    and identical(
      vertices[new.first..new.first + new.size],
      @filled(points[ring.first..ring.first + ring.size], ring.size),
    )
}

// Says that each vertex that has a source is that one of the caller's, bit for bit.
spec fn are_sourced(points: [Point], vertices: [Point], sources: [Size?]) -> Bool {
  sources.size == vertices.size and every i, source in sources {
    if source is some(index) {
      index < points.size and identical(vertices[i], points[index])
    }
  }
}

// Returns an outline's first vertices, each followed by those that were added to its edge.
spec fn Borders.filled(self, outline: [Point], count: Int) -> [Point] {
  if not (0 < count <= outline.size) { return [] }

  (from, to) = (outline[count - 1], outline[count % outline.size])
  @filled(outline, count - 1) + [from] + if has_edges(outline) { @passed(from, to) } else { [] }
}

spec fn has_edges(outline: [Point]) -> Bool {
  first = outline.first() else return false
  second = outline.first_where(point => point != first) else return false
  any point in outline { point != first and point != second }
}

spec fn Borders.passed(self, from: Point, to: Point) -> [Point] {
  if from == to { return [] }
  points = @added.get(Edge.between(from, to)) else return []
  if is_forward(from, to) { points } else { points.reversed() }
}

// Edges with the same two ends get the same vertices, in either direction. 0 and -0 are the same.
pub proof fn borders_are_shared(borders: Borders, a: Point, b: Point, c: Point, d: Point) {
  require a == c and b == d

  claim identical(borders.passed(a, b), borders.passed(c, d))
  claim identical(borders.passed(a, b), borders.passed(d, c).reversed())

  same_key(a, c)
  same_key(b, d)
}

proof fn same_key(one: Point, other: Point) {
  require one == other

  claim one.key() == other.key()

  same_bits(one.x, other.x)
  same_bits(one.y, other.y)
}

proof fn same_bits(one: F64, other: F64) {
  require one == other

  claim (one + 0.0).bits() == (other + 0.0).bits()
}
