// Gives an edge a vertex for each corner that's on it or right beside it. Halving would leave the
// two sides' vertices staggered, so they'd go on crossing however short their edges got.

import ./beside { along_and_across }
import ./borders { Cut, Edge }
import ./corners { Corners }
import ./geometry { Point }
import ./survey { MovedRing, edges_of }

// A lake is thin if it's narrower than this much of its shore.
const thin = 1.0 / 32.0

// Across from more corners than this, a shore is so detailed that halving does as well with fewer.
const max_facing = 8

// Returns the edges of the regions that are tangled or have lost a label.
pub fn edges_of_crossed(rings: [MovedRing]) -> Set<Edge> {
  edges_in(rings.filter(ring => ring.is_crossed))
}

// Returns true if two of the edges leave one corner at a very sharp angle.
pub fn has_thin_lake(edges: Set<Edge>, corners: Corners) -> Bool {
  edges.any(edge => facing(edge, corners).any(point => {
    edges.has(Edge.between(edge.from(), point)) or edges.has(Edge.between(edge.to(), point))
  }))
}

// If any of the edges has a corner that only rounding kept from joining it, returns the cuts that
// put in every such corner, in all of the rings.
pub fn near_join_cuts(edges: Set<Edge>, rings: [MovedRing], corners: Corners) -> List<Cut> {
  if edges.all(edge => cuts_at_corners(edge, corners).is_empty()) { return [] }
  edges_in(rings).keys().flat_map(edge => cuts_at_corners(edge, corners))
}

// Both a corner and the edge's ends may be off by the slack.
fn cuts_at_corners(edge: Edge, corners: Corners) -> List<Cut> {
  corners.beside(edge.from(), edge.to(), 2.0 * corners.slack).map(point => Cut { edge, point })
}

// Cuts each edge across from the corners on the other side of a thin lake.
pub fn shore_cuts(edges: Set<Edge>, corners: Corners) -> List<Cut> {
  edges.keys().flat_map(edge => cuts_facing_corners(edge, corners))
}

fn cuts_facing_corners(edge: Edge, corners: Corners) -> List<Cut> {
  (from, to) = (edge.from(), edge.to())
  facing(edge, corners).map(point => {
    part = along_and_across(point, from, to).x / along_and_across(to, from, to).x

    // Like whole eighths, a whole number of these small parts keeps round coordinates exact.
    Cut { edge, point: from.toward(to, part.ldexp(24).round().ldexp(-24)) }
  })
}

fn facing(edge: Edge, corners: Corners) -> List<Point> {
  points = corners.beside(edge.from(), edge.to(), thin * edge.from().distance(edge.to()))
  if points.size <= max_facing { points } else { [] }
}

fn edges_in(rings: [MovedRing]) -> Set<Edge> {
  pairs = rings.flat_map(ring => edges_of(ring.moves))
  Set.of(pairs.map(((from, to)) => Edge.between(from.before, to.before)))
}
