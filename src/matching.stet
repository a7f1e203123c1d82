// Gives an edge a vertex for each corner that's on it or right beside it. Halving would leave the
// two sides' vertices staggered, so they'd go on crossing however short their edges got.

import ./beside { along_and_across }
import ./borders { Cut, Edge }
import ./corners { Corners }
import ./geometry { Point }
import ./survey { MovedRing, edges_of }

// A lake is thin if it's narrower than this much of its shore.
const thin = 1.0 / 32.0

// Across from more corners than this, a shore is so detailed that halving does as well with fewer.
const max_facing = 8

// Returns true if two edges of the crossed regions leave one corner at a very sharp angle.
pub fn has_thin_lake(rings: [MovedRing], corners: Corners) -> Bool {
  edges = edges_in(crossed(rings))
  edges.any(edge => facing(edge, corners).any(point => {
    edges.has(Edge.between(edge.from(), point)) or edges.has(Edge.between(edge.to(), point))
  }))
}

// Returns the cuts that have to come before any halving. A map only gets them if it's in trouble.
pub fn matching_cuts(rings: [MovedRing], corners: Corners, has_lakes: Bool) -> List<Cut> {
  edges = edges_in(crossed(rings))
  if edges.any(edge => not joining_cuts(edge, corners).is_empty()) {
    return edges_in(rings).keys().flat_map(edge => joining_cuts(edge, corners))
  }

  if has_lakes { edges.keys().flat_map(edge => facing_cuts(edge, corners)) } else { [] }
}

// Cuts an edge at the corners that only rounding kept from joining it. Both they and its ends may
// be off by the slack.
fn joining_cuts(edge: Edge, corners: Corners) -> List<Cut> {
  corners.beside(edge.from(), edge.to(), 2.0 * corners.slack).map(point => Cut { edge, point })
}

// Cuts an edge across from the corners on the other side of a thin lake.
fn facing_cuts(edge: Edge, corners: Corners) -> List<Cut> {
  (from, to) = (edge.from(), edge.to())
  facing(edge, corners).map(point => {
    part = along_and_across(point, from, to).x / along_and_across(to, from, to).x

    // Like whole eighths, a whole number of these small parts keeps round coordinates exact.
    Cut { edge, point: from.toward(to, part.ldexp(24).round().ldexp(-24)) }
  })
}

fn facing(edge: Edge, corners: Corners) -> List<Point> {
  points = corners.beside(edge.from(), edge.to(), thin * edge.from().distance(edge.to()))
  if points.size <= max_facing { points } else { [] }
}

fn crossed(rings: [MovedRing]) -> List<MovedRing> { rings.filter(ring => ring.is_crossed) }

fn edges_in(rings: [MovedRing]) -> Set<Edge> {
  pairs = rings.flat_map(ring => edges_of(ring.moves))
  Set.of(pairs.map(((from, to)) => Edge.between(from.before, to.before)))
}
