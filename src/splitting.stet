// Chooses the edges to split, from how a resize came out. The ground under an edge bends while the
// edge stays straight, and halving an edge leaves about a quarter of the gap between the two.

import ./borders { Cut, Edge }
import ./geometry { Bounds, Point, exact_turn }
import ./point_tree { PointTree }
import ./survey { Move, MovedRing, edges_of }

// The flow changes once the map does, so one round doesn't rely on it for more pieces than this.
const max_pieces = 4

// An edge, and how many pieces it seems to need, which isn't a whole number.
pub data Need { edge: Edge, pieces: F64 }

// Returns a cut for each piece after an edge's first. Every edge gets its first cut before any gets
// a second, and those that need the most pieces go first.
pub fn even_cuts(take needs: List<Need>) -> List<Cut> {
  needs.sort_by(need => -need.pieces)
  var cuts = List<Cut>()
  for pieces in 1..max_pieces {
    edges = Set.of(needs.filter(need => need.pieces > F64(pieces)).map(need => need.edge))
    cuts.extend(edges.map(edge => Cut { edge }))
  }

  cuts
}

// Some moves, which can be found by one of their places: where they began, or where they ended.
type Crowd { moves: [Move], places: List<Point>, tree: PointTree }
  claim @places.size == @moves.size and @tree.size == @moves.size

fn Crowd.new(moves: [Move], place_of: fn(Move) -> Point) -> Crowd {
  places = moves.map(move => place_of(move))
  tree = PointTree.new(places)
  Crowd { moves, places, tree }
}

// Returns the moves whose places are inside the circle that has an edge as its diameter.
fn Crowd.around(self, from: Point, to: Point) -> List<Move> {
  (middle, radius) = (from.toward(to, 0.5), from.distance(to) / 2.0)
  @tree.within(Bounds.of(middle).widened(radius))
    .filter(i => @places[i].distance(middle) < radius)
    .map(i => @moves[i])
}

// Returns the crossed regions' edges that a strayed label began beside, and has passed through. The
// flow may have squashed one so much that the label ends nowhere near it.
pub fn passed_edges(rings: [MovedRing], stray_moves: [Move]) -> List<Need> {
  crowd = Crowd.new(stray_moves, move => move.before)
  var needs = List<Need>()
  for ring in rings {
    if not ring.is_crossed { continue }

    for (from, to) in edges_of(ring.moves) {
      if crowd.around(from.before, to.before).any(move => has_changed_sides(move, from, to)) {
        needs.push(Need { edge: Edge.between(from.before, to.before), pieces: F64(max_pieces) })
      }
    }
  }

  needs
}

fn has_changed_sides(point: Move, from: Move, to: Move) -> Bool {
  exact_turn(from.before, to.before, point.before) * exact_turn(from.after, to.after, point.after)
    < 0
}

// Returns the crossed regions' edges that a vertex or a label has passed through, or soon could.
pub fn crowded_edges(rings: [MovedRing], label_moves: [Move]) -> List<Need> {
  moves = rings.flat_map(ring => ring.moves) + label_moves
  crowd = Crowd.new(moves, move => move.after)
  var needs = List<Need>()
  for ring in rings {
    if not ring.is_crossed { continue }

    corners = without_repeats(ring.moves)
    for i, from in corners {
      to = corners[(i + 1) % corners.size]

      // Nothing is beside an edge that's been rounded to a point, though much may be on it.
      if to.after == from.after { continue }

      (last, next) =
        (corners[(i + corners.size - 1) % corners.size], corners[(i + 2) % corners.size])

      // The ground under an edge has bent by about as much as the ring has at its ends.
      bend = max(bend_at(last, from, to), bend_at(from, to, next))
      near = crowd.around(from.after, to.after)
      pieces = near.map(move => pieces_to_clear(move, from, to, bend)).max() else continue
      if pieces > 1.0 {
        needs.push(Need { edge: Edge.between(from.before, to.before), pieces })
      }
    }
  }

  needs
}

fn without_repeats(moves: [Move]) -> List<Move> {
  var corners = copy moves
  corners.dedup()
  if corners.size > 1 and corners.first() == corners.last() { _ = corners.pop() }
  corners
}

// Returns how many pieces an edge needs to stay clear of a point that has ended up beside it.
fn pieces_to_clear(point: Move, from: Move, to: Move, bend: F64) -> F64 {
  if point.after == from.after or point.after == to.after { return 1.0 }

  if has_changed_sides(point, from, to) { return F64(max_pieces) }

  detour = angle(from.after, point.after, to.after).abs()
  if bend > detour { min((bend / detour).sqrt(), F64(max_pieces)) } else { 1.0 }
}

fn bend_at(a: Move, b: Move, c: Move) -> F64 {
  (angle(a.after, b.after, c.after) - angle(a.before, b.before, c.before)).abs()
}

// Returns the angle by which a path through three points turns at the second.
fn angle(a: Point, b: Point, c: Point) -> F64 {
  (one, other) = (b.minus(a), c.minus(b))
  (one.x * other.y - one.y * other.x).atan2(one.x * other.x + one.y * other.y)
}

// Asks to halve each edge that has ended up over half as long as the longest of its region.
pub fn long_edges(rings: [MovedRing]) -> List<Need> {
  var needs = List<Need>()
  for _, own in rings.group_by(ring => ring.region) {
    edges = own.flat_map(ring => edges_of(ring.moves))
    longest = edges.map(((from, to)) => from.after.distance(to.after)).max() else continue
    for (from, to) in edges {
      pieces = 2.0 * from.after.distance(to.after) / longest
      if pieces > 1.0 {
        needs.push(Need { edge: Edge.between(from.before, to.before), pieces })
      }
    }
  }

  needs
}
