// Describes how a resize came out, for choosing the cuts that its map needs.

import ./corners { Cornered, Corners }
import ./geometry { Point, Ring }

pub data Survey {
  // The cuts are chosen as if every copy of a corner were the one that stands for it here.
  corners: Corners,
  rings: List<MovedRing>,
  // The moves of all the labels, and of those that have strayed.
  label_moves: List<Move>,
  stray_moves: List<Move>,
  // No region is tangled or out of the tolerance.
  are_regions_good: Bool,
}

// Where a vertex or a label was before and after a resize.
pub data Move { before: Point, after: Point }

pub fn moves_of(before: [Point], after: [Point]) -> List<Move> {
  proved require after.size == before.size

  List.filled_by(before.size, i => Move { before: before[i], after: after[i] })
}

pub fn edges_of(moves: [Move]) -> List<(Move, Move)> {
  List.filled_by(moves.size, i => (moves[i], moves[(i + 1) % moves.size]))
}

// A ring that has edges, and what went wrong with its region.
pub data MovedRing {
  moves: List<Move>,
  region: Int,
  // The region's area isn't within the tolerance.
  is_off: Bool,
  // The region is tangled, or one of its labels has strayed.
  is_crossed: Bool,
}

// Returns a map's corners, and its rings with each vertex replaced by its corner. `is_off` has an
// item for each region.
pub fn merge_corners(
  before: [Point],
  after: [Point],
  rings: [Ring],
  is_off: [Bool],
  crossed: Set<Int>,
) -> (Corners, List<MovedRing>) {
  proved require after.size == before.size
  proved require every ring in rings { ring.fits(before.size, is_off.size) }

  cornered = Cornered.of(before, rings)
  moves = cornered.rings.flat_map(ring => moves_of(ring.outline(before), ring.outline(after)))
  corners = Corners.new(moves.map(move => move.before), cornered.slack)
  merged = cornered.rings.map(ring => MovedRing {
    moves: ring.outline(before).filter_map(point => moves[try corners.first_copy(point)]),
    region: ring.region,
    is_off: is_off[ring.region],
    is_crossed: crossed.has(ring.region),
  })

  (corners, merged)
}
