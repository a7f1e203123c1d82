import ./borders { Edge }
import ./corners { Corners }
import ./geometry { Point }
import ./shapes { at, rectangle }
import ./survey { Move, MovedRing }

fn still(point: Point) -> Move { Move { before: point, after: point } }

fn ring(outline: [Point], is_off: Bool = false, is_crossed: Bool = false) -> MovedRing {
  MovedRing { moves: outline.map(point => still(point)), region: 0, is_off, is_crossed }
}

fn survey_of(rings: [MovedRing], label_moves: [Move] = [], stray_moves: [Move] = []) -> Survey {
  corners = Corners.new(rings.flat_map(ring => ring.moves.map(move => move.before)), 1e-12)
  Survey { corners, rings, label_moves, stray_moves, are_regions_good: true }
}

// Returns the edge of each cut, for a map that can only be split evenly.
fn split_edges(rings: [MovedRing], label_moves: [Move], stray_moves: [Move] = []) -> List<Edge> {
  var cures = Cures.new()
  cuts = cures.next_cuts(survey_of(rings, label_moves, stray_moves))
  expect cuts.all(cut => cut.point is none)
  cuts.map(cut => cut.edge)
}

const field = rectangle(0.0, 0.0, 8.0, 2.0)
const bottom = Edge.between(field[0], field[1])
const top = Edge.between(field[2], field[3])
const escaped = Move { before: at(4.0, 1.9), after: at(4.0, 2.1) }

test "a region that came out well isn't cut" {
  expect split_edges([ring(field)], [escaped]).is_empty()
}

test "only the edge that a label has passed through is cut" {
  expect split_edges([ring(field, is_crossed: true)], [escaped]) == [top, top, top]
}

test "a region whose area is off has its long edges halved, and so has a tangle with no lead" {
  is_off = each(true, false)
  expect split_edges([ring(field, is_off, not is_off)], []) == [bottom, top]
}

test "each edge gets its first cut before any gets a second, and the most urgent is first" {
  expect split_edges([ring(field, true, true)], [escaped]) == [top, bottom, top, top]
}

test "an edge is cut if its ends have bent, and a point is close beside it" {
  var bent = ring(field + [field[0]], is_crossed: true)
  bent.moves[2].after = at(9.0, 2.0)
  expect Set.of(split_edges([bent], [still(at(4.0, 0.1))])).keys() == [bottom]
}

test "an edge that a stray began beside and passed through is cut first, wherever the stray ends" {
  far = Move { before: at(4.0, 1.9), after: at(4.0, 9.0) }
  expect split_edges([ring(field, true, true)], [far], [far]) == [top, bottom, top, top]
}

test "a near join comes before a thin lake, which is remembered once its tips are hidden" {
  (near, far) = (at(2.0, -1e-12), at(4.0, -0.1))
  crossed = ring(field, is_crossed: true)
  lake = ring([field[0], at(4.0, -5.0), field[1], far], is_crossed: true)
  touching = ring([near, at(1.0, -1.0), at(3.0, -1.0)])
  var cures = Cures.new()
  expect cures.next_cuts(survey_of([crossed, lake, touching]))
    == [Cut { edge: bottom, point: near }]

  tipless = survey_of([crossed, ring([far, at(3.0, -5.0), at(5.0, -5.0)])])
  expect cures.next_cuts(tipless) == [Cut { edge: bottom, point: at(4.0, 0.0) }]
  expect split_edges(tipless.rings, []) == [bottom, top]
}
