import ./shapes { at, rectangle }

fn still(point: Point) -> Move { Move { before: point, after: point } }

fn ring(outline: [Point], is_off: Bool = false, is_crossed: Bool = false) -> MovedRing {
  MovedRing { moves: outline.map(point => still(point)), region: 0, is_off, is_crossed }
}

const field = rectangle(0.0, 0.0, 8.0, 2.0)
const bottom = Edge.between(field[0], field[1])
const top = Edge.between(field[2], field[3])
const escaped = Move { before: at(4.0, 1.9), after: at(4.0, 2.1) }

test "a region that came out well isn't cut" {
  expect wanted_cuts([ring(field)], [escaped]).is_empty()
}

test "only the edge that a label has passed through is cut" {
  expect wanted_cuts([ring(field, is_crossed: true)], [escaped]) == [top, top, top]
}

test "a region whose area is off has its long edges halved, and so has a tangle with no lead" {
  is_off = each(true, false)
  expect wanted_cuts([ring(field, is_off, not is_off)], []) == [bottom, top]
}

test "each edge gets its first cut before any gets a second, and the most urgent is first" {
  expect wanted_cuts([ring(field, true, true)], [escaped]) == [top, bottom, top, top]
}

test "an edge is cut if its ends have bent, and a point is close beside it" {
  var bent = ring(field + [field[0]], is_crossed: true)
  bent.moves[2].after = at(9.0, 2.0)
  expect Set.of(wanted_cuts([bent], [still(at(4.0, 0.1))])).keys() == [bottom]
}

test "an edge that a stray began beside and passed through is cut first, wherever the stray ends" {
  far = Move { before: at(4.0, 1.9), after: at(4.0, 9.0) }
  expect wanted_cuts([ring(field, true, true)], [far], [far]) == [top, bottom, top, top]
}
