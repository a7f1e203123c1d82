import ./shapes { at, rectangle }

// Two squares, whose border has an end at 0 in one and at -0 in the other, and a river's vertex.
const points =
  [at(9.0, 9.0)].list() + rectangle(0.0, 0.0, 1.0, 1.0) + rectangle(1.0, -0.0, 2.0, 1.0)

const squares = [Ring { first: 1, size: 4, region: 0 }, Ring { first: 5, size: 4, region: 1 }]

fn with_border_in_three() -> Borders {
  var borders = Borders.of(points, squares)
  borders.added[Edge.between(at(1.0, 1.0), at(1.0, 0.0))] = [at(1.0, 0.25), at(1.0, 0.5)]
  borders
}

expect Borders.of(points, squares).added.size == 7

test "both sides of a border get its vertices, each in its own direction" {
  layout = with_border_in_three().lay_out(points, squares, 13) else panic("it fits")
  expect layout.sources == [1, 2, none, none, 3, 4, 5, 6, 7, 8, none, none, 0]
  expect layout.vertices[2..4] == [at(1.0, 0.25), at(1.0, 0.5)]
  expect layout.vertices[10..] == [at(1.0, 0.5), at(1.0, 0.25), at(9.0, 9.0)]
  expect layout.rings == List.filled_by(2, i => Ring { first: 6 * i, size: 6, region: i })
}

test "the limit counts every vertex, even one that's in no ring" {
  expect with_border_in_three().lay_out(points, squares, each(-1, 0, 5, 12)) is none
}

test "a ring that the resize ignores gets nothing, even along a border" {
  rings = squares.list() + [Ring { first: 2, size: 2, region: 1, is_hole: true }]
  layout = with_border_in_three().lay_out(points, rings, 99) else panic("it fits")
  expect layout.rings[2] == Ring { first: 12, size: 2, region: 1, is_hole: true }
  expect layout.sources[12..] == [2, 3, 0]
}

fn no_corners() -> Corners { Corners.new([], 0.0) }

test "a piece of a border is cut as often as it's listed" {
  piece = Cut { edge: Edge.between(at(1.0, 1.0), at(1.0, 0.5)) }
  borders = with_border_in_three().split([piece, piece, piece], no_corners())
  expect borders.along(at(1.0, 0.0), at(1.0, 1.0))
    == [0.25, 0.5, 0.625, 0.75, 0.875].map(y => at(1.0, y))
  expect borders.along(at(0.0, 0.0), at(1.0, 0.0)).is_empty()
}

test "a piece is cut alike in every edge that has it, whichever way it runs there" {
  (a, b, c, d) = (at(0.1, 0.0), at(0.3, 0.7), at(0.2, 1.9), at(0.15, 3.0))
  borders = Borders {
    added: Map.of_pairs([(Edge.between(a, d), [b, c].list()), (Edge.between(b, c), [])]),
  }

  next = borders.split(
    [Cut { edge: Edge.between(b, c) }, Cut { edge: Edge.between(c, b) }],
    no_corners(),
  )
  expect next.along(b, c).size == 2
  expect next.along(a, d) == [b].list() + next.along(b, c) + [c]
}

test "an edge with no floats between its ends isn't cut" {
  (from, to) = (at(1.0, 0.0), at(1.0.nextafter(2.0), 0.0))
  expect points_between(from, to, List.filled(3, Cut { edge: Edge.between(from, to) })).is_empty()
}
