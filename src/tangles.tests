import random
import ./shapes { at, rectangle }

const three_squares =
  rectangle(0.0, 0.0, 1.0, 1.0) + rectangle(1.0, 0.0, 2.0, 1.0) + rectangle(3.0, 0.0, 4.0, 1.0)

const three_rings = List.filled_by(3, region => Ring { first: 4 * region, size: 4, region })

fn with_vertex(i: Int, point: Point) -> List<Point> {
  var points = copy three_squares
  points[i] = point
  points
}

test "a shared border isn't a tangle" {
  expect tangled_regions(three_squares, three_squares, three_rings).is_empty()
}

test "a border that's pushed through another tangles both regions" {
  expect tangled_regions(three_squares, with_vertex(5, at(3.5, 0.5)), three_rings) == [1, 2]
}

test "a region can tangle itself" {
  expect tangled_regions(three_squares, with_vertex(9, at(3.5, 2.0)), three_rings) == [2]
}

test "a crossing that the map came with isn't reported" {
  points = with_vertex(5, at(3.5, 0.5))
  expect tangled_regions(points, points, three_rings).is_empty()
}

test "the sweep finds what trying every pair of edges does" (seed: u16, shake: u8) {
  var rng = random.new(seed)
  before = List
    .filled_by(6, i => at(F64(i % 3), F64(i / 3)))
    .flat_map(p => rectangle(p.x, p.y, p.x + 0.85, p.y + 0.85, 5))
  rings = List.filled_by(6, region => Ring { first: 20 * region, size: 20, region })
  reach = F64(shake) / 900.0
  after = before.map(p => at(p.x + reach * rng.float(), p.y + reach * rng.float()))

  edges = List.filled_by(120, i => Edge { from: i, to: i / 20 * 20 + (i + 1) % 20 })
  crossed = edges.filter(a => edges.any(b => a.crosses(b, after) and not a.crosses(b, before)))
  expect Set.of(tangled_regions(before, after, rings))
    == Set.of(crossed.map(edge => edge.from / 20))
}
