import ./shapes { at, rectangle }

// On this grid, a point's position is the same as on the map.
const grid = Frame { width: 8, height: 8, cell: 1.0, corner: at(0.0, 0.0), inset: at(0.0, 0.0) }

fn paint_one(outline: [Point], density: F64) -> List<F64> {
  paint(grid, outline, [Ring { first: 0, size: outline.size, region: 0 }], [density])
}

test "a cell gets the part of it that's covered, whichever way the ring winds" {
  outline = rectangle(1.5, 1.0, 3.0, 2.25)
  cells = paint_one(each(outline, outline.reversed()), 9.0)
  expect cells[8..12] == [1.0, 5.0, 9.0, 1.0]
  expect cells[16..20] == [1.0, 2.0, 3.0, 1.0]
  expect cells.count(cell => cell != 1.0) == 4
}

test "a town that's smaller than a cell has its full weight" {
  expect paint_one(rectangle(2.25, 2.25, 2.5, 2.5), 161.0)[18] == 11.0
}

test "a hole is sea, unless an enclave fills it" {
  points = rectangle(1.0, 1.0, 6.0, 6.0) + rectangle(2.0, 2.0, 4.0, 4.0)
  land = Ring { first: 0, size: 4, region: 0 }
  hole = Ring { first: 4, size: 4, region: 0, is_hole: true }
  enclave = Ring { first: 4, size: 4, region: 1 }
  expect paint(grid, points, [land, hole], [3.0])[17..21] == [3.0, 1.0, 1.0, 3.0]
  expect paint(grid, points, [land, hole, enclave], [3.0, 7.0])[17..21] == [3.0, 7.0, 7.0, 3.0]
}

// Returns the part of a convex outline where `depth` isn't negative.
fn clip(outline: [Point], depth: fn(Point) -> F64) -> List<Point> {
  var kept = List<Point>()
  for i, a in outline {
    b = outline[(i + 1) % outline.size]
    if depth(a) >= 0.0 { kept.push(a) }
    if depth(a) * depth(b) < 0.0 {
      part = depth(a) / (depth(a) - depth(b))
      kept.push(at(a.x + (b.x - a.x) * part, a.y + (b.y - a.y) * part))
    }
  }

  kept
}

test "painting a triangle is the same as clipping it to each cell" (corners: [(u8, u8); 3]) {
  triangle = corners.map(((x, y)) => at(0.5 + F64(x) / 40.0, 0.5 + F64(y) / 40.0))
  for i, cell in paint_one(triangle, 2.0) {
    (x, y) = (F64(i % 8), F64(i / 8))
    column = clip(clip(triangle, p => p.x - x), p => x + 1.0 - p.x)
    covered = signed_area(clip(clip(column, p => p.y - y), p => y + 1.0 - p.y)).abs()
    expect cell.is_near(1.0 + covered, 1e-9)
  }
}
