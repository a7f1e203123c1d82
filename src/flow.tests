import math { tau }
import ./geometry { Ring, signed_area }
import ./paint { paint }
import ./shapes { at, rectangle }

const grid = Frame { width: 48, height: 48, cell: 1.0, corner: at(0.0, 0.0), inset: at(0.0, 0.0) }

fn painted(outline: [Point], density: F64) -> List<F64> {
  paint(grid, outline, [Ring { first: 0, size: outline.size, region: 0 }], [density])
}

test "an even density moves nothing" {
  before = rectangle(10.0, 10.0, 30.0, 20.0)
  var points = copy before
  expect not even_out(edit points, grid, painted(before, 1.0))
  for i, point in points {
    expect point.x.is_near(before[i].x, 1e-9) and point.y.is_near(before[i].y, 1e-9)
  }
}

test "a disc goes most of the way to its share of the grid, and stays round" {
  density = each(0.5, 2.0)
  var disc = List.filled_by(64, i => {
    angle = tau * F64(i) / 64.0
    at(24.0 + 10.0 * angle.cos(), 24.0 + 10.0 * angle.sin())
  })

  (before, cells) = (signed_area(disc), painted(disc, density))
  wanted = before * density / (cells.sum() / F64(cells.size))
  _ = even_out(edit disc, grid, cells)
  expect ((signed_area(disc) - before) / (wanted - before)).is_near(1.0, 0.2)

  radii = disc.map(point => (point.x - 24.0).hypot(point.y - 24.0))
  for radius in radii { expect (radius / radii[0]).is_near(1.0, 0.03) }
}

test "strides are shortened around a crowded town, and no cell is turned inside out" {
  var points = List
    .filled_by(48 * 48, i => at(F64(i % 48), F64(i / 48)))
    .flat_map(p => rectangle(p.x, p.y, p.x + 1.0, p.y + 1.0, 4))
  expect even_out(edit points, grid, painted(rectangle(20.3, 20.1, 22.0, 23.0), 300.0))
  for cell in points.chunks(16) { expect signed_area(cell) > 0.0 }
}
