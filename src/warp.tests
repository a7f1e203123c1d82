import ./geometry { signed_area }
import ./shapes { at, rectangle }

// Two cells, side by side, each ten units across.
const grid = Frame { width: 2, height: 1, cell: 10.0, corner: at(0.0, 0.0), inset: at(0.0, 0.0) }

fn one_corner_moves(corner: Int, shift: Point) -> List<Point> {
  List.filled_by(6, i => if i == corner { shift } else { at(0.0, 0.0) })
}

test "a point moves by a blend of its cell's corners" {
  shifts = one_corner_moves(4, at(0.25, -0.125))
  (warp, strain) = Warp.of(grid, shifts)
  var points = [at(10.0, 10.0), at(5.0, 5.0), at(15.0, 10.0), at(20.0, 10.0)]
  warp.carry(edit points)
  expect points == [at(12.5, 8.75), at(5.625, 4.6875), at(16.25, 9.375), at(20.0, 10.0)]
  expect strain == 0.25
}

test "a point that's off the grid moves with the nearest edge" {
  shifts = one_corner_moves(4, at(0.25, 0.0))
  (warp, _) = Warp.of(grid, shifts)
  expect warp.moved(at(10.0, 1e100)) == at(12.5, 1e100)
  expect warp.moved(at(-1e100, 5.0)) == at(-1e100, 5.0)
}

test "a stride that could fold a cell is refused, wherever that is" {
  far = each(1.5, -0.5, F64.infinity(), F64.nan())
  shifts = one_corner_moves(each(0..6), each(at(far, 0.0), at(0.0, far)))
  expect Warp.of(grid, shifts) fails TooLong { .. }
}

test "a long stride is allowed if the corners move together" {
  shifts = List.filled(6, at(30.0, 0.0))
  (warp, _) = Warp.of(grid, shifts)
  expect warp.moved(at(5.0, 5.0)) == at(305.0, 5.0)
}

test "no part of a cell is turned inside out by a stride that's allowed" (moves: [(i8, i8); 6]) {
  shifts = moves.map(((x, y)) => at(F64(x) / 512.0, F64(y) / 512.0))
  (warp, _) = Warp.of(grid, shifts) catch _ { return }
  for x in 0..20 {
    for y in 0..10 {
      var patch = rectangle(F64(x), F64(y), F64(x + 1), F64(y + 1))
      warp.carry(edit patch)
      expect signed_area(patch) > 0.19
    }
  }
}

// Three cells by two, in units and at a place that differ from the grid's own.
const field = Frame { width: 3, height: 2, cell: 4.0, corner: at(-7.0, 100.0), inset: at(1.0, 0.5) }

fn on_field(x: F64, y: F64) -> Point { at(4.0 * x - 11.0, 4.0 * y + 98.0) }

// These are never too long, since no two of them are more than 0.4 apart.
fn gentle_shifts(moves: [(i8, i8)]) -> List<Point> {
  moves.map(((x, y)) => at(F64(x) / 640.0, F64(y) / 640.0))
}

test "each corner pulls a point by how near it is, on and around a grid of two rows" (
  moves: [(i8, i8); 12],
) {
  shifts = gentle_shifts(moves)
  (warp, _) = Warp.of(field, shifts)
  for column in -2..=14 {
    for row in -2..=10 {
      (x, y) = (F64(column) / 4.0, F64(row) / 4.0)
      var end = at(x, y)
      for i, shift in shifts {
        pull = max(1.0 - (x.clamp(0.0, 3.0) - F64(i % 4)).abs(), 0.0)
          * max(1.0 - (y.clamp(0.0, 2.0) - F64(i / 4)).abs(), 0.0)
        end = at(end.x + pull * shift.x, end.y + pull * shift.y)
      }

      expect gap(warp.moved(on_field(x, y)), on_field(end.x, end.y)) < 1e-12
    }
  }
}

test "a patch that lies across the sides of cells isn't turned inside out" (moves: [(i8, i8); 12]) {
  shifts = gentle_shifts(moves)
  (warp, _) = Warp.of(field, shifts)
  for column in 0..=12 {
    for row in 0..=8 {
      middle = on_field(F64(column) / 4.0, F64(row) / 4.0)
      var patch = rectangle(middle.x - 0.5, middle.y - 0.5, middle.x + 0.5, middle.y + 0.5, 2)
      warp.carry(edit patch)
      expect signed_area(patch) > 0.19
    }
  }
}

test "a stride that could fold a cell is refused in any row" {
  (corner, shift) = (each(0..12), each(at(0.41, 0.0), at(0.0, -0.41), at(F64.nan(), 0.0)))
  shifts = List.filled_by(12, i => if i == corner { shift } else { at(0.0, 0.0) })
  expect Warp.of(field, shifts) fails TooLong { .. }
}
