import ./geometry { signed_area }
import ./shapes { at, rectangle }

// Two cells, side by side, each ten units across.
const grid = Frame { width: 2, height: 1, cell: 10.0, corner: at(0.0, 0.0), inset: at(0.0, 0.0) }

fn one_corner_moves(corner: Int, shift: Point) -> List<Point> {
  List.filled_by(6, i => if i == corner { shift } else { at(0.0, 0.0) })
}

test "a point moves by a blend of its cell's corners" {
  shifts = one_corner_moves(4, at(0.25, -0.125))
  (warp, strain) = Warp.of(grid, shifts)
  var points = [at(10.0, 10.0), at(5.0, 5.0), at(15.0, 10.0), at(20.0, 10.0)]
  warp.carry(edit points)
  expect points == [at(12.5, 8.75), at(5.625, 4.6875), at(16.25, 9.375), at(20.0, 10.0)]
  expect strain == 0.25
}

test "a point that's off the grid moves with the nearest edge" {
  shifts = one_corner_moves(4, at(0.25, 0.0))
  (warp, _) = Warp.of(grid, shifts)
  expect warp.moved(at(10.0, 1e100)) == at(12.5, 1e100)
  expect warp.moved(at(-1e100, 5.0)) == at(-1e100, 5.0)
}

test "a step that could fold a cell is refused, wherever that is" {
  far = each(1.5, -0.5, F64.infinity(), F64.nan())
  shifts = one_corner_moves(each(0..6), each(at(far, 0.0), at(0.0, far)))
  expect Warp.of(grid, shifts) fails TooLong { .. }
}

test "a long step is allowed if the corners move together" {
  shifts = List.filled(6, at(30.0, 0.0))
  (warp, _) = Warp.of(grid, shifts)
  expect warp.moved(at(5.0, 5.0)) == at(305.0, 5.0)
}

test "no part of a cell is turned inside out by a step that's allowed" (moves: [(i8, i8); 6]) {
  shifts = moves.map(((x, y)) => at(F64(x) / 512.0, F64(y) / 512.0))
  (warp, _) = Warp.of(grid, shifts) catch _ { return }
  for x in 0..20 {
    for y in 0..10 {
      var patch = rectangle(F64(x), F64(y), F64(x + 1), F64(y + 1))
      warp.carry(edit patch)
      expect signed_area(patch) > 0.19
    }
  }
}
