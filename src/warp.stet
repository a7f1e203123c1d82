// One stride of the flow, which moves the corners of a grid's cells and carries points along. This
// is the only code that moves a point, and a stride that could fold the grid can't be built.

part warp_proofs

import ./frame { Frame }
import ./geometry { Point }

// The most that the two ends of a cell's side may move relative to each other, in cells, along
// either axis. Anything under a half keeps the cell from turning inside out.
pub const max_strain = 0.4

// `shifts` says how far each corner moves, in cells, row by row.
pub type Warp { frame: Frame, shifts: [Point] }
  claim @shifts.size == (@frame.width + 1) * (@frame.height + 1)
  claim every y in 0..@frame.height {
    no_cell_folds(@shifts.chunk(y, @frame.width + 1), @shifts.chunk(y + 1, @frame.width + 1))
  }
  claim every y in 0..@frame.height {
    no_cell_is_strained(@shifts.chunk(y, @frame.width + 1), @shifts.chunk(y + 1, @frame.width + 1))
  }

// Says that none of the cells between two rows of corners is inside out.
spec fn no_cell_folds(below: [Point], above: [Point]) -> Bool {
  above.size == below.size
    and every x in 1..below.size { is_convex(below[x - 1], below[x], above[x - 1], above[x]) }
}

// Takes the shifts of a cell's lower corners and then its upper ones, each from left to right, and
// says that it still turns the same way at all four.
spec fn is_convex(a: Point, b: Point, c: Point, d: Point) -> Bool {
  is_open(a, b, a, c) and is_open(a, b, b, d) and is_open(c, d, a, c) and is_open(c, d, b, d)
}

// Takes the shifts at the ends of a level side and an upright one, and says that those sides still
// span a tenth of a cell's area, with the same sign.
spec fn is_open(left: Point, right: Point, bottom: Point, top: Point) -> Bool {
  (1.0 + (right.x - left.x)) * (1.0 + (top.y - bottom.y)) - (right.y - left.y) * (top.x - bottom.x)
    >= 0.1
}

spec fn no_cell_is_strained(below: [Point], above: [Point]) -> Bool {
  above.size == below.size
    and every x in 1..below.size { is_gentle(below[x - 1], below[x], above[x - 1], above[x]) }
}

// Takes the same shifts as `is_convex`, and says that no side's strain is over the limit.
spec fn is_gentle(a: Point, b: Point, c: Point, d: Point) -> Bool {
  gap(a, b) <= max_strain
    and gap(c, d) <= max_strain
    and gap(a, c) <= max_strain
    and gap(b, d) <= max_strain
}

// A stride was refused, and its strain says by how much it has to be shortened.
pub data TooLong { strain: F64 }

// Returns the stride and its strain.
pub fn Warp.of(frame: Frame, shifts: [Point]) -> (Warp, F64) fails TooLong {
  require shifts.size == (frame.width + 1) * (frame.height + 1)

  var strain = 0.0
  for y in 0..frame.height {
    row = row_strain(shifts.chunk(y, frame.width + 1), shifts.chunk(y + 1, frame.width + 1))
    strain = max(strain, row)
  }

  if not strain <= max_strain { fail TooLong { strain } }
  (Warp { frame, shifts }, strain)
}

// Returns the largest strain in the row of cells between two rows of corners.
fn row_strain(below: [Point], above: [Point]) -> F64 {
  require above.size == below.size

  claim if result <= max_strain { no_cell_folds(below, above) }
  claim if result <= max_strain { no_cell_is_strained(below, above) }

  var strain = 0.0
  for x in 1..below.size {
    invariant if strain <= max_strain {
      every k in 1..x { is_convex(below[k - 1], below[k], above[k - 1], above[k]) }
    }

    invariant if strain <= max_strain {
      every k in 1..x { is_gentle(below[k - 1], below[k], above[k - 1], above[k]) }
    }

    proof small_strain_keeps_convex(below[x - 1], below[x], above[x - 1], above[x])
    across = max(gap(below[x - 1], below[x]), gap(above[x - 1], above[x]))
    up = max(gap(below[x - 1], above[x - 1]), gap(below[x], above[x]))
    strain = max(strain, max(across, up))
  }

  strain
}

fn gap(a: Point, b: Point) -> F64 { max((b.x - a.x).abs(), (b.y - a.y).abs()) }

proof fn small_strain_stays_open(left: Point, right: Point, bottom: Point, top: Point) {
  claim if gap(left, right) <= max_strain and gap(bottom, top) <= max_strain {
    is_open(left, right, bottom, top)
  }

  small_changes_span(right.x - left.x, right.y - left.y, top.x - bottom.x, top.y - bottom.y)
}

proof fn small_changes_span(a: F64, b: F64, c: F64, d: F64) {
  claim if a.abs() <= max_strain
      and b.abs() <= max_strain
      and c.abs() <= max_strain
      and d.abs() <= max_strain {
    (1.0 + a) * (1.0 + d) - b * c >= 0.1
  }
}

proof fn small_strain_keeps_convex(a: Point, b: Point, c: Point, d: Point) {
  claim if max(max(gap(a, b), gap(c, d)), max(gap(a, c), gap(b, d))) <= max_strain {
    is_convex(a, b, c, d)
  }

  small_strain_stays_open(a, b, a, c)
  small_strain_stays_open(a, b, b, d)
  small_strain_stays_open(c, d, a, c)
  small_strain_stays_open(c, d, b, d)
}

pub fn Warp.carry(self, edit points: [Point]) {
  // Each point keeps its place in the list, and where it goes depends only on where it was.
  claim every i, point in points { identical(point, @moved((old points)[i])) }

  for edit point in points { point = @moved(point) }
}

pub fn Warp.moved(self, point: Point) -> Point {
  shift = @shift_at(@frame.locate(point))
  Point { x: point.x + shift.x * @frame.cell, y: point.y + shift.y * @frame.cell }
}

// Blends the shifts of the four corners around a place on the grid. One that's off the grid, such
// as the label of a legend, moves as the nearest part of the grid's edge does.
inline fn Warp.shift_at(self, place: Point) -> Point {
  (x, right) = split(place.x, @frame.width)
  (y, up) = split(place.y, @frame.height)
  below = y * (@frame.width + 1) + x
  above = below + @frame.width + 1
  blend(
    blend(@shifts[below], @shifts[below + 1], right),
    blend(@shifts[above], @shifts[above + 1], right),
    up,
  )
}

// Returns the nearest cell to a position, and how far into that cell it is, from 0 to 1.
fn split(position: F64, cells: Size) -> (Int, F64) {
  require cells > 0

  cell = position.to_int_clamped(0, cells - 1)
  (cell, (position - F64(cell)).clamp(0.0, 1.0))
}

fn blend(a: Point, b: Point, part: F64) -> Point {
  Point { x: a.x + (b.x - a.x) * part, y: a.y + (b.y - a.y) * part }
}
