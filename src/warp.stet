// One step of the flow, which moves the corners of a grid's cells and carries points along. This is
// the only code that moves a point, and a step that could fold the grid can't be built.

import ./frame { Frame }
import ./geometry { Point, turn }

// The most that the two ends of a cell's side may move relative to each other, in cells, along
// either axis. Anything under a half keeps the cell from turning inside out.
pub const max_strain = 0.4

// `shifts` says how far each corner moves, in cells, row by row.
pub type Warp { frame: Frame, shifts: [Point] }

// A step was refused, and its strain says by how much it has to be shortened.
pub data TooLong { strain: F64 }

// Returns the step and its strain.
pub fn Warp.of(frame: Frame, shifts: [Point]) -> (Warp, F64) fails TooLong {
  require shifts.size == (frame.width + 1) * (frame.height + 1)

  var strain = 0.0
  for y in 0..frame.height {
    row = row_strain(shifts.chunk(y, frame.width + 1), shifts.chunk(y + 1, frame.width + 1))
    strain = max(strain, row)
  }

  if not strain <= max_strain { fail TooLong { strain } }
  (Warp { frame, shifts }, strain)
}

// Returns the largest strain in the row of cells between two rows of corners.
fn row_strain(below: [Point], above: [Point]) -> F64 {
  require above.size == below.size

  var strain = 0.0
  for x in 1..below.size {
    across = max(gap(below[x - 1], below[x]), gap(above[x - 1], above[x]))
    up = max(gap(below[x - 1], above[x - 1]), gap(below[x], above[x]))
    strain = max(strain, max(across, up))
  }

  strain
}

fn gap(a: Point, b: Point) -> F64 { max((b.x - a.x).abs(), (b.y - a.y).abs()) }

pub fn Warp.carry(self, edit points: [Point]) {
  // Each point keeps its place in the list, and where it goes depends only on where it was.
  claim every i, point in points { identical(point, @moved((old points)[i])) }

  for edit point in points { point = @moved(point) }
}

// Blends the shifts of the four corners around a point. One that's off the grid, such as the label
// of a legend, moves as the nearest part of the grid's edge does.
pub fn Warp.moved(self, point: Point) -> Point {
  place = @frame.locate(point)
  (x, right) = split(place.x, @frame.width)
  (y, up) = split(place.y, @frame.height)
  below = y * (@frame.width + 1) + x
  above = below + @frame.width + 1
  shift = blend(
    blend(@shifts[below], @shifts[below + 1], right),
    blend(@shifts[above], @shifts[above + 1], right),
    up,
  )

  Point { x: point.x + shift.x * @frame.cell, y: point.y + shift.y * @frame.cell }
}

// Returns the nearest cell to a position, and how far into that cell it is, from 0 to 1.
fn split(position: F64, cells: Size) -> (Int, F64) {
  require cells > 0

  cell = position.to_int_clamped(0, cells - 1)
  (cell, (position - F64(cell)).clamp(0.0, 1.0))
}

fn blend(a: Point, b: Point, part: F64) -> Point {
  Point { x: a.x + (b.x - a.x) * part, y: a.y + (b.y - a.y) * part }
}
