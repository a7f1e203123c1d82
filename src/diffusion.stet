// Lets density spread over a grid, a stride at a time, and says how far that carries each corner.
//
// A stride is implicit, and is solved along the rows and then the columns. So it can be of any
// length, costs the same for each cell, keeps every density positive, and loses no mass at the
// walls.

import ./frame { GridSide }
import ./geometry { Point }

pub type Diffusion {
  pub readonly width: GridSide,
  pub readonly height: GridSide,
  // Each cell's density, row by row.
  pub readonly density: List<F64>,
  // The densities that the proposed stride would leave, if it only spread along the rows, only
  // along the columns, or along both.
  by_rows: List<F64>,
  by_columns: List<F64>,
  by_both: List<F64>,
  // How far the proposed stride would carry each corner, in cells, row by row.
  pub readonly shifts: List<Point>,
}
  claim @density.size == @width * @height and @by_both.size == @width * @height
  claim @by_rows.size == @width * @height and @by_columns.size == @width * @height
  claim @shifts.size == (@width + 1) * (@height + 1)

// Every density has to be positive.
pub fn Diffusion.new(width: GridSide, height: GridSide, take density: List<F64>) -> Diffusion {
  require density.size == width * height

  Diffusion {
    width,
    height,
    density,
    by_rows: List.filled(width * height, 0.0),
    by_columns: List.filled(width * height, 0.0),
    by_both: List.filled(width * height, 0.0),
    shifts: List.filled((width + 1) * (height + 1), Point { x: 0.0, y: 0.0 }),
  }
}

// Works out the shifts of a stride, without taking it. In a time of t, density spreads by about the
// square root of 2t cells.
pub fn Diffusion.propose(edit self, time: F64) {
  along_rows = pivots(@width, time)
  along_columns = pivots(@height, time)
  for y in 0..@height {
    spread_row(@density.chunk(y, @width), edit @by_rows.chunk(y, @width), along_rows, time)
  }

  spread_columns(@density, edit @by_columns, @width, along_columns, time)
  spread_columns(@by_rows, edit @by_both, @width, along_columns, time)
  @find_shifts(time)
}

// Takes the stride that was last proposed.
pub fn Diffusion.accept(edit self) { swap(edit @density, edit @by_both) }

// Merges each block of four cells into one.
pub fn Diffusion.coarser(self) -> Diffusion {
  require @width % 2 == 0, @height % 2 == 0

  (width, height) = (@width / 2, @height / 2)
  var merged = List<F64>()
  for y in 0..height {
    invariant merged.size == y * width

    (below, above) = (@density.chunk(2 * y, @width), @density.chunk(2 * y + 1, @width))
    for x in 0..width {
      merged.push((below[2 * x] + below[2 * x + 1] + above[2 * x] + above[2 * x + 1]) / 4.0)
    }
  }

  Diffusion.new(width, height, merged)
}

// A corner moves by the mass that flows past it, divided by the density there. The flow is the mean
// of that for rows first and that for columns first, so that the map has no favored axis. Beyond a
// wall is a mirror image, so a corner on it can only slide along it.
fn Diffusion.find_shifts(edit self, time: F64) {
  for y in 0..=@height {
    (below, above) = (max(y - 1, 0) * @width, min(y, @height - 1) * @width)
    var left = @strip(below, above)
    for x in 0..=@width {
      column = min(x, @width - 1)
      right = @strip(below + column, above + column)
      speed = 2.0 * time / (left.mass + right.mass)
      @shifts[y * (@width + 1) + x] = Point {
        x: (left.level - right.level) * speed,
        y: (left.drop + right.drop) * speed,
      }

      left = right
    }
  }
}

// Sums over the two cells on one side of a corner, each at two stages of the stride. `level` drives
// the flow along a row, and `drop` is how much denser the lower cell is, which drives the flow up.
data Strip { mass: F64, level: F64, drop: F64 }

inline fn Diffusion.strip(self, below: Int, above: Int) -> Strip {
  after = @by_both[below] + @by_both[above]
  Strip {
    mass: @density[below] + @density[above] + after,
    level: @by_rows[below] + @by_rows[above] + after,
    drop: (@by_columns[below] - @by_columns[above]) + (@by_both[below] - @by_both[above]),
  }
}

// Along a line of cells, a stride solves new[i] + time * (2 new[i] - new[i - 1] - new[i + 1]) =
// old[i] by Gaussian elimination. Every line has the same pivots, and this returns their
// reciprocals.
fn pivots(cells: GridSide, time: F64) -> List<F64> {
  var inverses = List<F64>(), carried = 0.0
  for i in 0..cells {
    held = 1.0 + carried
    inverse = 1.0 / (if i == cells - 1 { held } else { held + time })
    inverses.push(inverse)
    carried = held * time * inverse
  }

  inverses
}

fn spread_row(from: [F64], edit to: [F64], inverses: [F64], time: F64) {
  require from.size == inverses.size, to.size == inverses.size

  var last = 0.0
  for x, inverse in inverses {
    last = from[x] * inverse + time * inverse * last
    to[x] = last
  }

  last = 0.0
  for x, inverse in reverse inverses {
    last = to[x] + time * inverse * last
    to[x] = last
  }
}

// Does as `spread_row` does, for all the columns side by side.
simd fn spread_columns(from: [F64], edit to: [F64], width: GridSide, inverses: [F64], time: F64) {
  var last = List.filled(width, 0.0)
  for y, inverse in inverses {
    source = from.chunk(y, width)
    edit row = to.chunk(y, width)
    for x in 0..width {
      last[x] = source[x] * inverse + time * inverse * last[x]
      row[x] = last[x]
    }
  }

  last.fill(0.0)
  for y, inverse in reverse inverses {
    edit row = to.chunk(y, width)
    for x in 0..width {
      last[x] = row[x] + time * inverse * last[x]
      row[x] = last[x]
    }
  }
}
