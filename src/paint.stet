// Paints the regions' densities onto a grid. Each cell gets the exact part of it that a region
// covers, so even a town that's smaller than a cell has its full weight.

import ./frame { Frame, GridSide, off_the_grid }
import ./geometry { Point, Ring, signed_area }

// Returns each cell's density, row by row. The sea's is 1.
pub fn paint(frame: Frame, points: [Point], rings: [Ring], densities: [F64]) -> List<F64> {
  proved require every ring in rings { ring.fits(points.size, densities.size) }

  claim result.size == frame.width * frame.height

  // An edge only records how the density changes across it, and then each row adds those up.
  var cells = List.filled(frame.width * frame.height, 0.0)
  for ring in rings {
    outline = ring.outline(points)
    last = outline.last() else continue
    excess = densities[ring.region] - 1.0
    weight = if (signed_area(outline) > 0.0) == ring.is_hole { excess } else { -excess }
    var from = frame.locate(last)
    for point in outline {
      to = frame.locate(point)
      add_edge(edit cells, frame.width, frame.height, from, to, weight)
      from = to
    }
  }

  for y in 0..frame.height {
    var density = 1.0
    for edit cell in cells.chunk(y, frame.width) {
      density += cell
      cell = density
    }
  }

  cells
}

// Cuts an edge into a piece for each row. The density rises by `weight` to the right of an edge
// that goes up, and falls by that much to the right of one that goes down.
fn add_edge(
  edit changes: [F64],
  width: GridSide,
  height: GridSide,
  from: Point,
  to: Point,
  weight: F64,
) {
  require changes.size == width * height

  if from.y == to.y { return }

  (low, high, rise) = if from.y < to.y { (from, to, weight) } else { (to, from, -weight) }
  (first, last) = (cell_of(low.y, height), cell_of(high.y, height))
  var start = low
  for y in first..last {
    top = F64(y + 1)
    end = Point { x: low.x + (high.x - low.x) * ((top - low.y) / (high.y - low.y)), y: top }
    add_piece(edit changes.chunk(y, width), start.x, end.x, rise * (end.y - start.y))
    start = end
  }

  add_piece(edit changes.chunk(last, width), start.x, high.x, rise * (high.y - start.y))
}

// Spreads a change evenly along a row, between two positions.
fn add_piece(edit row: [F64], from: F64, to: F64, change: F64) {
  (left, right) = (min(from, to), max(from, to))
  (first, last) = (cell_of(left, row.size - 1), cell_of(right, row.size - 1))
  for x in first..=last {
    (start, end) = (max(left, F64(x)), min(right, F64(x + 1)))
    part = if first == last { change } else { change * ((end - start) / (right - left)) }
    uncovered = (start + end) / 2.0 - F64(x)
    row[x] += part * (1.0 - uncovered)
    row[x + 1] += part * uncovered
  }
}

fn cell_of(position: F64, cells: Int) -> Int {
  claim 0 <= result < cells

  cell = position.to_int(0, 1 << 14) else off_the_grid()
  if cell >= cells { off_the_grid() }
  cell
}
