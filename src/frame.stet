// Lays a grid of square cells over a map, with some sea around it for regions to grow into.

import ./geometry { Bounds, Point, Ring }

// The number of cells along the longer side of a map.
pub type GridSize = Int where 16 <= it <= 8192

// The number of cells along one side of a grid, including its sea.
pub type GridSide = Int where 1 <= it <= 1 << 14

pub data Frame {
  width: GridSide,
  height: GridSide,
  // The side of a cell, in the map's units.
  cell: F64,
  // The map's lowest corner, and where that is on the grid. They're kept apart because the grid's
  // own corner could be lost to rounding, if the map is tiny and far from the origin.
  corner: Point,
  inset: Point,
}

// The rings have to enclose some area.
pub fn Frame.around(points: [Point], rings: [Ring], size: GridSize) -> Frame {
  proved require every ring in rings { ring.is_within(points.size) }
  proved require any ring in rings { ring.size > 0 }

  first = rings.first_where(ring => ring.size > 0) else never
  var bounds = Bounds.of(points[first.first])
  for ring in rings {
    for point in ring.outline(points) { bounds = bounds.including(point) }
  }

  Bounds { low, high } = bounds
  cell = max(high.x - low.x, high.y - low.y) / F64(size)
  across = (high.x - low.x) / cell
  up = (high.y - low.y) / cell
  width = side_with_sea(across, size)
  height = side_with_sea(up, size)
  inset = Point { x: (F64(width) - across) / 2.0, y: (F64(height) - up) / 2.0 }
  Frame { width, height, cell, corner: low, inset }
}

// Leaves a quarter of the map's length on each side, and rounds up so that it can be coarsened.
fn side_with_sea(land: F64, size: GridSize) -> GridSide {
  cells = land.round().to_int(0, size) else off_the_grid()
  (cells + size / 2).round_up(if size < 256 { 8 } else { 32 })
}

// A map that can be measured has an extent that's finite and not tiny, so rounding moves it by far
// less than the sea around it. The prover can't follow floats of such a range, so that's tested.
pub fn off_the_grid() -> never { panic("every ring is inside its frame") }

// Returns the same frame with cells that are twice as wide, if there's a whole number of those.
pub fn Frame.coarser(self) -> Frame? {
  if @width % 2 != 0 or @height % 2 != 0 { return none }

  inset = Point { x: @inset.x / 2.0, y: @inset.y / 2.0 }
  Frame { width: @width / 2, height: @height / 2, cell: @cell * 2.0, corner: @corner, inset }
}

// Returns where a point of the map is on the grid, in cells.
pub fn Frame.locate(self, point: Point) -> Point {
  scale = 1.0 / @cell
  Point { x: (point.x - @corner.x) * scale + @inset.x, y: (point.y - @corner.y) * scale + @inset.y }
}
