// Proves that the inside of a cell follows its corners, and so can't fold while they don't.
// Everything here is measured in cells.

part of warp

// Rounding grows with a shift, so these proofs need a limit. No corner crosses a wall, so even on
// the largest grid, a stride that's gentle enough to be taken stays well under this one.
const max_shift = 1e4

// A stride doesn't fold or collapse any part of a cell: of two places in it, the one that was
// mainly to the right of the other, or mainly above it, still is, by about a fifth as much or more.
pub proof fn cell_keeps_its_order(warp: Warp, x: Int, y: Int, from: Point, to: Point) {
  require every shift in warp.shifts { shift.x.abs() <= max_shift and shift.y.abs() <= max_shift }
  require warp.has_in_cell(x, y, from), warp.has_in_cell(x, y, to)

  spec (across, up) = (to.x - from.x, to.y - from.y)
  spec (first, second) = (warp.shift_at(from), warp.shift_at(to))
  claim if across >= up.abs() { across + (second.x - first.x) >= 0.19 * across - 1e-7 }
  claim if up >= across.abs() { up + (second.y - first.y) >= 0.19 * up - 1e-7 }

  (a, b) = (warp.corner(x, y), warp.corner(x + 1, y))
  (c, d) = (warp.corner(x, y + 1), warp.corner(x + 1, y + 1))
  (start, end) = (warp.inset(from), warp.inset(to))
  corners_are_gentle(warp, x, y)
  blends_its_corners(warp, x, y, from)
  blends_its_corners(warp, x, y, to)
  mix_four_changes_slowly(a.x, b.x, c.x, d.x, start, end)
  mix_four_changes_slowly(a.y, b.y, c.y, d.y, start, end)
  insets_are_as_far_apart(from.x, to.x, x, start.x, end.x)
  insets_are_as_far_apart(from.y, to.y, y, start.y, end.y)
  slow_change_keeps_order(across, up, end.x - start.x, end.y - start.y, second.x - first.x)
  slow_change_keeps_order(up, across, end.y - start.y, end.x - start.x, second.y - first.y)
}

// A place's shift is the blend of its own cell's four corners, by how far into that cell it is.
pub proof fn blends_its_corners(warp: Warp, x: Int, y: Int, place: Point) {
  require warp.has_in_cell(x, y, place)

  spec (a, b) = (warp.corner(x, y), warp.corner(x + 1, y))
  spec (c, d) = (warp.corner(x, y + 1), warp.corner(x + 1, y + 1))
  spec inset = warp.inset(place)
  claim is_inset(place.x, x, inset.x) and is_inset(place.y, y, inset.y)
  claim identical(warp.shift_at(place).x, mix_four(a.x, b.x, c.x, d.x, inset))
  claim identical(warp.shift_at(place).y, mix_four(a.y, b.y, c.y, d.y, inset))

  split_finds_cell(place.x, warp.frame.width, x)
  split_finds_cell(place.y, warp.frame.height, y)
}

spec fn Warp.has_in_cell(self, x: Int, y: Int, place: Point) -> Bool {
  0 <= x < @frame.width
    and 0 <= y < @frame.height
    and F64(x) <= place.x < F64(x + 1)
    and F64(y) <= place.y < F64(y + 1)
}

// Returns the shift of a corner of the grid.
spec fn Warp.corner(self, x: Int, y: Int) -> Point {
  @shifts.get(y * (@frame.width + 1) + x) else Point { x: F64.nan(), y: F64.nan() }
}

spec fn Warp.inset(self, place: Point) -> Point {
  Point { x: split(place.x, @frame.width).1, y: split(place.y, @frame.height).1 }
}

// Says that a position is that far into a cell.
spec fn is_inset(position: F64, cell: Int, part: F64) -> Bool {
  0 <= cell < 1 << 14
    and 0.0 <= position <= 16384.0
    and 0.0 <= part <= 1.0
    and (part - (position - F64(cell))).abs() <= 1e-11
}

spec fn mix(a: F64, b: F64, part: F64) -> F64 { a + (b - a) * part }

spec fn mix_four(a: F64, b: F64, c: F64, d: F64, inset: Point) -> F64 {
  mix(mix(a, b, inset.x), mix(c, d, inset.x), inset.y)
}

proof fn corners_are_gentle(warp: Warp, x: Int, y: Int) {
  require 0 <= x < warp.frame.width, 0 <= y < warp.frame.height

  spec (a, b) = (warp.corner(x, y), warp.corner(x + 1, y))
  spec (c, d) = (warp.corner(x, y + 1), warp.corner(x + 1, y + 1))
  claim is_gentle(a, b, c, d)
}

proof fn split_finds_cell(position: F64, cells: Size, cell: Int) {
  require 0 <= cell < cells <= 1 << 14, F64(cell) <= position < F64(cell + 1)

  claim split(position, cells).0 == cell
  claim is_inset(position, cell, split(position, cells).1)
}

proof fn insets_are_as_far_apart(from: F64, to: F64, cell: Int, start: F64, end: F64) {
  require is_inset(from, cell, start), is_inset(to, cell, end)

  claim (to - from).abs() <= 2.0 and (end - start).abs() <= 2.0
  claim ((end - start) - (to - from)).abs() <= 1e-10
}

proof fn slow_change_keeps_order(major: F64, minor: F64, long: F64, short: F64, change: F64) {
  require major.abs() <= 2.0, minor.abs() <= 2.0, long.abs() <= 2.0, short.abs() <= 2.0
  require (long - major).abs() <= 1e-10, (short - minor).abs() <= 1e-10
  require change.abs() <= max_strain * (long.abs() + short.abs()) + 1e-8

  claim if major >= minor.abs() { major + change >= 0.19 * major - 1e-7 }

  if major >= minor.abs() {
    prove long.abs() <= major + 1e-9
    prove short.abs() <= major + 1e-9
  }
}

proof fn mix_four_changes_slowly(a: F64, b: F64, c: F64, d: F64, start: Point, end: Point) {
  require a.abs() <= max_shift, b.abs() <= max_shift, c.abs() <= max_shift, d.abs() <= max_shift
  require (b - a).abs() <= max_strain, (d - c).abs() <= max_strain
  require (c - a).abs() <= max_strain, (d - b).abs() <= max_strain
  require 0.0 <= start.x <= 1.0, 0.0 <= start.y <= 1.0, 0.0 <= end.x <= 1.0, 0.0 <= end.y <= 1.0

  spec change = mix_four(a, b, c, d, end) - mix_four(a, b, c, d, start)
  spec (across, up) = ((end.x - start.x).abs(), (end.y - start.y).abs())
  claim change.abs() <= max_strain * (across + up) + 1e-8
  claim change.abs() <= max_strain * (up + across) + 1e-8

  (low_start, high_start) = (mix(a, b, start.x), mix(c, d, start.x))
  (low_end, high_end) = (mix(a, b, end.x), mix(c, d, end.x))

  // Going across the cell changes the blend slowly along its bottom and its top, and so between.
  mix_changes_slowly(a, b, start.x, end.x)
  mix_changes_slowly(c, d, start.x, end.x)
  mixes_stay_close(low_start, high_start, low_end, high_end, start.y, max_strain * across + 2e-9)

  // So does going up it from there.
  mixes_stay_close(a, b, c, d, end.x, max_strain)
  mix_changes_slowly(low_end, high_end, start.y, end.y)
  changes_add_up(
    mix(low_start, high_start, start.y),
    mix(low_end, high_end, start.y),
    mix(low_end, high_end, end.y),
    across,
    up,
  )
}

proof fn changes_add_up(start: F64, turn: F64, end: F64, across: F64, up: F64) {
  require start.abs() <= 1e5, turn.abs() <= 1e5, end.abs() <= 1e5
  require 0.0 <= across <= 1.0, 0.0 <= up <= 1.0
  require (turn - start).abs() <= max_strain * across + 2e-9 + 1e-10
  require (end - turn).abs() <= max_strain * up + 2e-9

  claim (end - start).abs() <= max_strain * (across + up) + 1e-8
  claim (end - start).abs() <= max_strain * (up + across) + 1e-8
}

proof fn mix_changes_slowly(a: F64, b: F64, start: F64, end: F64) {
  require a.abs() <= 2e4, b.abs() <= 2e4, 0.0 <= start <= 1.0, 0.0 <= end <= 1.0
  require (b - a).abs() <= max_strain + 1e-9

  claim (mix(a, b, end) - mix(a, b, start)).abs() <= max_strain * (end - start).abs() + 2e-9
}

proof fn mixes_stay_close(a: F64, b: F64, c: F64, d: F64, part: F64, limit: F64) {
  require a.abs() <= 2e4, b.abs() <= 2e4, c.abs() <= 2e4, d.abs() <= 2e4, 0.0 <= part <= 1.0
  require 0.0 <= limit <= 1.0, (c - a).abs() <= limit, (d - b).abs() <= limit

  claim (mix(c, d, part) - mix(a, b, part)).abs() <= limit + 1e-10
}
