// Points, and the closed outlines that run through them.

import math { exact_dot }

pub data Point { x: F64, y: F64 }

pub fn Point.minus(self, other: Point) -> Point { Point { x: @x - other.x, y: @y - other.y } }

pub fn Point.distance(self, other: Point) -> F64 { (other.x - @x).hypot(other.y - @y) }

pub fn Point.toward(self, other: Point, part: F64) -> Point {
  Point { x: @x + (other.x - @x) * part, y: @y + (other.y - @y) * part }
}

// Floats can't be keys, so this holds the bits of a point's coordinates.
pub type PointKey = (u64, u64)

// Points that are equal have the same key. Adding 0 turns -0 into 0, and changes nothing else.
pub fn Point.key(self) -> PointKey { ((@x + 0.0).bits(), (@y + 0.0).bits()) }

pub fn Point.of_key(key: PointKey) -> Point {
  Point { x: F64.from_bits(key.0), y: F64.from_bits(key.1) }
}

// One closed outline, which is `size` vertices in a row, beginning at `first`. It may wind either
// way, and may repeat its first vertex at its end. Two rings may use the same vertices, as an
// enclave and the hole around it do.
pub data Ring {
  first: Int,
  size: Int,
  // The index of the value of the region that it belongs to.
  region: Int,
  // Whether it's cut out of its region, as a lake or an enclave is.
  is_hole: Bool = false,
}

pub fn Ring.is_within(self, point_count: Size) -> Bool {
  0 <= @first <= point_count and 0 <= @size <= point_count - @first
}

pub fn Ring.fits(self, point_count: Size, region_count: Size) -> Bool {
  0 <= @region < region_count and @is_within(point_count)
}

pub fn Ring.outline(self, points: [Point]) -> [Point] {
  proved require @is_within(points.size)

  points[@first..@first + @size]
}

// Returns true if an outline has fewer than three different vertices. Identical vertices move
// together, so it can never come to enclose anything.
pub fn is_collapsed(outline: [Point]) -> Bool {
  first = outline.first() else return true
  second = outline.first_where(point => point != first) else return true
  outline.all(point => point == first or point == second)
}

// Rounding can give some area to an outline that encloses nothing. So an area is only trusted if it
// fills this much of the rectangle around it, which is far more than rounding could.
pub const min_fill = 1e-9

// Returns an outline's area, which is negative if it turns from the y axis toward the x axis.
pub fn signed_area(outline: [Point]) -> F64 {
  // Measuring from a vertex keeps the digits of a small outline that's far from the origin.
  start = outline.first() else return 0.0
  var twice_area = 0.0
  for i in 2..outline.size { twice_area += turn(start, outline[i - 1], outline[i]) }
  twice_area / 2.0
}

// Returns twice a triangle's signed area, whose sign says which side of the line a-b has c.
pub fn turn(a: Point, b: Point, c: Point) -> F64 {
  (b.x - a.x) * (c.y - a.y) - (b.y - a.y) * (c.x - a.x)
}

// Returns the sign that `turn` would have with no rounding, so it's 0 just when c is on the line.
pub fn exact_turn(a: Point, b: Point, c: Point) -> Int {
  claim -1 <= result <= 1

  (left, right) = ((b.x - a.x) * (c.y - a.y), (b.y - a.y) * (c.x - a.x))
  var area = left - right
  if area.abs() <= 4.0 * F64.epsilon() * (left.abs() + right.abs()) + F64.smallest_normal() {
    (x, y) = (magnified([a.x, b.x, c.x]), magnified([a.y, b.y, c.y]))
    area = exact_dot([x[0], x[1], x[2], -x[1], -x[2], -x[0]], [y[1], y[2], y[0], y[0], y[1], y[2]])
  }

  if area > 0.0 { 1 } else if area < 0.0 { -1 } else { 0 }
}

// Scales by a power of two, which loses no digits, so that a tiny area isn't rounded to 0.
fn magnified(values: [F64; 3]) -> [F64; 3] {
  (_, exponent) = max(values[0].abs(), max(values[1].abs(), values[2].abs())).frexp()
  shift = 500 - exponent
  [values[0].ldexp(shift), values[1].ldexp(shift), values[2].ldexp(shift)]
}

// The smallest upright rectangle around some points.
pub data Bounds { low: Point, high: Point }

pub fn Bounds.of(point: Point) -> Bounds { Bounds { low: point, high: point } }

pub fn Bounds.around(points: [Point]) -> Bounds? {
  var bounds = Bounds.of(try points.first())
  for point in points { bounds = bounds.including(point) }
  bounds
}

pub fn Bounds.including(self, point: Point) -> Bounds {
  Bounds {
    low: Point { x: min(@low.x, point.x), y: min(@low.y, point.y) },
    high: Point { x: max(@high.x, point.x), y: max(@high.y, point.y) },
  }
}

pub fn Bounds.joined(self, other: Bounds) -> Bounds { @including(other.low).including(other.high) }

pub fn around_all(boxes: [Bounds]) -> Bounds? {
  var whole = try boxes.first()
  for box in boxes { whole = whole.joined(box) }
  whole
}

// Returns none unless they share some area.
pub fn Bounds.shared_with(self, other: Bounds) -> Bounds? {
  low = Point { x: max(@low.x, other.low.x), y: max(@low.y, other.low.y) }
  high = Point { x: min(@high.x, other.high.x), y: min(@high.y, other.high.y) }
  if low.x < high.x and low.y < high.y { Bounds { low, high } } else { none }
}

// Returns the largest x and y in it, ignoring sign.
pub fn Bounds.farthest(self) -> Point {
  Point { x: max(-@low.x, @high.x), y: max(-@low.y, @high.y) }
}

pub fn Bounds.widened(self, margin: F64) -> Bounds {
  Bounds {
    low: Point { x: @low.x - margin, y: @low.y - margin },
    high: Point { x: @high.x + margin, y: @high.y + margin },
  }
}

pub fn Bounds.extent(self) -> Point { @high.minus(@low) }

pub fn Bounds.overlaps(self, other: Bounds) -> Bool {
  @low.x <= other.high.x
    and other.low.x <= @high.x
    and @low.y <= other.high.y
    and other.low.y <= @high.y
}

// Says that no point was added or lost, and that any two that were identical still are.
pub spec fn stay_joined(before: [Point], after: [Point]) -> Bool {
  after.size == before.size and every i in 0..before.size {
    every j in 0..before.size {
      if identical(before[i], before[j]) { identical(after[i], after[j]) }
    }
  }
}
