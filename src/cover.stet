// Measures the ground that a region covers when it's drawn. Adding up its rings' signed areas isn't
// enough, since a ring can be twisted into loops that cancel, and a hole can slip out of its land.

import ./geometry { Point }

pub data Outline { points: List<Point>, is_hole: Bool, region: Int = 0 }

// An edge that isn't level. `direction` is 1 if its outline goes up it, and -1 if it goes down.
data SweptEdge { low: Point, high: Point, outline: Size, direction: Int where -1 <= it <= 1 }

// A sweep slows down faster than its edges grow in number, so more than this many are cut in two.
const max_swept = 128

// This is far more halvings than a real map needs, and what's left after them is swept as it is.
const max_cuts = 64

// Returns the area that more of one region's land outlines than its holes wind around.
pub fn covered_area(outlines: [Outline]) -> F64 {
  // Measuring from a vertex keeps the digits of a small region that's far from the origin.
  origin = outlines.first()?.points.first() else return 0.0
  area_under(1, measured_from(origin, outlines))
}

pub fn measured_from(origin: Point, outlines: [Outline]) -> List<Outline> {
  outlines.map(outline => Outline {
    ..outline,
    points: outline.points.map(point => point.minus(origin)),
  })
}

// Returns the area that at least this many regions cover.
pub fn area_under(layers: Int, take outlines: List<Outline>) -> F64 {
  var area = 0.0
  for_each_part(outlines, part => { area += swept_area(part, layers) })
  area
}

// Cuts the plane into parts that are quick to sweep.
pub fn for_each_part(take outlines: List<Outline>, visit: fn([Outline])) {
  var parts: List<List<Outline>> = [outlines]
  for _ in 0..max_cuts {
    for whole in replace(edit parts, []) {
      match useful_halves(whole) {
        some(cut) => parts.extend([cut.low, cut.high])
        none => visit(whole)
      }
    }
  }

  for rest in parts { visit(rest) }
}

// Returns none if the outlines are small, or most of their edges would be in both halves.
fn useful_halves(outlines: [Outline]) -> Halves? {
  if vertex_count(outlines) <= F64(max_swept) { return none }

  (by_x, by_y) = (halves(outlines, :x), halves(outlines, :y))
  best = if by_x.work() < by_y.work() { by_x } else { by_y }
  if best.work() < work(outlines) { best } else { none }
}

fn vertex_count(outlines: [Outline]) -> F64 { outlines.sum(outline => F64(outline.points.size)) }

// At worst, each pair of edges crosses, and each crossing makes a band that they all pass through.
fn work(outlines: [Outline]) -> F64 { vertex_count(outlines).powi(3) }

type Axis = x | y

fn Axis.of(self, point: Point) -> F64 {
  if self is :x { point.x } else { point.y }
}

data Halves { low: List<Outline>, high: List<Outline> }

fn Halves.work(self) -> F64 { work(@low) + work(@high) }

// Cuts outlines at the mean of their vertices. On its own side of the cut, each half winds around
// just what the whole did.
fn halves(outlines: [Outline], axis: Axis) -> Halves {
  cut = outlines.sum(outline => outline.points.sum(point => axis.of(point)))
    / vertex_count(outlines)
  var parts = Halves { low: [], high: [] }, low = List<Point>(), high = List<Point>()
  for outline in outlines {
    var from = outline.points.last() else continue
    low.clear()
    high.clear()
    for to in outline.points {
      (start, end) = (axis.of(from) - cut, axis.of(to) - cut)
      if start < 0.0 < end or end < 0.0 < start {
        crossing = from.toward(to, start / (start - end))
        low.push(crossing)
        high.push(crossing)
      }

      if end <= 0.0 { low.push(to) }
      if end >= 0.0 { high.push(to) }
      from = to
    }

    if low.size >= 3 { parts.low.push(Outline { ..outline, points: low }) }

    if high.size >= 3 { parts.high.push(Outline { ..outline, points: high }) }
  }

  parts
}

// The same as `area_under`, for outlines that won't be cut any further.
pub fn swept_area(outlines: [Outline], layers: Int = 1) -> F64 {
  edges = edges_of(outlines)
  heights = heights_of(edges)
  firsts = firsts_of(outlines)
  var counts = Counts {
    windings: List.filled(outlines.size, 0),
    depths: List.filled(outlines.size, 0),
  }

  // Between two heights no edge begins, ends or crosses another, so the land is a row of
  // trapezoids.
  var area = 0.0, next = 0, active = List<SweptEdge>()
  for i in 1..heights.size {
    invariant every edge in active { edge.outline < outlines.size }

    (bottom, top) = (heights[i - 1], heights[i])
    active.retain(edge => edge.high.y > bottom)
    while next < edges.size and edges[next].low.y <= bottom {
      active.push(edges[next])
      next += 1
    }

    middle = (bottom + top) / 2.0
    active.sort_by(edge => edge.x_at(middle))
    area += (top - bottom) * covered_width(active, middle, layers, outlines, firsts, edit counts)
  }

  area
}

// Returns, for each outline, the index of the first one of its region.
fn firsts_of(outlines: [Outline]) -> List<Size> {
  claim result.size == outlines.size and every first in result { first < outlines.size }

  var seen = Map<Int, Size>(), firsts = List<Size>()
  for i, outline in outlines { firsts.push(seen.get_or_insert(outline.region, i)) }
  firsts
}

// Room to count each outline's turns. The first outline of each region also has the region's depth,
// which is how many more of its land outlines than holes wind around a point.
data Counts { windings: List<Int>, depths: List<Int> }

// Takes the edges that cross a height, from left to right.
fn covered_width(
  edges: [SweptEdge],
  y: F64,
  layers: Int,
  outlines: [Outline],
  firsts: [Size],
  edit counts: Counts,
) -> F64 {
  proved require counts.windings.size == outlines.size and counts.depths.size == outlines.size
  proved require firsts.size == outlines.size and every first in firsts { first < outlines.size }
  proved require every edge in edges { edge.outline < outlines.size }

  edit windings = counts.windings[..]
  edit depths = counts.depths[..]
  windings.fill(0)
  depths.fill(0)
  var width = 0.0, left = 0.0, regions = 0
  for edge in edges {
    x = edge.x_at(y)
    if regions >= layers { width += x - left }
    left = x

    (first, was) = (firsts[edge.outline], windings[edge.outline])
    windings[edge.outline] += edge.direction
    if was != 0 and windings[edge.outline] != 0 { continue }

    if depths[first] > 0 { regions -= 1 }
    depths[first] += if (was == 0) == outlines[edge.outline].is_hole { -1 } else { 1 }
    if depths[first] > 0 { regions += 1 }
  }

  width
}

// Returns the edges in the order of their lower ends.
fn edges_of(outlines: [Outline]) -> List<SweptEdge> {
  claim every edge in result { edge.outline < outlines.size }

  var edges = List<SweptEdge>()
  for i, outline in outlines {
    var from = outline.points.last() else continue
    for to in outline.points {
      if from.y < to.y {
        edges.push(SweptEdge { low: from, high: to, outline: i, direction: 1 })
      }

      if from.y > to.y {
        edges.push(SweptEdge { low: to, high: from, outline: i, direction: -1 })
      }

      from = to
    }
  }

  edges.sort_by(edge => edge.low.y)
  edges
}

// Returns, in order, each height at which an edge begins, ends or crosses another.
fn heights_of(edges: [SweptEdge]) -> List<F64> {
  var heights = List<F64>()
  for i, edge in edges {
    heights.extend([edge.low.y, edge.high.y])
    for other in edges[i + 1..] {
      if other.low.y >= edge.high.y { break }

      (bottom, top) = (other.low.y, min(edge.high.y, other.high.y))
      (start, end) = (edge.x_at(bottom) - other.x_at(bottom), edge.x_at(top) - other.x_at(top))
      if start < 0.0 < end or end < 0.0 < start {
        heights.push(bottom + (top - bottom) * (start / (start - end)))
      }
    }
  }

  heights.sort()
  heights.dedup()
  heights
}

fn SweptEdge.x_at(self, y: F64) -> F64 {
  @low.x + (@high.x - @low.x) * ((y - @low.y) / (@high.y - @low.y))
}
