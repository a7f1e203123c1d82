// Measures the ground that one region covers when it's drawn, and the ground that each two regions
// share. Adding up signed areas isn't enough, since a ring can be twisted into loops that cancel,
// and a hole can slip out of its land.

import ./geometry { Bounds, Point, around_all }
import ./sweep { Ground, Outline, swept_area }

// A sweep slows down faster than its edges grow in number, so more than this many are cut in two.
const max_swept = 128

// This is far more halvings than a real map needs, and what's left after them is swept as it is.
const max_cuts = 64

// Takes the outlines of one region, and returns the area that it covers.
pub fn covered_area(outlines: [Outline]) -> F64 {
  // Measuring from a vertex keeps the digits of a small region that's far from the origin.
  origin = outlines.first()?.points.first() else return 0.0
  area_of(:covered, measured_from(origin, outlines))
}

// Two regions, with the lower one first.
pub type Pair = (Int, Int)

// Returns the area that each two regions both cover. A pair that's left out shares none.
pub fn shared_areas(outlines: [Outline]) -> Map<Pair, F64> {
  var areas = Map<Pair, F64>()
  Bounds { low, high } = bounds_of(outlines) else return areas

  // Each vertex is at least as near to this as to 0, so no small region loses its digits.
  origin = Point { x: min(max(0.0, low.x), high.x), y: min(max(0.0, low.y), high.y) }
  for_each_part(measured_from(origin, outlines), part => {
    pieces = pieces_of(part)
    if pieces.size < 2 { return }

    // Nearly every part of a map has no overlap at all, which one sweep shows.
    shared = swept_area(:shared, part)
    if pieces.all(piece => shared <= trace_of_rounding(piece.bounds)) { return }

    for i, one in pieces {
      for other in pieces[i + 1..] {
        if other.bounds.low.x >= one.bounds.high.x { break }
        common = one.bounds.shared_with(other.bounds) else continue
        pair = (min(one.region, other.region), max(one.region, other.region))
        area = area_of(:shared, copy one.outlines + other.outlines)
        if area > trace_of_rounding(common) { areas.get_or_insert(pair, 0.0) += area }
      }
    }
  })

  areas
}

// What one region has in a part of the map.
data Piece { region: Int, outlines: List<Outline>, bounds: Bounds }

// Returns them from left to right.
fn pieces_of(part: [Outline]) -> List<Piece> {
  var pieces = List<Piece>()
  for region, outlines in take part.group_by(outline => outline.region) {
    bounds = bounds_of(outlines) else continue
    pieces.push(Piece { region, outlines, bounds })
  }

  pieces.sort_by(piece => piece.bounds.low.x)
  pieces
}

fn bounds_of(outlines: [Outline]) -> Bounds? {
  around_all(outlines.filter_map(outline => Bounds.around(outline.points)))
}

// Returns the area that measuring could find between two regions that only touch in a rectangle.
fn trace_of_rounding(common: Bounds) -> F64 {
  (farthest, extent) = (common.farthest(), common.extent())
  2.0 * F64.epsilon() * (farthest.x * extent.y + farthest.y * extent.x)
}

fn measured_from(origin: Point, outlines: [Outline]) -> List<Outline> {
  outlines.map(outline => Outline {
    ..outline,
    points: outline.points.map(point => point.minus(origin)),
  })
}

fn area_of(ground: Ground, take outlines: List<Outline>) -> F64 {
  var area = 0.0
  for_each_part(outlines, part => { area += swept_area(ground, part) })
  area
}

// Cuts the plane into parts that are quick to sweep.
fn for_each_part(take outlines: List<Outline>, visit: fn([Outline])) {
  var parts: List<List<Outline>> = [outlines]
  for _ in 0..max_cuts {
    for whole in replace(edit parts, []) {
      match useful_halves(whole) {
        some(cut) => parts.extend([cut.low, cut.high])
        none => visit(whole)
      }
    }
  }

  for rest in parts { visit(rest) }
}

// Returns none if the outlines are small, or most of their edges would be in both halves.
fn useful_halves(outlines: [Outline]) -> Halves? {
  if vertex_count(outlines) <= F64(max_swept) { return none }

  (by_x, by_y) = (halves(outlines, :x), halves(outlines, :y))
  best = if by_x.work() < by_y.work() { by_x } else { by_y }
  if best.work() < work(outlines) { best } else { none }
}

fn vertex_count(outlines: [Outline]) -> F64 { outlines.sum(outline => F64(outline.points.size)) }

// At worst, each pair of edges crosses, and each crossing makes a band that they all pass through.
fn work(outlines: [Outline]) -> F64 { vertex_count(outlines).powi(3) }

type Axis = x | y

fn Axis.of(self, point: Point) -> F64 {
  if self is :x { point.x } else { point.y }
}

data Halves { low: List<Outline>, high: List<Outline> }

fn Halves.work(self) -> F64 { work(@low) + work(@high) }

// Cuts outlines at the mean of their vertices. On its own side of the cut, each half winds around
// just what the whole did.
fn halves(outlines: [Outline], axis: Axis) -> Halves {
  cut = outlines.sum(outline => outline.points.sum(point => axis.of(point)))
    / vertex_count(outlines)
  var parts = Halves { low: [], high: [] }, low = List<Point>(), high = List<Point>()
  for outline in outlines {
    var from = outline.points.last() else continue
    low.clear()
    high.clear()
    for to in outline.points {
      (start, end) = (axis.of(from) - cut, axis.of(to) - cut)
      if start < 0.0 < end or end < 0.0 < start {
        crossing = from.toward(to, start / (start - end))
        low.push(crossing)
        high.push(crossing)
      }

      if end <= 0.0 { low.push(to) }
      if end >= 0.0 { high.push(to) }
      from = to
    }

    if low.size >= 3 { parts.low.push(Outline { ..outline, points: low }) }

    if high.size >= 3 { parts.high.push(Outline { ..outline, points: high }) }
  }

  parts
}
