// Finds regions that have come to cover the same ground. No edges need have come to cross for that,
// since borders can pass through each other at a vertex, or where they already crossed.

import ./cover { area_of, for_each_part, measured_from }
import ./geometry { Bounds, Point, Ring, around_all }
import ./regions { visible_areas }
import ./sweep { Outline, swept_area }

// Two regions have come to overlap if they shared under the first of these parts of the smaller
// one, and now share over the second.
const apart = 1e-5
const overlapping = 1e-3

// Two regions, with the lower one first.
type Pair = (Int, Int)

// Returns both regions of each pair that has come to overlap.
pub fn overlapped_regions(
  before: [Point],
  after: [Point],
  rings: [Ring],
  region_count: Size,
) -> Set<Int> {
  proved require every ring in rings {
    ring.fits(before.size, region_count) and ring.is_within(after.size)
  }

  if after == before { return Set() }

  var now = overlaps(after, rings, region_count)
  now.retain((_, part) => part > overlapping)
  was = overlaps(before, rings_of(regions_of(now), rings), region_count)
  now.retain((pair, _) => (was.get(pair) else 0.0) < apart)
  regions_of(now)
}

fn regions_of(pairs: Map<Pair, F64>) -> Set<Int> {
  var regions = Set<Int>()
  for (one, other), _ in pairs { regions.extend([one, other]) }
  regions
}

fn rings_of(regions: Set<Int>, rings: [Ring]) -> List<Ring> {
  rings.filter(ring => regions.has(ring.region))
}

// Returns how much of the smaller region each pair shares. A pair that's left out shares nothing.
fn overlaps(points: [Point], rings: [Ring], region_count: Size) -> Map<Pair, F64> {
  proved require every ring in rings { ring.fits(points.size, region_count) }

  shared = shared_areas(rings.map(ring => Outline.of(ring, points)))
  var areas = Map<Int, F64>(), parts = Map<Pair, F64>()
  for region, area in visible_areas(points, rings_of(regions_of(shared), rings), region_count) {
    if area > 0.0 { areas[region] = area }
  }

  // A region that's flat has no area to share.
  for (one, other), area in shared {
    if areas.get(one) is some(first) and areas.get(other) is some(second) {
      parts[(one, other)] = area / min(first, second)
    }
  }

  parts
}

// Returns the area that each two regions both cover.
fn shared_areas(outlines: [Outline]) -> Map<Pair, F64> {
  var areas = Map<Pair, F64>()
  Bounds { low, high } = bounds_of(outlines) else return areas

  // Each vertex is at least as near to this as to 0, so no small region loses its digits.
  origin = Point { x: min(max(0.0, low.x), high.x), y: min(max(0.0, low.y), high.y) }
  for_each_part(measured_from(origin, outlines), part => {
    pieces = pieces_of(part)
    if pieces.size < 2 { return }

    // Nearly every part of a map has no overlap at all, which one sweep shows.
    doubled = swept_area(:shared, part)
    if pieces.all(piece => doubled <= trace_of_rounding(piece.bounds)) { return }

    for i, one in pieces {
      for other in pieces[i + 1..] {
        if other.bounds.low.x >= one.bounds.high.x { break }
        common = one.bounds.shared_with(other.bounds) else continue
        pair = (min(one.region, other.region), max(one.region, other.region))
        area = area_of(:shared, copy one.outlines + other.outlines)
        if area > trace_of_rounding(common) { areas.get_or_insert(pair, 0.0) += area }
      }
    }
  })

  areas
}

// What one region has in a part of the map.
data Piece { region: Int, outlines: List<Outline>, bounds: Bounds }

// Returns them from left to right.
fn pieces_of(part: [Outline]) -> List<Piece> {
  var pieces = List<Piece>()
  for region, outlines in take part.group_by(outline => outline.region) {
    bounds = bounds_of(outlines) else continue
    pieces.push(Piece { region, outlines, bounds })
  }

  pieces.sort_by(piece => piece.bounds.low.x)
  pieces
}

fn bounds_of(outlines: [Outline]) -> Bounds? {
  around_all(outlines.filter_map(outline => Bounds.around(outline.points)))
}

// Returns the area that measuring could find between two regions that only touch in a rectangle.
fn trace_of_rounding(common: Bounds) -> F64 {
  (farthest, extent) = (common.farthest(), common.extent())
  2.0 * F64.epsilon() * (farthest.x * extent.y + farthest.y * extent.x)
}
