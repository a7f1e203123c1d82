// Finds regions that have come to cover the same ground. No edges need have come to cross for that,
// since borders can pass through each other at a vertex, or where they already crossed.

import ./cover { Pair, shared_areas }
import ./geometry { Point, Ring }
import ./regions { visible_areas }
import ./sweep { Outline }

// Two regions have come to overlap if they shared under the first of these fractions of the
// smaller one, and now share over the second.
const apart = 1e-5
const overlapping = 1e-3

// Returns both regions of each pair that has come to overlap.
pub fn overlapped_regions(
  before: [Point],
  after: [Point],
  rings: [Ring],
  region_count: Size,
) -> Set<Int> {
  proved require every ring in rings {
    ring.fits(before.size, region_count) and ring.is_within(after.size)
  }

  if after == before { return Set() }

  var now = fractions_of_smaller(after, rings, region_count)
  now.retain((_, fraction) => fraction > overlapping)
  was = fractions_of_smaller(before, rings_of(regions_of(now), rings), region_count)
  now.retain((pair, _) => (was.get(pair) else 0.0) < apart)
  regions_of(now)
}

fn regions_of(pairs: Map<Pair, F64>) -> Set<Int> {
  var regions = Set<Int>()
  for (one, other), _ in pairs { regions.extend([one, other]) }
  regions
}

fn rings_of(regions: Set<Int>, rings: [Ring]) -> List<Ring> {
  rings.filter(ring => regions.has(ring.region))
}

// Returns how much of the smaller region each pair shares. A pair that's left out shares nothing.
fn fractions_of_smaller(points: [Point], rings: [Ring], region_count: Size) -> Map<Pair, F64> {
  proved require every ring in rings { ring.fits(points.size, region_count) }

  shared = shared_areas(rings.map(ring => Outline.of(ring, points)))
  var areas = Map<Int, F64>(), fractions = Map<Pair, F64>()
  for region, area in visible_areas(points, rings_of(regions_of(shared), rings), region_count) {
    if area > 0.0 { areas[region] = area }
  }

  // A region that's flat has no area to share.
  for (one, other), area in shared {
    if areas.get(one) is some(first) and areas.get(other) is some(second) {
      fractions[(one, other)] = area / min(first, second)
    }
  }

  fractions
}
