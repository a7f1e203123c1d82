// Says which regions are tangled. The flow never folds the plane, but an edge stays straight while
// the ground under it bends, so a long one can be overtaken by a border that was beside it.

part crossings

import ./beside { is_beside }
import ./corners { Cornered, are_one_corner }
import ./geometry { Bounds, Point, Ring, min_fill, signed_area, turn }
import ./nesting { renested_regions }
import ./overlaps { overlapped_regions }

// Returns the report's tangled regions, in order. They're those that have come to overlap, and
// those that have a tangled ring.
pub fn tangled_regions(
  before: [Point],
  after: [Point],
  rings: [Ring],
  region_count: Size,
) -> List<Int> {
  proved require every ring in rings {
    ring.fits(before.size, region_count) and ring.is_within(after.size)
  }

  // An overlap is judged by area, so every ring counts toward it, and no slack excuses it.
  overlapped = overlapped_regions(before, after, rings, region_count)
  cornered = Cornered.of(before, rings)
  overlapped.union(regions_with_tangled_rings(before, after, cornered)).keys().sorted()
}

// A ring is tangled if it has come to cross one, has flipped, or has passed wholly into or out of
// another. None of those counts if it's no deeper than the slack.
fn regions_with_tangled_rings(before: [Point], after: [Point], cornered: Cornered) -> Set<Int> {
  proved require every ring in cornered.rings {
    ring.is_within(before.size) and ring.is_within(after.size)
  }

  Cornered { rings, slack } = cornered
  regions_with_crossings(before, after, rings, slack)
    .union(flipped_regions(before, after, rings, slack))
    .union(renested_regions(before, after, rings, slack))
}

// Returns the regions with a ring that has turned inside out.
fn flipped_regions(before: [Point], after: [Point], rings: [Ring], slack: F64) -> Set<Int> {
  proved require every ring in rings { ring.is_within(before.size) and ring.is_within(after.size) }

  var regions = Set<Int>()
  for ring in rings {
    (was, now) = (winding(ring.outline(before), 0.0), winding(ring.outline(after), slack))
    if was * now < 0 { regions.add(ring.region) }
  }

  regions
}

// Returns the sign of an outline's area, or 0 if it's so thin that rounding could have chosen that,
// or is no thicker than the slack.
fn winding(outline: [Point], slack: F64) -> Int {
  extent = (Bounds.around(outline) else return 0).extent()
  noise = max(min_fill * extent.x * extent.y, slack * extent.x.hypot(extent.y))
  sign_beyond(noise, signed_area(outline))
}

fn sign_beyond(noise: F64, value: F64) -> Int {
  if value > noise { 1 } else if value < -noise { -1 } else { 0 }
}
