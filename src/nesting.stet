// Finds rings that have passed all the way through a border, so that no edges cross to show it.

import ./corners { are_one_corner }
import ./geometry { Bounds, Point, Ring, turn }
import ./joining { joins }

// Returns the regions on both sides of each ring that has passed wholly into or out of another.
pub fn renested_regions(before: [Point], after: [Point], rings: [Ring], slack: F64) -> Set<Int> {
  proved require every ring in rings { ring.is_within(before.size) and ring.is_within(after.size) }

  // If all of a ring has changed sides then its first vertex has, and that's quick to find.
  (was, now) = (nestings(before, rings), nestings(after, rings))
  var regions = Set<Int>()
  for (i, j) in was.difference(now).union(now.difference(was)) {
    (inner, outer) = (rings[i], rings[j])
    (start, end) = if was.has((i, j)) { (before, after) } else { (after, before) }
    if is_all_on(:inside, inner, outer, start, slack)
        and is_all_on(:outside, inner, outer, end, slack) {
      regions.extend([inner.region, outer.region])
    }
  }

  regions
}

// Returns each pair of indexes for which the first ring begins inside the second. One that begins
// on the other's border may be counted either way.
fn nestings(points: [Point], rings: [Ring]) -> Set<(Int, Int)> {
  proved require every ring in rings { ring.is_within(points.size) }

  claim are_indexes(result, rings.size)

  var starts = List<(Point, Int)>(), pairs = Set<(Int, Int)>()
  for i, ring in rings { starts.push((ring.outline(points).first() else continue, i)) }
  starts.sort_by(((point, _)) => point.y)

  prove every start in starts { 0 <= start.1 < rings.size }
  for j, ring in rings {
    outline = ring.outline(points)
    bounds = Bounds.around(outline) else continue
    var from = outline.last() else continue
    for to in outline {
      lowest = starts.partition_point(((point, _)) => point.y < min(from.y, to.y))
      for (point, i) in starts[lowest..] {
        if point.y >= max(from.y, to.y) { break }
        if bounds.overlaps(Bounds.of(point)) and passes_right_of(from, to, point) {
          if not pairs.swap_remove((i, j)) { pairs.add((i, j)) }
        }
      }

      from = to
    }
  }

  pairs
}

spec fn are_indexes(pairs: Set<(Int, Int)>, size: Int) -> Bool {
  every pair in pairs { 0 <= pair.0 < size and 0 <= pair.1 < size }
}

type Side = inside | outside | border

// A ring that only hugs the other's border, as an enclave does its hole, is on neither side.
fn is_all_on(side: Side, inner: Ring, outer: Ring, points: [Point], slack: F64) -> Bool {
  proved require inner.is_within(points.size) and outer.is_within(points.size)

  border = outer.outline(points)
  inner.outline(points).all(point => side_of(point, border) == side)
    and inner.outline(points).any(point => is_clear(point, border, slack))
}

fn is_clear(point: Point, outline: [Point], slack: F64) -> Bool {
  var from = outline.last() else return true
  for to in outline {
    if are_one_corner(point, to, slack) or joins(point, from, to, slack) { return false }
    from = to
  }

  true
}

fn side_of(point: Point, outline: [Point]) -> Side {
  var from = outline.last() else return :outside
  var is_inside = false
  for to in outline {
    if Bounds.of(from).including(to).overlaps(Bounds.of(point)) and turn(from, to, point) == 0.0 {
      return :border
    }

    if passes_right_of(from, to, point) { is_inside = not is_inside }
    from = to
  }

  if is_inside { :inside } else { :outside }
}

// A point is inside an outline if an odd number of its edges do this.
fn passes_right_of(from: Point, to: Point, point: Point) -> Bool {
  (from.y > point.y) != (to.y > point.y) and (turn(from, to, point) > 0.0) == (to.y > from.y)
}
