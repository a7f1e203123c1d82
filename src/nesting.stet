// Finds rings that have passed all the way through a border, so that no edges cross to show it.

import ./beside { Side, is_beside, passes_right_of }
import ./corners { are_one_corner }
import ./geometry { Bounds, Point, Ring, turn }
import ./point_tree { PointTree }

// Returns the regions on both sides of each ring that has passed wholly into or out of another.
pub fn renested_regions(before: [Point], after: [Point], rings: [Ring], slack: F64) -> Set<Int> {
  proved require every ring in rings { ring.is_within(before.size) and ring.is_within(after.size) }

  escaped_regions(before, after, rings, slack).union(escaped_regions(after, before, rings, slack))
}

// The same, for the rings that are inside another on one map, and outside it on the other.
fn escaped_regions(start: [Point], end: [Point], rings: [Ring], slack: F64) -> Set<Int> {
  proved require every ring in rings { ring.is_within(start.size) and ring.is_within(end.size) }

  drawn = rings.filter(ring => ring.size > 0)
  firsts = PointTree.new(drawn.map(ring => start[ring.first]))
  var regions = Set<Int>()
  for outer in drawn {
    (was, now) = (outer.outline(start), outer.outline(end))
    var inners = firsts.within(Bounds.around(was) else continue).map(i => drawn[i])

    // If all of a ring has changed sides then its first vertex has, and that's quick to find.
    inners = first_on(:inside, inners, start, was, slack)
    inners = first_on(:outside, inners, end, now, slack)
    inners = all_on(:inside, inners, start, was, slack)
    inners = all_on(:outside, inners, end, now, slack)
    for inner in inners { regions.extend([inner.region, outer.region]) }
  }

  regions
}

// Where a point is, beside an outline, and whether it's farther from it than the slack.
data Place { side: Side = :outside, is_clear: Bool = true }

fn first_on(
  side: Side,
  rings: [Ring],
  points: [Point],
  outline: [Point],
  slack: F64,
) -> List<Ring> {
  proved require every ring in rings { ring.size > 0 and ring.is_within(points.size) }

  claim every ring in result { rings.has(ring) }

  places = places_of(rings.map(ring => points[ring.first]), outline, slack)
  var kept = List<Ring>()
  for i, ring in rings {
    if places[i].side == side { kept.push(ring) }
  }

  kept
}

// A ring that only hugs the outline, as an enclave does its hole, is on neither side.
fn all_on(side: Side, rings: [Ring], points: [Point], outline: [Point], slack: F64) -> List<Ring> {
  proved require every ring in rings { ring.is_within(points.size) }

  claim every ring in result { rings.has(ring) }

  var rest = places_of(rings.flat_map(ring => ring.outline(points).list()), outline, slack)
  var kept = List<Ring>()
  for ring in reverse rings {
    own = rest.split_off(max(rest.size - ring.size, 0))
    if own.all(place => place.side == side) and own.any(place => place.is_clear) { kept.push(ring) }
  }

  kept
}

// Goes around the outline once, and shows each edge only the points that are level with it.
fn places_of(points: [Point], outline: [Point], slack: F64) -> List<Place> {
  claim result.size == points.size

  var places = List.filled(points.size, Place {})
  if points.is_empty() { return places }

  by_height = List.filled_by(points.size, i => (points[i], i)).sorted_by(((point, _)) => point.y)
  var from = outline.last() else return places
  for k, to in outline {
    // A coarse step can round most edges to a point, and put many vertices there too.
    if to == from and k > 0 { continue }

    near = Bounds.of(from).including(to).widened(slack)
    lowest = by_height.partition_point(((point, _)) => point.y < near.low.y)
    for (point, i) in by_height[lowest..] {
      if point.y > near.high.y { break }

      // A rounded turn will do, since it's only wrong for a vertex that's within rounding of the
      // edge. Every vertex of a shared border is, and an exact turn is slow for just those.
      if passes_right_of(from, to, point, turn(from, to, point) > 0.0) { places[i].cross() }
      if near.overlaps(Bounds.of(point)) { places[i].look_at(point, from, to, slack) }
    }

    from = to
  }

  places
}

// A point is inside an outline if an odd number of its edges pass to its right.
fn Place.cross(edit self) {
  @side = match @side {
    :inside => :outside
    :outside => :inside
    :border => :border
  }
}

fn Place.look_at(edit self, point: Point, from: Point, to: Point, slack: F64) {
  if Bounds.of(from).including(to).overlaps(Bounds.of(point)) and turn(from, to, point) == 0.0 {
    @side = :border
  }

  if are_one_corner(point, to, slack) or is_beside(point, from, to, slack) { @is_clear = false }
}
