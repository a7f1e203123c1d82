// Outlines that several tests use, and slow ways to measure them.

import math { tau }
import ./geometry { Point, Ring }

pub fn at(x: F64, y: F64) -> Point { Point { x, y } }

// Returns a rectangle with a positive signed area, and `pieces` edges along each side.
pub fn rectangle(left: F64, bottom: F64, right: F64, top: F64, pieces: Size = 1) -> List<Point> {
  corners = [at(left, bottom), at(right, bottom), at(right, top), at(left, top)]
  var outline = List<Point>()
  for side, from in corners {
    to = corners[(side + 1) % 4]
    for piece in 0..pieces {
      part = F64(piece) / F64(pieces)
      outline.push(at(from.x + (to.x - from.x) * part, from.y + (to.y - from.y) * part))
    }
  }

  outline
}

data Side { ring: Int, from: Point, to: Point }

// Returns the area that's inside more land rings than holes of each of the rings' regions, with
// none of the library's code. It cuts the plane into upright strips in which no sides meet, and
// tries each gap between two sides.
pub fn area_in_strips(points: [Point], rings: [Ring]) -> F64 {
  sides = sides_of(points, rings)
  var cuts = sides.map(side => side.from.x), area = 0.0
  for i, one in sides {
    for other in sides[..i] {
      if one.crossing(other) is some(x) { cuts.push(x) }
    }
  }

  cuts.sort()
  cuts.dedup()
  for i in 1..cuts.size {
    (left, right) = (cuts[i - 1], cuts[i])
    stack = sides
      .filter(side => (side.from.x <= left) != (side.to.x <= left))
      .sorted_by(side => side.height(left) + side.height(right))
    for gap in 1..stack.size {
      if is_land_above(stack[..gap], rings) {
        area += [left, right].sum(x => stack[gap].height(x) - stack[gap - 1].height(x))
          * ((right - left) / 2.0)
      }
    }
  }

  area
}

// They're moved to the origin, to keep their digits.
fn sides_of(points: [Point], rings: [Ring]) -> List<Side> {
  var sides = List<Side>()
  for i, ring in rings {
    outline = points[ring.first..ring.first + ring.size]
    var corners = outline.sorted_by(point => (point.x, point.y))
    corners.dedup()
    if corners.size < 3 { continue }

    for k, from in outline {
      sides.push(Side { ring: i, from, to: outline[(k + 1) % ring.size] })
    }
  }

  origin = (sides.first() else return []).from
  sides.map(side => Side {
    ring: side.ring,
    from: at(side.from.x - origin.x, side.from.y - origin.y),
    to: at(side.to.x - origin.x, side.to.y - origin.y),
  })
}

fn Side.crossing(self, other: Side) -> F64? {
  (a, b, c, d) = (@from, @to, other.from, other.to)
  whole = (b.x - a.x) * (d.y - c.y) - (b.y - a.y) * (d.x - c.x)
  s = ((c.x - a.x) * (d.y - c.y) - (c.y - a.y) * (d.x - c.x)) / whole
  t = ((c.x - a.x) * (b.y - a.y) - (c.y - a.y) * (b.x - a.x)) / whole
  if 0.0 < s < 1.0 and 0.0 < t < 1.0 { a.x + s * (b.x - a.x) } else { none }
}

fn Side.height(self, x: F64) -> F64 {
  @from.y + (@to.y - @from.y) * ((x - @from.x) / (@to.x - @from.x))
}

fn is_land_above(below: [Side], rings: [Ring]) -> Bool {
  var depths = Map.of(rings, ring => (ring.region, 0))
  for i, ring in rings {
    own = below.filter(side => side.ring == i)
    if 2 * own.count(side => side.from.x < side.to.x) != own.size {
      depths.get_or_insert(ring.region, 0) += if ring.is_hole { -1 } else { 1 }
    }
  }

  depths.size > 0 and depths.values().all(depth => depth > 0)
}

// Returns 1 if all of a tiny circle of dots around a point is covered, -1 if none is, and else 0.
// The dots are close enough together to fall between any two edges of a small lattice.
pub fn side_by_dots(center: Point, points: [Point], rings: [Ring]) -> Int {
  var sides = List<Side>()
  for i, ring in rings {
    outline =
      points[ring.first..ring.first + ring.size].map(p => at(p.x - center.x, p.y - center.y))
    for k, from in outline {
      sides.push(Side { ring: i, from, to: outline[(k + 1) % ring.size] })
    }
  }

  covered = List.filled_by(64, i => tau * (F64(i) + 0.5) / 64.0).count(angle => {
    (x, y) = (1e-10 * angle.cos(), 1e-10 * angle.sin())
    below = sides.filter(side => (side.from.x <= x) != (side.to.x <= x) and side.height(x) < y)
    is_land_above(below, rings)
  })

  if covered == 64 { 1 } else if covered == 0 { -1 } else { 0 }
}
