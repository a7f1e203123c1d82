// Measures the ground under some outlines, by sweeping a level line up through them. It slows down
// faster than their edges grow in number, so cover.stet cuts large ones into parts first.

import ./geometry { Point, Ring }

// A ring with its own copy of its points, so that it can be moved and cut.
pub data Outline { points: List<Point>, is_hole: Bool, region: Int }

pub fn Outline.of(ring: Ring, points: [Point]) -> Outline {
  proved require ring.is_within(points.size)

  Outline { points: copy ring.outline(points), is_hole: ring.is_hole, region: ring.region }
}

// Which ground to measure, by how many regions have to cover it. A region covers what more of its
// land outlines than its holes wind around.
pub table Ground | min_regions: Int {
  covered        | 1
  shared         | 2
}

// An edge that isn't level. `direction` is 1 if its outline goes up it, and -1 if it goes down.
data SweptEdge { low: Point, high: Point, outline: Size, direction: Int where -1 <= it <= 1 }

pub fn swept_area(ground: Ground, outlines: [Outline]) -> F64 {
  edges = edges_of(outlines)
  heights = heights_of(edges)
  var tally = Tally.new(outlines)

  // Between two heights no edge begins, ends or crosses another, so the ground is a row of
  // trapezoids.
  var area = 0.0, next = 0, active = List<SweptEdge>()
  for i in 1..heights.size {
    invariant every edge in active { edge.outline < tally.roles.size }

    (bottom, top) = (heights[i - 1], heights[i])
    active.retain(edge => edge.high.y > bottom)
    while next < edges.size and edges[next].low.y <= bottom {
      active.push(edges[next])
      next += 1
    }

    middle = (bottom + top) / 2.0
    active.sort_by(edge => edge.x_at(middle))
    area += (top - bottom) * tally.width_of(ground, active, middle)
  }

  area
}

// What an outline counts toward. The regions that a sweep meets are numbered again, from 0.
data Role { region: Size, is_hole: Bool }

// Counts what's around a point, as it goes along a level line.
type Tally {
  // For each outline, its role, and how many times it winds around the point.
  roles: List<Role>,
  windings: List<Int>,
  // For each region, how many more of its land outlines than its holes wind around the point.
  depths: List<Int>,
}
  claim @windings.size == @roles.size
  claim every role in @roles { role.region < @depths.size }

fn Tally.new(outlines: [Outline]) -> Tally {
  claim result.roles.size == outlines.size

  var numbers = Map<Int, Size>(), roles = List<Role>()
  for outline in outlines {
    region = numbers.get_or_insert(outline.region, numbers.size)
    roles.push(Role { region, is_hole: outline.is_hole })
  }

  Tally { roles, windings: List.filled(roles.size, 0), depths: List.filled(numbers.size, 0) }
}

// Takes the edges that cross a height, from left to right, and returns how wide the ground is
// there.
fn Tally.width_of(edit self, ground: Ground, edges: [SweptEdge], y: F64) -> F64 {
  proved require every edge in edges { edge.outline < @roles.size }

  claim @roles.size == old @roles.size

  edit windings = @windings[..]
  edit depths = @depths[..]
  windings.fill(0)
  depths.fill(0)
  var width = 0.0, left = 0.0, covering = 0
  for edge in edges {
    x = edge.x_at(y)
    if covering >= ground.min_regions { width += x - left }
    left = x

    was = windings[edge.outline]
    windings[edge.outline] += edge.direction
    if was != 0 and windings[edge.outline] != 0 { continue }

    // The point has gone into this outline, or out of it.
    Role { region, is_hole } = @roles[edge.outline]
    if depths[region] > 0 { covering -= 1 }
    depths[region] += if (was == 0) == is_hole { -1 } else { 1 }
    if depths[region] > 0 { covering += 1 }
  }

  width
}

// Returns the edges in the order of their lower ends.
fn edges_of(outlines: [Outline]) -> List<SweptEdge> {
  claim every edge in result { edge.outline < outlines.size }

  var edges = List<SweptEdge>()
  for i, outline in outlines {
    var from = outline.points.last() else continue
    for to in outline.points {
      if from.y < to.y {
        edges.push(SweptEdge { low: from, high: to, outline: i, direction: 1 })
      }

      if from.y > to.y {
        edges.push(SweptEdge { low: to, high: from, outline: i, direction: -1 })
      }

      from = to
    }
  }

  edges.sort_by(edge => edge.low.y)
  edges
}

// Returns, in order, each height at which an edge begins, ends or crosses another.
fn heights_of(edges: [SweptEdge]) -> List<F64> {
  var heights = List<F64>()
  for i, edge in edges {
    heights.extend([edge.low.y, edge.high.y])
    for other in edges[i + 1..] {
      if other.low.y >= edge.high.y { break }

      (bottom, top) = (other.low.y, min(edge.high.y, other.high.y))
      (start, end) = (edge.x_at(bottom) - other.x_at(bottom), edge.x_at(top) - other.x_at(top))
      if start < 0.0 < end or end < 0.0 < start {
        heights.push(bottom + (top - bottom) * (start / (start - end)))
      }
    }
  }

  heights.sort()
  heights.dedup()
  heights
}

fn SweptEdge.x_at(self, y: F64) -> F64 {
  @low.x + (@high.x - @low.x) * ((y - @low.y) / (@high.y - @low.y))
}
