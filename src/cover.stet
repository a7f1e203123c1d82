// Measures the ground that a region covers when it's drawn. Adding up its rings' signed areas isn't
// enough, since a ring can be twisted into loops that cancel, and a hole can slip out of its land.

import ./geometry { Point }

pub data Outline { points: List<Point>, is_hole: Bool }

// An edge that isn't level. `direction` is 1 if its outline goes up it, and -1 if it goes down.
data Edge { low: Point, high: Point, outline: Size, direction: Int where -1 <= it <= 1 }

// Returns the area that more land outlines than holes wind around.
pub fn covered_area(outlines: [Outline]) -> F64 {
  edges = edges_of(outlines)
  heights = heights_of(edges)

  // Between two heights no edge begins, ends or crosses another, so the land is a row of
  // trapezoids.
  var area = 0.0, next = 0, active = List<Edge>(), windings = List.filled(outlines.size, 0)
  for i in 1..heights.size {
    invariant every edge in active { edge.outline < outlines.size }

    (bottom, top) = (heights[i - 1], heights[i])
    active.retain(edge => edge.high.y > bottom)
    while next < edges.size and edges[next].low.y <= bottom {
      active.push(edges[next])
      next += 1
    }

    middle = (bottom + top) / 2.0
    active.sort_by(edge => edge.x_at(middle))
    area += (top - bottom) * covered_width(active, middle, outlines, edit windings)
  }

  area
}

// Takes the edges that cross a height, from left to right, and room to count each outline's turns.
fn covered_width(edges: [Edge], y: F64, outlines: [Outline], edit windings: [Int]) -> F64 {
  proved require windings.size == outlines.size
  proved require every edge in edges { edge.outline < outlines.size }

  windings.fill(0)
  var width = 0.0, left = 0.0, depth = 0
  for i, edge in edges {
    invariant depth.abs() <= 2 * i and every winding in windings { winding.abs() <= i }

    x = edge.x_at(y)
    if depth > 0 { width += x - left }
    left = x

    weight = if outlines[edge.outline].is_hole { -1 } else { 1 }
    if windings[edge.outline] == 0 { depth += weight }
    windings[edge.outline] += edge.direction
    if windings[edge.outline] == 0 { depth -= weight }
  }

  width
}

// Returns the edges in the order of their lower ends.
fn edges_of(outlines: [Outline]) -> List<Edge> {
  claim every edge in result { edge.outline < outlines.size }

  // Measuring from a vertex keeps the digits of a small region that's far from the origin.
  origin = outlines.first()?.points.first() else return []
  var edges = List<Edge>()
  for i, outline in outlines {
    var from = (outline.points.last() else continue).minus(origin)
    for point in outline.points {
      to = point.minus(origin)
      if from.y < to.y {
        edges.push(Edge { low: from, high: to, outline: i, direction: 1 })
      }

      if from.y > to.y {
        edges.push(Edge { low: to, high: from, outline: i, direction: -1 })
      }

      from = to
    }
  }

  edges.sort_by(edge => edge.low.y)
  edges
}

// Returns, in order, each height at which an edge begins, ends or crosses another.
fn heights_of(edges: [Edge]) -> List<F64> {
  var heights = List<F64>()
  for i, edge in edges {
    heights.extend([edge.low.y, edge.high.y])
    for other in edges[i + 1..] {
      if other.low.y >= edge.high.y { break }

      (bottom, top) = (other.low.y, min(edge.high.y, other.high.y))
      (start, end) = (edge.x_at(bottom) - other.x_at(bottom), edge.x_at(top) - other.x_at(top))
      if start < 0.0 < end or end < 0.0 < start {
        heights.push(bottom + (top - bottom) * (start / (start - end)))
      }
    }
  }

  heights.sort()
  heights.dedup()
  heights
}

fn Edge.x_at(self, y: F64) -> F64 {
  @low.x + (@high.x - @low.x) * ((y - @low.y) / (@high.y - @low.y))
}
