import random
import ./corners { slack_of }
import ./shapes { at }

fn borders_of(points: [Point], rings: [Ring], distance: F64, max_vertices: Int) -> Borders? {
  joined_borders(points, rings, distance, slack_of(points, rings), max_vertices)
}

// Returns what's put into the edge from the first point to the second, of a ring through them all.
fn joined(points: [Point], distance: F64) -> List<Point> {
  rings = [Ring { first: 0, size: points.size, region: 0 }]
  (borders_of(points, rings, distance, 99) else panic("it fits")).along(points[0], points[1])
}

test "at a distance of 0, a vertex has to be exactly on the edge" {
  ends = [at(0.5, 0.5), at(24.0, 24.0)].list()
  expect joined(ends + [at(12.0, 12.0), at(12.0, 12.0.nextafter(13.0))], 0.0) == [at(12.0, 12.0)]

  // Rounding would put this one on its edge.
  expect joined([at(0.5, 0.5.nextafter(1.0)), at(24.0, 24.0), at(12.0, 12.0)], 0.0).is_empty()
}

test "0 and -0 are one position" {
  expect joined([at(0.0, -1.0), at(0.0, 1.0), at(-0.0, 0.0), at(0.0, -0.0)], 0.0).size == 1
}

test "the largest join distance joins nothing, since every vertex is near the ends" {
  expect joined([at(0.0, 0.0), at(4.0, 0.0), at(2.0, 1.0)], F64.max_value()).is_empty()
}

test "joining gives up once it's over the limit" {
  line = List.filled_by(10, i => at(F64(i), 0.0))
  rings = [Ring { first: 0, size: 10, region: 0 }]
  expect borders_of(line, rings, 0.0, 7) is none
  expect borders_of(line, rings, 0.0, 8) is not none
}

data Dot { x: Int, y: Int }

fn Dot.square_to(self, other: Dot) -> Int { (other.x - @x).pow(2) + (other.y - @y).pow(2) }

// Returns how far a dot is along an edge, times the edge's length.
fn Dot.along(self, a: Dot, b: Dot) -> Int { (@x - a.x) * (b.x - a.x) + (@y - a.y) * (b.y - a.y) }

// The rule in whole numbers, with none of the library's code. The distance is in halves.
fn Dot.joins(self, a: Dot, b: Dot, halves: Int) -> Bool {
  across = (b.x - a.x) * (@y - a.y) - (b.y - a.y) * (@x - a.x)
  4 * min(@square_to(a), @square_to(b)) > halves.pow(2)
    and 0 < @along(a, b) < a.square_to(b)
    and 4 * across.pow(2) <= halves.pow(2) * a.square_to(b)
}

test "the vertices that join are those that whole numbers say, at any size" (seed: Int) {
  var rng = random.new(seed)
  (halves, unit) = (rng.below(5), 1.0.ldexp([0, -600, 300][rng.below(3)]))
  dots = List.filled_by(32, _ => Dot { x: rng.between(-4, 5), y: rng.between(-4, 5) })
  points = dots.map(dot => at(F64(dot.x) * unit, F64(dot.y) * unit))

  // The last two vertices are in no ring.
  rings = List.filled_by(6, i => Ring { first: 5 * i, size: 5, region: i })
  borders = borders_of(points, rings, F64(halves) / 2.0 * unit, 999) else panic("it fits")
  for i in 0..30 {
    next = i / 5 * 5 + (i + 1) % 5
    (a, b) = (dots[i], dots[next])
    added = borders.along(points[i], points[next])
    expect added == borders.along(points[next], points[i]).reversed()

    found = added.map(point => dots[points.find(point) else panic("it's one of the vertices")])
    expected = Set.of(dots[..30].filter(dot => dot.joins(a, b, halves)))
    expect Set.of(found) == expected and found.size == expected.size
    expect found.is_sorted_by(dot => dot.along(a, b))
  }
}
