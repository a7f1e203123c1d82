import random
import ./corners { slack_of }
import ./shapes { at, rectangle }

// Leaves out overlaps, which have tests of their own.
fn tangled(before: [Point], after: [Point], rings: [Ring]) -> List<Int> {
  cornered = Cornered { rings, slack: slack_of(before, rings) }
  regions_with_tangled_rings(before, after, cornered).keys().sorted()
}

const three_squares =
  rectangle(0.0, 0.0, 1.0, 1.0) + rectangle(1.0, 0.0, 2.0, 1.0) + rectangle(3.0, 0.0, 4.0, 1.0)

const three_rings = List.filled_by(3, region => Ring { first: 4 * region, size: 4, region })

fn with_vertex(i: Int, point: Point) -> List<Point> {
  var points = copy three_squares
  points[i] = point
  points
}

test "a shared border isn't a tangle" {
  expect tangled(three_squares, three_squares, three_rings).is_empty()
}

test "a border that's pushed through another tangles both regions" {
  expect tangled(three_squares, with_vertex(5, at(3.5, 0.5)), three_rings) == [1, 2]
}

test "a region can tangle itself" {
  expect tangled(three_squares, with_vertex(9, at(3.5, 2.0)), three_rings) == [2]
}

test "a crossing that the map came with isn't reported" {
  points = with_vertex(5, at(3.5, 0.5))
  expect tangled(points, points, three_rings).is_empty()
}

test "a ring whose area is only rounding error has no winding to lose" {
  line = [at(0.1, 0.2), at(0.2, 0.5), at(0.4, 1.1)]
  bent = [at(0.1, 0.2), at(each(0.0, 0.4), 0.5), at(0.4, 1.1)]
  expect tangled(line, bent, [Ring { first: 0, size: 3, region: 0 }]).is_empty()
}

test "the sweep finds what trying every pair of edges does" (seed: u16, shake: u8) {
  var rng = random.new(seed)
  before = List
    .filled_by(6, i => at(F64(i % 3), F64(i / 3)))
    .flat_map(p => rectangle(p.x, p.y, p.x + 0.85, p.y + 0.85, 5))
  rings = List.filled_by(6, region => Ring { first: 20 * region, size: 20, region })
  reach = F64(shake) / 900.0
  after = before.map(p => at(p.x + reach * rng.float(), p.y + reach * rng.float()))

  edges = List.filled_by(120, i => IndexedEdge { from: i, to: i / 20 * 20 + (i + 1) % 20 })
  crossed = edges.filter(a => edges.any(b => a.crosses(b, after) and not a.crosses(b, before)))
  expect Set.of(tangled(before, after, rings)) == Set.of(crossed.map(edge => edge.from / 20))
}

test "any two runs whose heights overlap are in a band together" (spans: List<(u8, u8)>) {
  runs = List.filled_by(spans.size, i => {
    (low, high) = (F64(spans[i].0 % 16), F64(spans[i].0 % 16 + spans[i].1 % 3))
    bounds = Bounds { low: at(0.0, low), high: at(0.0, high) }
    Run { ring: three_rings[0], start: i, end: i + 1, bounds }
  })

  bands = bands_of(runs, 2)
  for one in runs {
    for other in runs.filter(run => run.bounds.overlaps(one.bounds)) {
      expect bands.any(band => band.has(one) and band.has(other))
    }
  }
}

data Dot { x: Int, y: Int }

fn Dot.point(self) -> Point { at(F64(@x), F64(@y)) }

// Solves a + s (b - a) = c + t (d - c) in whole numbers, with none of the library's code, and says
// whether that has one answer, which is inside both edges.
fn meet_inside(a: Dot, b: Dot, c: Dot, d: Dot) -> Bool {
  whole = (b.x - a.x) * (d.y - c.y) - (b.y - a.y) * (d.x - c.x)
  s = (c.x - a.x) * (d.y - c.y) - (c.y - a.y) * (d.x - c.x)
  t = (c.x - a.x) * (b.y - a.y) - (c.y - a.y) * (b.x - a.x)
  0 < s * whole.sign() < whole.abs() and 0 < t * whole.sign() < whole.abs()
}

// Returns 1 if a dot is inside an outline, -1 if it's outside, and 0 if it's on it. The ray that it
// casts is too nearly level to meet another dot.
fn side_of(dot: Dot, outline: [Dot]) -> Int {
  var side = -1
  for i, a in outline {
    b = outline[(i + 1) % outline.size]
    is_in_line = (a.x - dot.x) * (b.y - dot.y) == (a.y - dot.y) * (b.x - dot.x)
    if is_in_line and (a.x - dot.x) * (b.x - dot.x) + (a.y - dot.y) * (b.y - dot.y) <= 0 {
      return 0
    }

    if meet_inside(dot, Dot { x: dot.x + 1009, y: dot.y + 1 }, a, b) { side = -side }
  }

  side
}

fn twice_area(outline: [Dot]) -> Int {
  List
    .filled_by(outline.size, i => (outline[i], outline[(i + 1) % outline.size]))
    .sum(((a, b)) => a.x * b.y - b.x * a.y)
}

// Tries every ring, every pair of rings and every pair of edges.
fn slowly_tangled(before: [Dot], after: [Dot], rings: [Ring]) -> List<Int> {
  var regions = Set<Int>()
  for one in rings {
    (was, now) = (before[one.first..one.first + one.size], after[one.first..one.first + one.size])
    if twice_area(was) * twice_area(now) < 0 { regions.add(one.region) }

    for other in rings {
      end = other.first + other.size
      (first, last) = (before[other.first..end], after[other.first..end])
      sides = Set.of(List.filled_by(one.size, i => (side_of(was[i], first), side_of(now[i], last))))
      if sides.keys() == [(1, -1)] or sides.keys() == [(-1, 1)] {
        regions.extend([one.region, other.region])
      }
    }
  }

  edges = rings.flat_map(
    ring => List.filled_by(
      ring.size,
      i => (ring.region, ring.first + i, ring.first + (i + 1) % ring.size),
    )
  )
  for (region, a, b) in edges {
    for (_, c, d) in edges {
      if meet_inside(after[a], after[b], after[c], after[d])
          and not meet_inside(before[a], before[b], before[c], before[d]) {
        regions.add(region)
      }
    }
  }

  regions.keys().sorted()
}

test "edges cross exactly when they meet inside both, for every pair on a small lattice" {
  dots = List.filled_by(16, i => Dot { x: i % 4, y: i / 4 })
  (points, edges) = (dots.map(dot => dot.point()), List.filled_by(256, i => (i / 16, i % 16)))
  for (a, b) in edges {
    for (c, d) in edges {
      expect IndexedEdge { from: a, to: b }.crosses(IndexedEdge { from: c, to: d }, points)
        == meet_inside(dots[a], dots[b], dots[c], dots[d])
    }
  }
}

test "separate edges of one straight border don't cross, however they're rounded" {
  points = [1.0, 2.0, 11.0, 34.0].map(along => at(0.1 * along, 0.3 * along))
  (near, far) = (IndexedEdge { from: 0, to: 1 }, IndexedEdge { from: 2, to: 3 })
  expect near.separates(far, points) and far.separates(near, points)
  expect not near.crosses(far, points)
}

test "the tangled regions are those that whole numbers say" (seed: Int) {
  // The rings are random walks, some of several runs, and a few of their vertices then jump.
  var rng = random.new(seed), before = List<Dot>(), rings = List<Ring>()
  for _ in 0..10 {
    (size, region) = (rng.below(3 * run_size), rng.below(8))
    rings.push(Ring { first: before.size, size, region, is_hole: rng.chance(0.3) })
    var dot = Dot { x: rng.below(30), y: rng.below(30) }
    for _ in 0..size {
      dot = Dot { x: dot.x + rng.between(-2, 2), y: dot.y + rng.between(-2, 2) }
      before.push(dot)
    }
  }

  rings.push(Ring { ..rings[0], region: 8 })
  after = before.map(dot => if rng.chance(0.95) {
    dot
  } else {
    Dot { x: dot.x + rng.between(-6, 6), y: dot.y + rng.between(-6, 6) }
  })

  expect tangled(before.map(dot => dot.point()), after.map(dot => dot.point()), rings)
    == slowly_tangled(before, after, rings)
}

test "the tangled regions are those that whole numbers say, when whole rings jump and flip" (
  seed: Int,
) {
  // Two wide rings stay put, and islets land in them, on them and beside them.
  var rng = random.new(seed), before = List<Dot>(), after = List<Dot>(), rings = List<Ring>()
  for region in 0..6 {
    (size, reach) = if region < 2 { (rng.between(3, 5), 24) } else { (3, 3) }
    rings.push(Ring { first: before.size, size, region, is_hole: rng.chance(0.3) })
    shape = List.filled_by(size, _ => Dot { x: rng.below(reach), y: rng.below(reach) })
    start = Dot { x: rng.below(25 - reach), y: rng.below(25 - reach) }
    end = if region < 2 or rng.chance(0.3) { start } else { Dot { x: rng.below(22), y: start.y } }
    flip = if region >= 2 and rng.chance(0.1) { -1 } else { 1 }
    before.extend(shape.map(dot => Dot { x: start.x + dot.x, y: start.y + dot.y }))
    after.extend(shape.map(dot => Dot { x: end.x + flip * dot.x, y: end.y + dot.y }))
  }

  expect tangled(before.map(dot => dot.point()), after.map(dot => dot.point()), rings)
    == slowly_tangled(before, after, rings)
}

const triangle_rings = [
  Ring { first: 0, size: 4, region: 0 },
  Ring { first: 4, size: 3, region: 1 },
]

// The largest coordinate is 1,000, so the slack is a billionth.
fn with_tip(y: F64) -> List<Point> {
  rectangle(-1000.0, -9.0, 9.0, 0.0) + [at(0.0, y), at(1.0, 1.0), at(-1.0, 1.0)]
}

test "a crossing is a tangle just if it's deeper than a trillionth of the largest coordinate" {
  expect tangled(with_tip(0.5), with_tip(-0.9e-9), triangle_rings).is_empty()
  expect tangled(with_tip(0.5), with_tip(-1.1e-9), triangle_rings) == [0, 1]

  // A vertex that's in no ring doesn't count.
  far = [at(1e50, 0.0)]
  expect tangled(with_tip(0.5) + far, with_tip(-1.1e-9) + far, triangle_rings) == [0, 1]
}

test "a deep crossing is a tangle even if its vertices are only just off the edge" {
  (left, right) = (each(1e-12, -1e-12), each(1e-12, -1e-12))
  tip = [at(-1.0, 1.0), at(-0.5, left), at(0.0, -1.0), at(0.5, right), at(1.0, 1.0)]
  before = rectangle(-1000.0, -9.0, 9.0, 0.0) + tip.map(point => at(point.x, point.y + 2.0))
  rings = [triangle_rings[0], Ring { first: 4, size: 5, region: each(0, 1) }]
  expect tangled(before, before[..4] + tip, rings).has(0)
}

test "an islet that's swallowed is tangled even if it began only just off the coast" {
  before = with_tip(1e-12)
  after = before[..4] + before[4..].map(point => at(point.x, point.y - 5.0))
  expect tangled(before, after, triangle_rings) == [0, 1]
}

test "an enclave hasn't left its hole if the two only differ by rounding" {
  (hole, center) = ([at(0.0, 0.0), at(3.0, 0.0), at(0.0, 3.0)], at(1.0, 1.0))
  (before, after) = (hole.map(p => p.toward(center, 1e-13)), hole.map(p => p.toward(center, -1e-9)))
  rings = [
    Ring { first: 0, size: 3, region: 0, is_hole: true },
    Ring { first: 3, size: 3, region: 1 },
  ]
  expect tangled(hole[..] + before, hole[..] + after, rings).is_empty()
}
