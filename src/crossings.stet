// Finds edges that have come to cross.

part of tangles

// Some edges that follow each other in a ring, and so are close together.
data Run { ring: Ring, start: Int, end: Int, bounds: Bounds }

spec fn Run.is_within(self, points: [Point]) -> Bool {
  @ring.is_within(points.size) and 0 <= @start and @end <= @ring.size
}

const run_size = 8

// A band of more runs than this is cut in two, up to far more times than a real map needs.
const max_band_size = 1024

const max_cuts = 64

// A border that runs along an edge for more vertices than this is taken to touch it.
const max_along = 256

// The indexes of an edge's two vertices.
data IndexedEdge { from: Int, to: Int }

// Returns the regions with an edge that crosses another one that it didn't cross before.
fn regions_with_crossings(before: [Point], after: [Point], rings: [Ring], slack: F64) -> Set<Int> {
  proved require every ring in rings { ring.is_within(before.size) and ring.is_within(after.size) }

  var regions = Set<Int>()
  for band in bands_of(runs_of(after, rings), max_band_size) {
    runs = band.sorted_by(run => run.bounds.low.x)
    for i, run in runs {
      for other in runs[i..] {
        if other.bounds.low.x > run.bounds.high.x { break }
        if run.bounds.overlaps(other.bounds)
            and have_come_to_cross(run, other, before, after, slack) {
          regions.extend([run.ring.region, other.ring.region])
        }
      }
    }
  }

  regions
}

// A sweep along x would pair each run with all those above it, so the map is first cut into level
// bands. Any two runs whose heights overlap are together in at least one.
fn bands_of(take runs: List<Run>, max_size: Size) -> List<List<Run>> {
  claim every band in result {
    every run in band {
      any given in runs { identical(given, run) }
    }
  }

  var bands = List<List<Run>>(), parts: List<List<Run>> = [runs]
  for _ in 0..max_cuts {
    for whole in replace(edit parts, []) {
      cut = whole.sum(run => run.bounds.low.y + run.bounds.high.y) / (2.0 * F64(whole.size))
      low = whole.filter(run => run.bounds.low.y <= cut)
      high = whole.filter(run => run.bounds.high.y > cut)

      // A cut only helps if it leaves fewer pairs.
      if whole.size > max_size and F64(low.size).hypot(F64(high.size)) < F64(whole.size) {
        parts.extend([low, high])
      } else {
        bands.push(whole)
      }
    }
  }

  bands + parts
}

fn runs_of(points: [Point], rings: [Ring]) -> List<Run> {
  proved require every ring in rings { ring.is_within(points.size) }
  claim every run in result {
    rings.has(run.ring) and 0 <= run.start and run.end <= run.ring.size
  }

  var runs = List<Run>()
  for ring in rings {
    for start in 0..ring.size by run_size {
      end = min(start + run_size, ring.size)
      var bounds = Bounds.of(points[ring.first + start])
      for i in start..end { bounds = bounds.including(points[edge_of(ring, i).to]) }

      // A coarse step can round thousands of runs to one point, where they cross nothing.
      if bounds.low != bounds.high { runs.push(Run { ring, start, end, bounds }) }
    }
  }

  runs
}

fn edge_of(ring: Ring, i: Int) -> IndexedEdge {
  IndexedEdge { from: ring.first + i, to: ring.first + if i + 1 == ring.size { 0 } else { i + 1 } }
}

fn have_come_to_cross(one: Run, other: Run, before: [Point], after: [Point], slack: F64) -> Bool {
  proved require one.is_within(before) and other.is_within(before)
  proved require one.is_within(after) and other.is_within(after)

  for i in one.start..one.end {
    first = edge_of(one.ring, i)
    if not first.bounds(after).overlaps(other.bounds) { continue }

    for j in other.start..other.end {
      second = edge_of(other.ring, j)
      if not first.crosses(second, after) or first.crosses(second, before) { continue }

      // The flow can stretch the gap between two copies of a corner to far more than the slack.
      if not first.meets(second, before, slack)
          and second.is_passed_by(one.ring.outline(after), i, after, slack)
          and first.is_passed_by(other.ring.outline(after), j, after, slack) {
        return true
      }
    }
  }

  false
}

fn IndexedEdge.bounds(self, points: [Point]) -> Bounds {
  Bounds.of(points[@from]).including(points[@to])
}

// Edges that only touch don't cross. The bounds come first, since rounding can put the ends of two
// edges of one straight border on either side of each other's lines.
fn IndexedEdge.crosses(self, other: IndexedEdge, points: [Point]) -> Bool {
  @bounds(points).overlaps(other.bounds(points))
    and @separates(other, points)
    and other.separates(self, points)
}

fn IndexedEdge.separates(self, other: IndexedEdge, points: [Point]) -> Bool {
  start = turn(points[@from], points[@to], points[other.from])
  end = turn(points[@from], points[@to], points[other.to])
  (start < 0.0 and end > 0.0) or (start > 0.0 and end < 0.0)
}

// Returns true if two edges end at different copies of one corner.
fn IndexedEdge.meets(self, other: IndexedEdge, points: [Point], slack: F64) -> Bool {
  [points[@from], points[@to]].any(one => [points[other.from], points[other.to]].any(end => {
    end != one and are_one_corner(one, end, slack)
  }))
}

// Takes an outline whose edge `i` crosses this one, and returns true if it gets clear on both
// sides. Its own ends needn't be, since a border that has a vertex on this edge may still go deep.
fn IndexedEdge.is_passed_by(self, outline: [Point], i: Int, points: [Point], slack: F64) -> Bool {
  (from, to) = (points[@from], points[@to])
  side_left_by(outline, i, -1, from, to, slack) * side_left_by(outline, i + 1, 1, from, to, slack)
    < 0
}

// Follows an outline from a vertex until it's off an edge, and returns the side that it left by.
// That's 0 if it stays in line with the edge.
fn side_left_by(
  outline: [Point],
  start: Int,
  direction: Int,
  from: Point,
  to: Point,
  slack: F64,
) -> Int {
  for count in 0..min(outline.size, max_along) {
    point = outline[(start + direction * count).floor_mod(outline.size)]
    if not is_beside(point, from, to, slack) {
      return sign_beyond(slack * from.distance(to), turn(from, to, point))
    }
  }

  0
}
