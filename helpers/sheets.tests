// A Sheet is a map for the tests to build, resize and check.

import math { ExactSum }
import ../cartogram { NewMap, Options, Report, VertexOptions, resize, resize_cleanly }
import ../src/geometry { Bounds, Point, Ring }
import ../src/shapes { area_in_strips, at }

pub data Sheet {
  vertices: List<Point> = [],
  labels: List<Point> = [],
  rings: List<Ring> = [],
  values: List<F64> = [],
}

pub fn Sheet.add_ring(edit self, outline: [Point], region: Int, is_hole: Bool = false) {
  @rings.push(Ring { first: @vertices.size, size: outline.size, region, is_hole })
  @vertices.extend(outline)
}

pub fn Sheet.add_region(edit self, outline: [Point], value: F64) {
  @add_ring(outline, @values.size)
  @values.push(value)
}

// A small grid keeps the tests quick.
pub const quick = Options { max_grid_size: 32 }

pub const no_passes = Options { max_passes: 0 }

// ---- Calling `resize`, and checking what it gives ----

pub fn Sheet.resize(edit self, options: Options = quick) -> Report {
  resize(edit @vertices, edit @labels, @rings, @values, options)
}

pub fn resize_report(take sheet: Sheet, options: Options = Options {}) -> Report {
  sheet.resize(options)
}

// Resizes a map, with or without a step, and checks the rules that hold however that ends.
pub fn Sheet.resize_and_check(edit self, options: Options = quick) -> Report {
  before = copy self
  report = @resize(options)
  @check_result(before, report, options)
  if options.step == 0.0 { @check_upright(before) } else { @check_rounded(before, report, options) }
  report
}

// Passes never leave a region inside out, though rounding may.
fn Sheet.check_upright(self, before: Sheet) {
  for region in 0..@values.size {
    expect @rings.filter(ring => ring.region == region).sum(ring => @upright_area(ring, before))
      > 0.0
  }
}

// The map is the one that no step would give, rounded and judged again.
fn Sheet.check_rounded(self, before: Sheet, report: Report, options: Options) {
  step = options.step
  var plain = copy before
  plain_report = plain.resize(Options { ..options, step: 0.0 })

  // Only another copy of the same corner, which ended right beside it, may stand in for a point.
  (starts, ends) = (before.vertices + before.labels, plain.vertices + plain.labels)
  slack = 1e-12 * (before.vertices.map(point => gap(point, at(0.0, 0.0))).max() else 0.0)
  for i, point in @vertices + @labels {
    expect List.filled_by(starts.size, j => j).any(j => {
      gap(starts[i], starts[j]) <= slack
        and gap(ends[i], ends[j]) <= step / 1000.0
        and bits([point]) == bits([at(on_step(ends[j].x, step), on_step(ends[j].y, step))])
    })
  }

  expect report.passes == plain_report.passes
  if report.outcome is not :within_tolerance {
    expect (report.outcome is :out_of_passes) == (plain_report.outcome is :out_of_passes)
  }
}

// Checks the rules that hold even on a map that's been rounded, which can flatten a region.
fn Sheet.check_result(self, before: Sheet, report: Report, options: Options) {
  (was, now) = (before.vertices + before.labels, @vertices + @labels)
  for i, point in now {
    expect point.x.is_finite() and point.y.is_finite()
    expect was.find(was[i]) is some(twin) and now[twin] == point
  }

  total = List.filled_by(@values.size, region => before.drawn_area(region)).sum()
  expect report.errors.size == @values.size
  for region, error in report.errors {
    if options.step != 0.0 and error == -1.0 and @is_flat(region) { continue }

    ratio = @drawn_area(region) / (total / @values.sum(value => value / @values[region]))
    expect ratio.is_near(1.0 + error, 1e-7 * (1.0 + ratio))
  }

  is_close = report.errors.all(error => error.abs() <= options.tolerance)
  expect (report.outcome is :within_tolerance) == is_close
  expect report.passes <= options.max_passes
  @check_overlaps(before, report)
}

// However two regions have come to overlap, the report says so.
fn Sheet.check_overlaps(self, before: Sheet, report: Report) {
  for (i, j) in @overlaps() {
    if before.overlap(i, j) < 1e-5 { expect report.tangled.has(i) and report.tangled.has(j) }
  }
}

// ---- Calling `resize_cleanly`, and checking what it gives ----

pub fn Sheet.clean(
  self,
  options: Options,
  max_vertices: Int = 1000,
  join_distance: F64 = 0.0,
) -> NewMap {
  vertex_options = VertexOptions { max_vertices, join_distance }
  resize_cleanly(@vertices, @labels, @rings, @values, options, vertex_options)
}

// Adds the vertices that a map needs, and checks the rules that hold however that ends.
pub fn Sheet.clean_and_check(
  self,
  options: Options = Options {},
  max_vertices: Int = 1000,
  join_distance: F64 = 0.0,
) -> NewMap {
  map = @clean(options, max_vertices, join_distance)
  expect map.before.size <= max_vertices
  @check_vertices(map)
  _ = check_borders(map, map.sources.map(source => source is not none))

  var again = Sheet { ..self, vertices: map.before, rings: map.rings }
  expect again.resize(options) == map.report
  expect bits(again.vertices) == bits(map.after) and bits(again.labels) == bits(map.labels)
  again.check_overlaps(Sheet { ..again, vertices: map.before }, map.report)

  is_close = map.report.errors.all(error => error.abs() <= options.tolerance)
  expect (map.stop is :clean)
    == (is_close and map.report.tangled.is_empty() and map.strayed.is_empty())
  map
}

pub fn Sheet.expect_clean(self, options: Options = Options {}, join_distance: F64 = 0.0) {
  map = @clean_and_check(options, join_distance: join_distance)
  expect map.stop == :clean
  expect Sheet { ..self, vertices: map.after, rings: map.rings }.overlaps().is_empty()
}

// Each ring has all of its own vertices, ring after ring, and then come those in no ring.
fn Sheet.check_vertices(self, map: NewMap) {
  expect map.rings.size == @rings.size and map.sources.size == map.before.size
  for i, source in map.sources {
    if source is some(index) { expect bits([map.before[i]]) == bits([@vertices[index]]) }
  }

  var end = 0
  for i, ring in map.rings {
    given = @rings[i]
    expect ring == Ring { ..given, first: end, size: ring.size }
    end += ring.size
    sources = map.sources[ring.first..end]
    expect sources.filter_map(source => source) == List.filled_by(given.size, k => given.first + k)
    expect sources.is_empty() or sources[0] == given.first
  }

  loose = List
    .filled_by(@vertices.size, i => i)
    .filter(i => not @rings.any(ring => ring.first <= i < ring.first + ring.size))
  expect map.sources[end..].map(source => source else -1) == loose
}

// Takes the vertices that count as ends, and checks that any two edges with the same ends have the
// same vertices between them. Returns each edge's ends and those vertices.
fn check_borders(map: NewMap, is_end: [Bool]) -> List<List<Point>> {
  var seen = Map<List<(u64, u64)>, List<(u64, u64)>>(), edges = List<List<Point>>()
  for ring in map.rings {
    outline = map.before[ring.first..ring.first + ring.size]
    if Set.of(places(outline)).size < 3 {
      expect is_end[ring.first..ring.first + ring.size].all(is_own => is_own)
      continue
    }

    var edge: List<Point> = [outline[0]]
    for k in 1..=ring.size {
      edge.push(outline[k % ring.size])
      if is_end[ring.first + k % ring.size] {
        edges.push(replace(edit edge, [outline[k % ring.size]]))
      }
    }
  }

  for edge in edges + edges.map(forward => forward.reversed()) {
    added = bits(edge[1..edge.size - 1])
    expect seen.get_or_insert(places([edge[0], edge[edge.size - 1]]), added) == added
  }

  edges
}

// Checks a map against the one that's only joined, which a limit of 0 passes gives.
pub fn check_splits(map: NewMap, joined: NewMap) {
  var is_joined = List.filled(map.before.size, true)
  for i, ring in map.rings {
    outline = joined.rings[i].outline(joined.before)
    var next = 0
    for k in ring.first..ring.first + ring.size {
      is_joined[k] = next < outline.size and bits([outline[next]]) == bits([map.before[k]])
      if is_joined[k] { next += 1 }
    }

    expect next == outline.size
  }

  // Each vertex is on its edge to within rounding, and is farther along than the one before it.
  for edge in check_borders(map, is_joined) {
    (from, to) = (edge[0], edge[edge.size - 1])
    expect edge.is_sorted_by(point => point.distance(from))
    for point in edge[1..edge.size - 1] {
      closest = from.toward(to, point.distance(from) / to.distance(from))
      expect point.distance(closest) <= 1e-14 * (from.x.hypot(from.y) + to.x.hypot(to.y))
    }
  }
}

// ---- Measuring a map slowly ----

// Rounds only once, and uses none of the library's code. The sign says how the ring winds.
pub fn Sheet.ring_area(self, ring: Ring) -> F64 {
  var twice_area = ExactSum.new()
  for i in 0..ring.size {
    (a, b) = (@vertices[ring.first + i], @vertices[ring.first + (i + 1) % ring.size])
    twice_area.add_product(b.x, a.y)
    twice_area.add_product(-a.x, b.y)
  }

  twice_area.value() / 2.0
}

pub fn Sheet.area(self, region: Int) -> F64 {
  @rings
    .filter(ring => ring.region == region)
    .sum(ring => if ring.is_hole { -@ring_area(ring).abs() } else { @ring_area(ring).abs() })
}

// Returns what's colored in when a region is drawn, even if its rings cross.
fn Sheet.drawn_area(self, region: Int) -> F64 {
  area_in_strips(@vertices, @rings.filter(ring => ring.region == region))
}

// Returns how much of the smaller of two regions they both cover.
pub fn Sheet.overlap(self, one: Int, other: Int) -> F64 {
  shared = area_in_strips(@vertices, @rings.filter(ring => [one, other].has(ring.region)))
  shared / min(@drawn_area(one), @drawn_area(other))
}

// Returns the pairs of regions that share over a thousandth of the smaller one.
pub fn Sheet.overlaps(self) -> List<(Int, Int)> {
  boxes = List.filled_by(
    @values.size,
    region => Bounds.around(
      @rings.filter(ring => ring.region == region).flat_map(ring => ring.outline(@vertices).list())
    ) else panic("a region has rings"),
  )

  var pairs = List<(Int, Int)>()
  for j, box in boxes {
    for i in 0..j {
      if boxes[i].overlaps(box) and @overlap(i, j) > 1e-3 and not (@is_flat(i) or @is_flat(j)) {
        pairs.push((i, j))
      }
    }
  }

  pairs
}

// Returns true if a region's drawn area is so slight that it's only the noise of measuring it.
fn Sheet.is_flat(self, region: Int) -> Bool {
  outlines = @rings.filter(ring => ring.region == region).map(ring => copy ring.outline(@vertices))
  whole = extent_of(outlines.flat_map(outline => outline))
  @drawn_area(region).abs()
    <= 1e-12 * outlines.sum(outline => {
      own = extent_of(outline)
      own.x * whole.y + own.y * whole.x
    })
}

fn extent_of(points: [Point]) -> Point {
  (xs, ys) = (points.map(point => point.x), points.map(point => point.y))
  at((xs.max() else 0.0) - (xs.min() else 0.0), (ys.max() else 0.0) - (ys.min() else 0.0))
}

// Returns what a ring adds to its region, with the wrong sign if it's been turned inside out.
fn Sheet.upright_area(self, ring: Ring, before: Sheet) -> F64 {
  (was, now) = (before.ring_area(ring), @ring_area(ring))

  // A line or a balanced figure of eight had no winding to keep.
  outline = before.vertices[ring.first..ring.first + ring.size]
  width = outline.sum(point => (point.x - outline[0].x).abs())
  height = outline.sum(point => (point.y - outline[0].y).abs())
  if was.abs() <= 1e-14 * width * height { return now.abs() }

  if (was < 0.0) == ring.is_hole { now } else { -now }
}

pub fn Sheet.encloses(self, ring: Ring, point: Point) -> Bool {
  var is_inside = false
  for i in 0..ring.size {
    (a, b) = (@vertices[ring.first + i], @vertices[ring.first + (i + 1) % ring.size])
    if (a.y > point.y) != (b.y > point.y)
        and point.x < a.x + (b.x - a.x) * (point.y - a.y) / (b.y - a.y) {
      is_inside = not is_inside
    }
  }

  is_inside
}

// ---- Comparing points ----

pub fn bits(points: [Point]) -> List<(u64, u64)> {
  points.map(point => (point.x.bits(), point.y.bits()))
}

fn places(points: [Point]) -> List<(u64, u64)> {
  bits(points.map(point => at(point.x + 0.0, point.y + 0.0)))
}

pub fn gap(one: Point, other: Point) -> F64 {
  max((one.x - other.x).abs(), (one.y - other.y).abs())
}

fn on_step(coordinate: F64, step: F64) -> F64 {
  steps = coordinate.abs() / step
  whole = steps.floor() + if steps - steps.floor() >= 0.5 { 1.0 } else { 0.0 }
  if whole == 0.0 { 0.0 } else { whole.copysign(coordinate) * step }
}

pub fn are_multiples(points: [Point], step: F64) -> Bool {
  points.all(point => point.x.floor_mod(step) == 0.0 and point.y.floor_mod(step) == 0.0)
}
