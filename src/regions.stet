// Checks a caller's map, and measures how far each region is from the area that its value asks for.

import ./corners { slack_of }
import ./cover { covered_area }
import ./geometry { Bounds, Point, Ring, is_collapsed, min_fill, signed_area }
import ./problem { Problem }
import ./sweep { Outline }

// Areas multiply coordinates, and this leaves their sums plenty of room in an F64.
const max_coordinate = 1e100

// A float below this has lost digits, so two areas that are far apart could be measured as equal.
const min_precise = F64.smallest_normal()

// A region that's been rounded to a slanted line measures as less than this much of its footprint.
const flat_fill = min_fill / 1000.0

// The two agree while none of a region's rings cross, overlap or leave each other.
pub type Measure =
  // The areas of its rings, less those of its holes. It's quick, and it's what painting weighs.
  | net
  // The ground that it covers when it's drawn. This is what the caller is told.
  | covered

// The rings of a map that has been checked, and the area that each region should have.
pub type Regions {
  pub readonly vertex_count: Size,
  pub readonly rings: List<Ring>,
  pub readonly targets: List<F64>,
  // How far apart the copies of a corner may be, for joining and for rounding.
  pub readonly slack: F64,
  // For each ring, whether its signed area was negative on the caller's map.
  were_reversed: List<Bool>,
}
  claim every ring in @rings { ring.fits(@vertex_count, @targets.size) }
  claim @targets.size == 0 or any ring in @rings { ring.size > 0 }
  claim @were_reversed.size == @rings.size

// The regions share out the area that they cover now, so the map as a whole keeps its size.
pub fn Regions.new(vertices: [Point], labels: [Point], rings: [Ring], values: [F64]) -> Regions
    fails Problem {
  claim if succeeds { result.targets.size == values.size }
  claim if succeeds { identical(result.slack, slack_of(vertices, rings)) }

  if vertices.find_where(is_out_of_range) is some(i) { fail :bad_vertex(i) }
  if labels.find_where(is_out_of_range) is some(i) { fail :bad_label(i) }
  if rings.find_where(ring => not ring.fits(vertices.size, values.size)) is some(i) {
    fail :bad_ring(i)
  }

  if values.find_where(value => not (value > 0.0 and value.is_finite())) is some(i) {
    fail :bad_value(i)
  }

  kept = without_collapsed(vertices, rings, values.size)
  areas = covered_areas(vertices, kept, values.size)
  if find_unmeasurable(vertices, kept, areas) is some(i) { fail :no_area(i) }

  (total, shares) = (areas.sum(), shares_of(values))
  targets = shares.map(share => share * total)
  for i, target in targets {
    is_precise = shares[i] >= min_precise and target >= min_precise
    if not (is_precise and (areas[i] / target).is_finite()) { fail :bad_value(i) }
  }

  were_reversed = List.filled_by(kept.size, i => signed_area(kept[i].outline(vertices)) < 0.0)
  slack = slack_of(vertices, rings)
  Regions { vertex_count: vertices.size, rings: kept, targets, slack, were_reversed }
}

pub fn Regions.areas(self, points: [Point], measure: Measure) -> List<F64> {
  proved require points.size >= @vertex_count

  match measure {
    :net => net_areas(points, @rings, @targets.size)
    :covered => covered_areas(points, @rings, @targets.size)
  }
}

// Returns each region's relative error, where 0.02 is 2% too large, and -0.02 is 2% too small.
pub fn Regions.errors(self, points: [Point]) -> List<F64> {
  proved require points.size >= @vertex_count

  @errors_of(@areas(points, :covered))
}

// The same, for a map that's been rounded to a step. Unlike a pass, that can flatten a region, and
// the trace of area that's left by the arithmetic could be far more than a tiny target.
pub fn Regions.rounded_errors(self, points: [Point]) -> List<F64> {
  proved require points.size >= @vertex_count

  @errors_of(visible_areas(points, @rings, @targets.size))
}

pub fn Regions.errors_of(self, areas: [F64]) -> List<F64> {
  proved require areas.size == @targets.size

  List.filled_by(@targets.size, i => areas[i] / @targets[i] - 1.0)
}

// Takes a map and its areas, and returns true if no region is inside out or too thin to measure.
pub fn Regions.are_intact(self, points: [Point], areas: [F64]) -> Bool {
  proved require points.size >= @vertex_count and areas.size == @targets.size

  find_unmeasurable(points, @rings, areas) is none and not @is_any_inverted(points)
}

// Returns true if a region is inside out, compared with the caller's map. Its errors wouldn't show
// that, since a ring may wind either way.
fn Regions.is_any_inverted(self, points: [Point]) -> Bool {
  proved require points.size >= @vertex_count

  var areas = List.filled(@targets.size, 0.0)
  for i, ring in @rings {
    area = signed_area(ring.outline(points))
    areas[ring.region] += if @were_reversed[i] == ring.is_hole { area } else { -area }
  }

  areas.any(area => area <= 0.0)
}

// A stray point that's far from the map would stretch the grid, and leave few cells for the land.
fn without_collapsed(points: [Point], rings: [Ring], region_count: Size) -> List<Ring> {
  proved require every ring in rings { ring.fits(points.size, region_count) }

  claim every ring in result { ring.fits(points.size, region_count) }

  var kept = List<Ring>()
  for ring in rings {
    if not is_collapsed(ring.outline(points)) { kept.push(ring) }
  }

  kept
}

fn is_out_of_range(point: Point) -> Bool {
  not (point.x.abs() <= max_coordinate and point.y.abs() <= max_coordinate)
}

// Returns the first region that encloses nothing, or too little for its area to be trusted.
fn find_unmeasurable(points: [Point], rings: [Ring], areas: [F64]) -> Size? {
  proved require every ring in rings { ring.fits(points.size, areas.size) }

  claim if areas.size > 0 and result is none {
    any ring in rings { ring.size > 0 }
  }

  // If a region's loops or holes cancel its land, painting can't push it either way.
  nets = net_areas(points, rings, areas.size)
  for i, footprint in footprints(points, rings, areas.size) {
    if not (is_enough(areas[i], footprint) and is_enough(nets[i], footprint)) { return i }
  }

  none
}

fn is_enough(area: F64, footprint: F64) -> Bool {
  area >= min_precise and area >= min_fill * footprint
}

// Returns the covered areas, with 0 for a region that's flat.
pub fn visible_areas(points: [Point], rings: [Ring], region_count: Size) -> List<F64> {
  proved require every ring in rings { ring.fits(points.size, region_count) }

  claim result.size == region_count

  var areas = covered_areas(points, rings, region_count)
  for i, footprint in footprints(points, rings, region_count) {
    if areas[i] < flat_fill * footprint { areas[i] = 0.0 }
  }

  areas
}

fn covered_areas(points: [Point], rings: [Ring], region_count: Size) -> List<F64> {
  proved require every ring in rings { ring.fits(points.size, region_count) }

  claim result.size == region_count

  var outlines = List.filled(region_count, List<Outline>())
  for ring in rings { outlines[ring.region].push(Outline.of(ring, points)) }
  outlines.map(own => covered_area(own))
}

fn net_areas(points: [Point], rings: [Ring], region_count: Size) -> List<F64> {
  proved require every ring in rings { ring.fits(points.size, region_count) }

  claim result.size == region_count
  claim if every ring in rings { ring.size == 0 } {
    every area in result { area == 0.0 }
  }

  var areas = List.filled(region_count, 0.0)
  for ring in rings {
    area = signed_area(ring.outline(points)).abs()
    areas[ring.region] += if ring.is_hole { -area } else { area }
  }

  areas
}

// Returns, for each region, the area that rounding is in proportion to. For one ring that's the
// rectangle around it. With more, each ring's sides are taken with those of the whole region.
fn footprints(points: [Point], rings: [Ring], region_count: Size) -> List<F64> {
  proved require every ring in rings { ring.fits(points.size, region_count) }

  claim result.size == region_count

  var wholes = List<Bounds?>.filled(region_count, none), areas = List.filled(region_count, 0.0)
  for ring in rings {
    bounds = Bounds.around(ring.outline(points)) else continue
    wholes[ring.region] = (wholes[ring.region] else bounds).joined(bounds)
  }

  for ring in rings {
    own = (Bounds.around(ring.outline(points)) else continue).extent()
    whole = (wholes[ring.region] else continue).extent()

    // Rounding stops getting finer at the smallest floats.
    (width, height) = (max(whole.x, min_precise), max(whole.y, min_precise))
    areas[ring.region] += (own.x * height + own.y * width) / 2.0
  }

  areas
}

fn shares_of(values: [F64]) -> List<F64> {
  // The values are scaled down first, since their plain sum could overflow.
  largest = values.max() else return []
  weights = values.map(value => value / largest)
  total_weight = weights.sum()
  weights.map(weight => weight / total_weight)
}
