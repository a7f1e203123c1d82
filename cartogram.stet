// Resizes a map's regions so that each one's area shows its value.

part cleaning

import ./src/corners { slack_of }
import ./src/frame { GridSize, off_the_grid }
import ./src/geometry { Point, Ring, stay_joined }
import ./src/problem { Problem }
import ./src/regions { Regions }
import ./src/rounding {
  are_on_step, is_valid_step, rounded_map, were_carried_and_rounded, were_rounded,
}
import ./src/route { carried_nowhere, were_carried }
import ./src/solver { Outcome, solve }
import ./src/tangles { tangled_regions }

pub data Options {
  // How far a region's area may be from its target, where 0.01 is 1%. It's finite and not negative.
  tolerance: F64 = 0.01,
  // The most times that density is painted and spread. With 0, the map isn't resized.
  max_passes: Int = 100,
  // The most grid cells along the map's longer side, from 16 to 8,192.
  max_grid_size: Int = 1024,
  // Each resized coordinate is rounded to the nearest multiple of this, in the map's units, and the
  // report is of the rounded map. It's from 1e-100 to 1e100, or 0 for no rounding.
  step: F64 = 0.0,
}

pub data Report {
  outcome: Outcome,
  // Each region's remaining error, where 0.02 is 2% too large, and -0.02 is 2% too small.
  errors: List<F64>,
  // The regions, in order, that have come to overlap by over a thousandth of the smaller, or have a
  // border that has come to cross another, or a ring that has flipped or passed wholly into or out
  // of another. That can happen beside a long straight edge, whatever the outcome. The cure is to
  // give the first map to `resize_cleanly`, which adds vertices. Rounding can do it too, and then
  // it may take a finer step.
  tangled: List<Int>,
  // The number of passes that were tried, including any that were undone.
  passes: Int,
}

export fn default_options() -> Options { Options {} }

// Moves the vertices and labels in place, until each region's share of the map's area is its share
// of the values. There's one value for each region. Vertices that are in no ring, such as a
// river's, are carried along too. If the input is refused, nothing has moved.
export fn resize(
  edit vertices: [Point],
  edit labels: [Point],
  rings: [Ring],
  values: [F64],
  options: Options,
) -> Report fails Problem {
  // Borders stay joined, and a label that sat on a vertex still does.
  claim stay_joined(old vertices + old labels, vertices + labels)

  // Some one series of strides, none of which folds, takes each vertex and label to where it ends,
  // or with a step, to where it's rounded from. Copies of one corner may be rounded as one.
  claim if options.step == 0.0 { were_carried(old vertices + old labels, vertices + labels) }
  claim if succeeds and options.step != 0.0 {
    spec slack = slack_of(old vertices, rings)
    were_carried_and_rounded(old vertices + old labels, vertices + labels, slack, options.step)
  }

  // With a step, everything comes back on it, whatever the outcome.
  claim if succeeds and options.step != 0.0 { are_on_step(vertices + labels, options.step) }

  // Success is claimed exactly when every region is within the tolerance.
  claim if succeeds { result.errors.size == values.size }
  claim if succeeds {
    (result.outcome is :within_tolerance)
      == every error in result.errors { error.abs() <= options.tolerance }
  }

  // The errors are those of the map that the caller gets back.
  claim if succeeds {
    spec given = Regions.new(old vertices, old labels, rings, values)
    if options.step == 0.0 {
      identical(result.errors, given.errors(vertices + labels))
    } else {
      identical(result.errors, given.rounded_errors(vertices + labels))
    }
  }

  // It keeps to the limit on passes, and only blames that limit if it was reached.
  claim if succeeds { 0 <= result.passes <= options.max_passes }
  claim if succeeds and result.outcome is :out_of_passes { result.passes == options.max_passes }

  // A map that's already close enough takes no pass, and without a pass it's only rounded.
  claim if succeeds {
    spec errors =
      Regions.new(old vertices, old labels, rings, values).errors(old vertices + old labels)
    if every error in errors { error.abs() <= options.tolerance } { result.passes == 0 }
  }

  claim if succeeds and result.passes == 0 {
    spec start = old vertices + old labels
    spec slack = slack_of(old vertices, rings)
    if options.step == 0.0 {
      identical(vertices + labels, start)
    } else {
      were_rounded(start, start, vertices + labels, slack, options.step)
    }
  }

  // Bad input is always refused.
  claim if succeeds {
    (every point in old vertices + old labels { is_good_point(point) })
      and (every ring in rings { is_good_ring(ring, vertices.size, values.size) })
      and (every value in values { is_good_value(value) })
      and 0.0 <= options.tolerance < F64.infinity()
      and 16 <= options.max_grid_size <= 8192
      and is_good_step(options.step)
  }

  // The reason is true. Whether a region or its share is too small to measure is only tested.
  claim if fails :bad_vertex(i) { i < vertices.size and not is_good_point(vertices[i]) }
  claim if fails :bad_label(i) { i < labels.size and not is_good_point(labels[i]) }
  claim if fails :bad_ring(i) {
    i < rings.size and not is_good_ring(rings[i], vertices.size, values.size)
  }

  claim if fails :bad_value(i) {
    i < values.size and (not is_good_value(values[i]) or values.all(value => is_good_value(value)))
  }

  claim if fails :no_area(i) { i < values.size }
  claim if fails :bad_tolerance { not (0.0 <= options.tolerance < F64.infinity()) }
  claim if fails :bad_max_passes { options.max_passes < 0 }
  claim if fails :bad_max_grid_size { not (16 <= options.max_grid_size <= 8192) }
  claim if fails :bad_step { not is_good_step(options.step) }
  claim not fails :bad_join_distance and not fails :bad_max_vertices

  // Input that's refused is left as it was.
  claim if fails {
    identical(vertices, old vertices) and identical(labels, old labels)
  }

  // A panic would abort the caller's tool. The one that's left rests on rounding, and is tested.
  claim never panics except [off_the_grid]
  claim terminates

  proof carried_nowhere(vertices + labels)
  max_grid_size = check_options(options)
  regions = Regions.new(vertices, labels, rings, values)

  var points = vertices + labels
  var solution = solve(edit points, regions, options.tolerance, options.max_passes, max_grid_size)

  // Rounding changes areas and can make borders cross, so it comes before the map is judged.
  if options.step != 0.0 {
    points = rounded_map(vertices + labels, points, regions.rings, regions.slack, options.step)
    solution = solution.with_errors(regions.rounded_errors(points), options.tolerance)
  }

  tangled = tangled_regions(vertices, points[..vertices.size], regions.rings, values.size)
  vertices.copy_from(points[..vertices.size])
  labels.copy_from(points[vertices.size..])
  Report { outcome: solution.outcome, errors: solution.errors, tangled, passes: solution.passes }
}

// Returns the largest grid that they allow.
fn check_options(options: Options) -> GridSize fails Problem {
  if not (options.tolerance >= 0.0 and options.tolerance.is_finite()) { fail :bad_tolerance }
  if options.max_passes < 0 { fail :bad_max_passes }
  max_grid_size = GridSize.of(options.max_grid_size) else fail :bad_max_grid_size
  if not is_valid_step(options.step) { fail :bad_step }
  max_grid_size
}

spec fn is_good_point(point: Point) -> Bool {
  -1e100 <= point.x <= 1e100 and -1e100 <= point.y <= 1e100
}

spec fn is_good_value(value: F64) -> Bool { 0.0 < value < F64.infinity() }

spec fn is_good_step(step: F64) -> Bool { step == 0.0 or (step >= 1e-100 and step <= 1e100) }

spec fn is_good_ring(ring: Ring, vertex_count: Int, region_count: Int) -> Bool {
  ring.first >= 0
    and ring.size >= 0
    and ring.first + ring.size <= vertex_count
    and 0 <= ring.region < region_count
}
