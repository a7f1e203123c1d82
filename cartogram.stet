// Resizes a map's regions so that each one's area shows its value.

import ./src/frame { GridSize, off_the_grid }
import ./src/geometry { Point, Ring, stay_joined }
import ./src/problem { Problem }
import ./src/regions { Regions }
import ./src/route { carried_nowhere, were_carried }
import ./src/solver { Outcome, solve }
import ./src/tangles { tangled_regions }

pub data Options {
  // How far a region's area may be from its target, where 0.01 is 1%. It's finite and not negative.
  tolerance: F64 = 0.01,
  // The most times that density is painted and spread. With 0, the map is only measured.
  max_passes: Int = 100,
  // The most grid cells along the map's longer side, from 16 to 8,192.
  max_grid_size: Int = 1024,
}

pub data Report {
  outcome: Outcome,
  // Each region's remaining error, where 0.02 is 2% too large, and -0.02 is 2% too small.
  errors: List<F64>,
  // The regions with a border that has come to cross another, in order. That can happen beside a
  // long straight edge, whatever the outcome, and the cure is to give that edge more vertices.
  tangled: List<Int>,
  // The number of passes that were tried, including any that were undone.
  passes: Int,
}

export fn default_options() -> Options { Options {} }

// Moves the vertices and labels in place, until each region's share of the map's area is its share
// of the values. There's one value for each region. Vertices that are in no ring, such as a
// river's, are carried along too. If the input is refused, nothing has moved.
export fn resize(
  edit vertices: [Point],
  edit labels: [Point],
  rings: [Ring],
  values: [F64],
  options: Options,
) -> Report fails Problem {
  // Borders stay joined, and a label that sat on a vertex still does.
  claim stay_joined(old vertices + old labels, vertices + labels)

  // Every vertex and label keeps its index, and they all take the same steps, none of which folds.
  claim were_carried(old vertices + old labels, vertices + labels)

  // Success is claimed exactly when every region is within the tolerance.
  claim if succeeds { result.errors.size == values.size }
  claim if succeeds {
    (result.outcome is :within_tolerance)
      == every error in result.errors { error.abs() <= options.tolerance }
  }

  // The errors are those of the map that the caller gets back.
  claim if succeeds {
    identical(
      result.errors,
      Regions.new(old vertices, old labels, rings, values).errors(vertices + labels),
    )
  }

  // Input that's refused is left as it was.
  claim if fails {
    identical(vertices, old vertices) and identical(labels, old labels)
  }

  // A panic would abort the caller's tool. The one that's left rests on rounding, and is tested.
  claim never panics except [off_the_grid]

  proof carried_nowhere(vertices + labels)
  if not (options.tolerance >= 0.0 and options.tolerance.is_finite()) { fail :bad_tolerance }
  if options.max_passes < 0 { fail :bad_max_passes }
  max_grid_size = GridSize.of(options.max_grid_size) else fail :bad_max_grid_size
  regions = Regions.new(vertices, labels, rings, values)

  var points = vertices + labels
  solution = solve(edit points, regions, options.tolerance, options.max_passes, max_grid_size)
  tangled = tangled_regions(vertices, points, rings)
  vertices.copy_from(points[..vertices.size])
  labels.copy_from(points[vertices.size..])
  Report { outcome: solution.outcome, errors: solution.errors, tangled, passes: solution.passes }
}
