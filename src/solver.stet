// Repeats passes of the flow until the areas are close enough, or stop getting closer.

import ./boosts { Boosts }
import ./flow { even_out }
import ./frame { Frame, GridSize }
import ./geometry { Point, Ring, stay_joined }
import ./pace { Pace }
import ./paint { paint }
import ./regions { Measure, Regions }
import ./route { carried_further, carried_nowhere, were_carried }

// Only `within_tolerance` is a success. After the others, the map is as far as it got.
pub type Outcome =
  // Every region's error is within the tolerance.
  | within_tolerance
  // More passes may help.
  | out_of_passes
  // Passes stopped helping. A finer grid may help a tiny region, and more vertices a plain one.
  // If rounding took the map out of the tolerance, it needs a finer step.
  | stalled

pub data Solution { outcome: Outcome, errors: List<F64>, passes: Int }

// One pass asks no cell to grow or shrink by more than this factor. The rest is left for later
// passes, which see the shapes that this one made.
const max_factor = 100.0

pub fn solve(
  edit points: List<Point>,
  regions: Regions,
  tolerance: F64,
  max_passes: Int,
  max_grid_size: GridSize,
) -> Solution {
  proved require points.size >= regions.vertex_count

  claim stay_joined(old points, points)
  claim were_carried(old points, points)
  claim result.errors.size == regions.targets.size
  claim identical(result.errors, regions.errors(points))
  claim (result.outcome is :within_tolerance)
    == every error in result.errors { error.abs() <= tolerance }
  claim 0 <= result.passes <= max(max_passes, 0)
  claim if result.outcome is :out_of_passes { result.passes >= max_passes }
  claim if every error in regions.errors(old points) { error.abs() <= tolerance } {
    result.passes == 0
  }

  claim if result.passes == 0 { identical(points, old points) }

  proof carried_nowhere(points)
  errors = regions.errors(points)
  if is_within(errors, tolerance) {
    return Solution { outcome: :within_tolerance, errors, passes: 0 }
  }

  // Net areas do nearly all of the work, since they're quick, and steer well even while a region is
  // twisted. The second round takes no pass unless a covered area is still off.
  rough = fit(edit points, regions, :net, tolerance, max_passes, max_grid_size)
  spec middle = points
  exact = fit(edit points, regions, :covered, tolerance, max_passes - rough.passes, max_grid_size)
  proof carried_further(old points, middle, points)
  Solution { ..exact, passes: rough.passes + exact.passes }
}

// One round of passes, which judges each of them by one measure of area.
fn fit(
  edit points: List<Point>,
  regions: Regions,
  measure: Measure,
  tolerance: F64,
  max_passes: Int,
  max_grid_size: GridSize,
) -> Solution {
  proved require points.size >= regions.vertex_count

  claim stay_joined(old points, points)
  claim were_carried(old points, points)
  claim identical(result.errors, regions.errors_of(regions.areas(points, measure)))
  claim (result.outcome is :within_tolerance)
    == every error in result.errors { error.abs() <= tolerance }
  claim 0 <= result.passes <= max(max_passes, 0)
  claim if result.outcome is :out_of_passes { result.passes >= max_passes }
  claim if result.passes == 0 { identical(points, old points) }

  proof carried_nowhere(points)
  var errors = regions.errors_of(regions.areas(points, measure))
  var passes = 0
  var pace = Pace.new(max_grid_size)
  var boosts = Boosts.new(errors.size)
  var abandoned = Set<Int>(), is_cut_short = false
  loop {
    invariant were_carried(old points, points)
    invariant points.size == old points.size and errors.size == regions.targets.size
    decreases max_passes - passes

    // A region that can't be fitted keeps pulling its neighbors off their targets. So at the first
    // stall the worst regions are left as they are, and the rest get another try.
    if pace.is_stalled() {
      if not abandoned.is_empty() { break }
      abandoned = worst_regions(errors)
      pace.restore_strength()
      boosts = Boosts.new(errors.size)
    }

    before = without(errors, abandoned)
    if is_within(before, tolerance) { break }
    if passes >= max_passes {
      is_cut_short = true
      break
    }

    passes += 1
    densities = boosts.densities(before, pace.strength)
    draft = after_pass(points, regions.rings, densities, pace.grid_size)
    draft_areas = regions.areas(draft, measure)
    draft_errors = regions.errors_of(draft_areas)
    after = without(draft_errors, abandoned)
    boosts.learn(before, after)
    gain = 1.0 - misfit(after) / misfit(before)
    if gain > 0.0 and regions.are_intact(draft, draft_areas) {
      proof carried_further(old points, points, draft)
      points = draft
      errors = draft_errors
      pace.adjust(gain)
    } else {
      pace.adjust(0.0)
    }
  }

  Solution { outcome: outcome_of(errors, tolerance, is_cut_short), errors, passes }
}

// Judges a solution again, by the errors that it has once its points are rounded.
pub fn Solution.with_errors(self, take errors: List<F64>, tolerance: F64) -> Solution {
  outcome = outcome_of(errors, tolerance, is_cut_short: @outcome is :out_of_passes)
  Solution { outcome, errors, passes: @passes }
}

fn outcome_of(errors: [F64], tolerance: F64, is_cut_short: Bool) -> Outcome {
  if is_within(errors, tolerance) {
    :within_tolerance
  } else if is_cut_short {
    :out_of_passes
  } else {
    :stalled
  }
}

fn is_within(errors: [F64], tolerance: F64) -> Bool {
  errors.all(error => error.abs() <= tolerance)
}

// Half the right area counts the same as twice the right area.
fn misfit(errors: [F64]) -> F64 { errors.sum(error => error.log1p().powi(2)) }

// Returns the regions that are at least a tenth as far off as the worst one.
fn worst_regions(errors: [F64]) -> Set<Int> {
  distances = errors.map(error => error.log1p().abs())
  var worst = Set<Int>()
  farthest = distances.max() else return worst
  for region, distance in distances {
    if distance >= farthest / 10.0 { worst.add(region) }
  }

  worst
}

fn without(errors: [F64], abandoned: Set<Int>) -> List<F64> {
  List.filled_by(errors.size, region => if abandoned.has(region) { 0.0 } else { errors[region] })
}

fn after_pass(points: [Point], rings: [Ring], densities: [F64], size: GridSize) -> List<Point> {
  proved require every ring in rings { ring.fits(points.size, densities.size) }
  proved require any ring in rings { ring.size > 0 }

  claim stay_joined(points, result)
  claim were_carried(points, result)

  frame = Frame.around(points, rings, size)
  var cells = paint(frame, points, rings, densities)
  for edit cell in cells { cell = cell.clamp(1.0 / max_factor, max_factor) }

  var draft = copy points
  _ = even_out(edit draft, frame, cells)
  draft
}
