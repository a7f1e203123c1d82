// Repeats passes of the flow until the areas are close enough, or stop getting closer.

import ./boosts { Boosts }
import ./flow { even_out }
import ./frame { Frame, GridSize }
import ./geometry { Point, Ring, stay_joined }
import ./pace { Pace }
import ./paint { paint }
import ./regions { Regions }

// Only `within_tolerance` is a success. After the others, the map is the closest that was reached.
pub type Outcome =
  // Every region's error is within the tolerance.
  | within_tolerance
  // More passes may help.
  | out_of_passes
  // Passes stopped helping. A finer grid may help a tiny region, and more vertices a plain one.
  | stalled

pub data Solution { outcome: Outcome, errors: List<F64>, passes: Int }

// One pass asks no cell to grow or shrink by more than this factor. The rest is left for later
// passes, which see the shapes that this one made.
const max_factor = 100.0

pub fn solve(
  edit points: List<Point>,
  regions: Regions,
  tolerance: F64,
  max_passes: Int,
  max_grid_size: GridSize,
) -> Solution {
  claim stay_joined(old points, points)
  claim identical(result.errors, regions.errors(points))
  claim (result.outcome is :within_tolerance)
    == every error in result.errors { error.abs() <= tolerance }

  var errors = regions.errors(points), passes = 0, pace = Pace.new(max_grid_size)
  var boosts = Boosts.new(errors.size)
  while not is_within(errors, tolerance) and passes < max_passes and not pace.is_stalled() {
    invariant stay_joined(old points, points) and identical(errors, regions.errors(points))

    passes += 1
    draft =
      after_pass(points, regions.rings, boosts.densities(errors, pace.strength), pace.grid_size)
    draft_errors = regions.errors(draft)
    boosts.learn(errors, draft_errors)
    gain = 1.0 - misfit(draft_errors) / misfit(errors)
    if gain > 0.0 and not regions.is_any_inverted(points, draft) {
      points = draft
      errors = draft_errors
      pace.adjust(gain)
    } else {
      pace.adjust(0.0)
    }
  }

  outcome: Outcome = if is_within(errors, tolerance) {
    :within_tolerance
  } else if pace.is_stalled() {
    :stalled
  } else {
    :out_of_passes
  }

  Solution { outcome, errors, passes }
}

fn is_within(errors: [F64], tolerance: F64) -> Bool {
  errors.all(error => error.abs() <= tolerance)
}

// Half the right area counts the same as twice the right area.
fn misfit(errors: [F64]) -> F64 { errors.sum(error => error.log1p().powi(2)) }

fn after_pass(points: [Point], rings: [Ring], densities: [F64], size: GridSize) -> List<Point> {
  claim stay_joined(points, result)

  frame = Frame.around(points, rings, size)
  var cells = paint(frame, points, rings, densities)
  for edit cell in cells { cell = cell.clamp(1.0 / max_factor, max_factor) }

  var draft = copy points
  _ = even_out(edit draft, frame, cells)
  draft
}
