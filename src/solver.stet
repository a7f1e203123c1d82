// Repeats passes of the flow until the areas are close enough, or stop getting closer.

import ./flow { even_out }
import ./frame { Frame, GridSize }
import ./geometry { Point }
import ./paint { paint }
import ./regions { Regions }

// Only `within_tolerance` is a success. After the others, the map is the closest that was reached.
pub type Outcome =
  // Every region's error is within the tolerance.
  | within_tolerance
  // More passes may help.
  | out_of_passes
  // Passes stopped helping. A finer grid may help a tiny region, and more vertices a plain one.
  | stalled

pub data Solution { outcome: Outcome, errors: List<F64>, passes: Int }

// One pass asks no region to grow or shrink by more than this factor. The rest is left for later
// passes, which see the shapes that this one made.
const max_factor = 100.0

// A pass that does harm is undone. Unless it takes this much off the misfit, the next one has half
// its strength, down to `min_strength`.
const min_gain = 0.01
const min_strength = 0.1

pub fn solve(
  edit points: List<Point>,
  regions: Regions,
  tolerance: F64,
  max_passes: Int,
  grid_size: GridSize,
) -> Solution {
  var errors = regions.errors(points), passes = 0, strength = 1.0
  while not is_within(errors, tolerance) and passes < max_passes and strength >= min_strength {
    passes += 1
    draft = after_pass(points, regions, errors, grid_size, strength)
    draft_errors = regions.errors(draft)
    gain = 1.0 - misfit(draft_errors) / misfit(errors)
    is_kept = gain > 0.0 and not regions.is_any_inverted(points, draft)
    if is_kept {
      points = draft
      errors = draft_errors
    }

    strength = if is_kept and gain >= min_gain { min(2.0 * strength, 1.0) } else { strength / 2.0 }
  }

  outcome: Outcome = if is_within(errors, tolerance) {
    :within_tolerance
  } else if strength < min_strength {
    :stalled
  } else {
    :out_of_passes
  }

  Solution { outcome, errors, passes }
}

fn is_within(errors: [F64], tolerance: F64) -> Bool {
  errors.all(error => error.abs() <= tolerance)
}

// Half the right area counts the same as twice the right area.
fn misfit(errors: [F64]) -> F64 { errors.sum(error => error.log1p().powi(2)) }

fn after_pass(
  points: [Point],
  regions: Regions,
  errors: [F64],
  size: GridSize,
  strength: F64,
) -> List<Point> {
  frame = Frame.around(points, regions.rings, size)
  densities = errors.map(error => limited(1.0 / (1.0 + error)).pow(strength))
  var cells = paint(frame, points, regions.rings, densities)

  // Where regions overlap, their shortfalls add up, and could leave a density that isn't positive.
  for edit cell in cells { cell = limited(cell) }

  var draft = copy points
  _ = even_out(edit draft, frame, cells)
  draft
}

fn limited(density: F64) -> F64 { density.clamp(1.0 / max_factor, max_factor) }
