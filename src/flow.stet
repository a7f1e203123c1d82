// One pass over a map, which lets a painted density spread until it's even and carries points
// along.

import ./diffusion { Diffusion }
import ./frame { Frame }
import ./geometry { Point, stay_joined }
import ./route { carried_nowhere, carried_one_step, were_carried }
import ./warp { Warp, max_strain }

// A step aims at this strain, which is low enough that few of them turn out to be too long.
const wanted_strain = 0.75 * max_strain

// The time of the first step, in which density spreads by about a cell.
const first_step = 0.5

// No positive density needs a step this short, so if one is still refused, the pass ends there.
const shortest_step = 1e-3

// By this time, density has spread over about four cells, and a coarser grid shows it as well.
const time_to_blur = 8.0

// Returns true if any step had to be shortened.
pub fn even_out(edit points: [Point], finest: Frame, take density: List<F64>) -> Bool {
  proved require density.size == finest.width * finest.height

  claim stay_joined(old points, points)
  claim were_carried(old points, points)

  proof carried_nowhere(points)
  var frame = finest, diffusion = Diffusion.new(frame.width, frame.height, density)
  var step = first_step, elapsed = 0.0, was_shortened = false
  while elapsed < time_to_settle(frame) and step >= shortest_step {
    invariant diffusion.width == frame.width and diffusion.height == frame.height
    invariant times_are_bounded(elapsed, step)

    // Each time, the grid gets coarser, or time passes, or else the step gets shorter.
    decreases (frame.width, (1 << 50) - ticks(elapsed), ticks(step))

    diffusion.propose(step)
    (warp, strain) = Warp.of(frame, diffusion.shifts) catch too_long {
      proof shortening_counts(step, min(0.5, wanted_strain / too_long.strain))
      step *= min(0.5, wanted_strain / too_long.strain)
      was_shortened = true
      continue
    }

    spec before = points
    warp.carry(edit points)
    proof carried_one_step(old points, before, warp, points)
    diffusion.accept()
    proof stepping_counts(elapsed, step)
    elapsed += step

    // A step that's much longer than all before it would spread along the axes, and not in circles.
    proof next_step_is_bounded(elapsed, min(step * wanted_strain / strain, 2.0 * elapsed))
    step = min(step * wanted_strain / strain, 2.0 * elapsed)

    if elapsed >= time_to_blur and frame.coarser() is some(coarser) {
      frame = coarser
      diffusion = diffusion.coarser()

      // Time is measured in square cells.
      (step, elapsed) = (step / 4.0, elapsed / 4.0)
    }
  }

  was_shortened
}

// By then, under 1% is left of even the widest wave of density.
fn time_to_settle(frame: Frame) -> F64 {
  claim result <= 3e8

  side = max(frame.width, frame.height)
  F64(side * side)
}

// The rest of this file shows that a pass ends. A step may be NaN, which ends it at once.
spec fn times_are_bounded(elapsed: F64, step: F64) -> Bool {
  0.0 <= elapsed <= 2e9 and (elapsed > 3e8 or not (step > 1e9))
}

// Counts a time in units that are well under the shortest step.
spec fn ticks(time: F64) -> Int { (time * 8192.0).to_int_clamped(0, 1 << 50) }

proof fn shortening_counts(step: F64, factor: F64) {
  require shortest_step <= step <= 1e9, not (factor > 0.5)

  claim ticks(step * factor) < ticks(step) and not (step * factor > 1e9)
}

proof fn stepping_counts(elapsed: F64, step: F64) {
  require 0.0 <= elapsed <= 3e8, shortest_step <= step <= 1e9

  claim ticks(elapsed + step) > ticks(elapsed) and 0.0 <= elapsed + step <= 2e9
}

proof fn next_step_is_bounded(elapsed: F64, step: F64) {
  require 0.0 <= elapsed <= 2e9, not (step > 2.0 * elapsed)

  claim times_are_bounded(elapsed, step) and times_are_bounded(elapsed / 4.0, step / 4.0)
}
