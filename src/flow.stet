// One pass over a map, which lets a painted density spread until it's even and carries points
// along.

import ./diffusion { Diffusion }
import ./frame { Frame }
import ./geometry { Point, stay_joined }
import ./route { carried_nowhere, carried_one_step, were_carried }
import ./warp { Warp, max_strain }

// A step aims at this strain, which is low enough that few of them turn out to be too long.
const wanted_strain = 0.75 * max_strain

// The time of the first step, in which density spreads by about a cell.
const first_step = 0.5

// No positive density needs a step this short, so if one is still refused, the pass ends there.
const shortest_step = 1e-3

// By this time, density has spread over about four cells, and a coarser grid shows it as well.
const time_to_blur = 8.0

// Returns true if any step had to be shortened.
pub fn even_out(edit points: [Point], finest: Frame, take density: List<F64>) -> Bool {
  proved require density.size == finest.width * finest.height

  claim stay_joined(old points, points)
  claim were_carried(old points, points)

  proof carried_nowhere(points)
  var frame = finest, diffusion = Diffusion.new(frame.width, frame.height, density)
  var step = first_step, elapsed = 0.0, was_shortened = false
  while elapsed < time_to_settle(frame) and step >= shortest_step {
    invariant were_carried(old points, points)
    invariant diffusion.width == frame.width and diffusion.height == frame.height

    diffusion.propose(step)
    (warp, strain) = Warp.of(frame, diffusion.shifts) catch too_long {
      step *= min(0.5, wanted_strain / too_long.strain)
      was_shortened = true
      continue
    }

    spec before = points
    warp.carry(edit points)
    proof carried_one_step(old points, before, warp, points)
    diffusion.accept()
    elapsed += step

    // A step that's much longer than all before it would spread along the axes, and not in circles.
    step = min(step * wanted_strain / strain, 2.0 * elapsed)

    if elapsed >= time_to_blur and frame.coarser() is some(coarser) {
      frame = coarser
      diffusion = diffusion.coarser()

      // Time is measured in square cells.
      (step, elapsed) = (step / 4.0, elapsed / 4.0)
    }
  }

  was_shortened
}

// By then, under 1% is left of even the widest wave of density.
fn time_to_settle(frame: Frame) -> F64 { F64(max(frame.width, frame.height)).powi(2) }
