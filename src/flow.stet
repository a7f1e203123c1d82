// One pass over a map, which lets a painted density spread until it's even and carries points
// along.

import ./diffusion { Diffusion }
import ./frame { Frame }
import ./geometry { Point, stay_joined }
import ./route { carried_nowhere, carried_one_stride, were_carried }
import ./warp { Warp, max_strain }

// A stride aims at this strain, which is low enough that few of them turn out to be too long.
const wanted_strain = 0.75 * max_strain

// The time of the first stride, in which density spreads by about a cell.
const first_stride = 0.5

// No positive density needs a stride this short, so if one is still refused, the pass ends there.
const shortest_stride = 1e-3

// By this time, density has spread over about four cells, and a coarser grid shows it as well.
const time_to_blur = 8.0

// Returns true if any stride had to be shortened.
pub fn even_out(edit points: [Point], finest: Frame, take density: List<F64>) -> Bool {
  proved require density.size == finest.width * finest.height

  claim stay_joined(old points, points)
  claim were_carried(old points, points)

  proof carried_nowhere(points)
  var frame = finest, diffusion = Diffusion.new(frame.width, frame.height, density)
  var stride = first_stride, elapsed = 0.0, was_shortened = false
  while elapsed < time_to_settle(frame) and stride >= shortest_stride {
    invariant diffusion.width == frame.width and diffusion.height == frame.height
    invariant times_are_bounded(elapsed, stride)

    // Each time, the grid gets coarser, or time passes, or else the stride gets shorter.
    decreases (frame.width, (1 << 50) - ticks(elapsed), ticks(stride))

    diffusion.propose(stride)
    (warp, strain) = Warp.of(frame, diffusion.shifts) catch too_long {
      proof shortening_counts(stride, min(0.5, wanted_strain / too_long.strain))
      stride *= min(0.5, wanted_strain / too_long.strain)
      was_shortened = true
      continue
    }

    spec before = points
    warp.carry(edit points)
    proof carried_one_stride(old points, before, warp, points)
    diffusion.accept()
    proof striding_counts(elapsed, stride)
    elapsed += stride

    // A stride that's much longer than all before it would spread along the axes, and not in
    // circles.
    proof next_stride_is_bounded(elapsed, min(stride * wanted_strain / strain, 2.0 * elapsed))
    stride = min(stride * wanted_strain / strain, 2.0 * elapsed)

    if elapsed >= time_to_blur and frame.coarser() is some(coarser) {
      frame = coarser
      diffusion = diffusion.coarser()

      // Time is measured in square cells.
      (stride, elapsed) = (stride / 4.0, elapsed / 4.0)
    }
  }

  was_shortened
}

// By then, under 1% is left of even the widest wave of density.
fn time_to_settle(frame: Frame) -> F64 {
  claim result <= 3e8

  side = max(frame.width, frame.height)
  F64(side * side)
}

// The rest of this file shows that a pass ends. A stride may be NaN, which ends it at once.
spec fn times_are_bounded(elapsed: F64, stride: F64) -> Bool {
  0.0 <= elapsed <= 2e9 and (elapsed > 3e8 or not (stride > 1e9))
}

// Counts a time in units that are well under the shortest stride.
spec fn ticks(time: F64) -> Int { (time * 8192.0).to_int_clamped(0, 1 << 50) }

proof fn shortening_counts(stride: F64, factor: F64) {
  require shortest_stride <= stride <= 1e9, not (factor > 0.5)

  claim ticks(stride * factor) < ticks(stride) and not (stride * factor > 1e9)
}

proof fn striding_counts(elapsed: F64, stride: F64) {
  require 0.0 <= elapsed <= 3e8, shortest_stride <= stride <= 1e9

  claim ticks(elapsed + stride) > ticks(elapsed) and 0.0 <= elapsed + stride <= 2e9
}

proof fn next_stride_is_bounded(elapsed: F64, stride: F64) {
  require 0.0 <= elapsed <= 2e9, not (stride > 2.0 * elapsed)

  claim times_are_bounded(elapsed, stride) and times_are_bounded(elapsed / 4.0, stride / 4.0)
}
