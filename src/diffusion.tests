import math { pi }

// Returns densities from 0.001 to about 1,000.
fn uneven(levels: [u8]) -> List<F64> { levels.map(level => 0.001 * (F64(level) / 18.5).exp()) }

fn stride_time(level: u8) -> F64 { 0.01 * (F64(level) / 16.0).exp() }

test "a row solves the implicit equation" (levels: [u8; 7], length: u8) {
  (before, time) = (uneven(levels), stride_time(length))
  var after = List.filled(7, 0.0)
  spread_row(before, edit after, pivots(7, time), time)
  for i in 0..7 {
    outflow = time * (2.0 * after[i] - after[max(i - 1, 0)] - after[min(i + 1, 6)])
    expect (after[i] + outflow).is_near(before[i], 1e-6)
  }
}

test "a stride keeps the mass, and makes no new peak or trough" (levels: [u8; 20], length: u8) {
  before = uneven(levels)
  var diffusion = Diffusion.new(5, 4, before)
  diffusion.propose(stride_time(length))
  expect diffusion.density == before
  diffusion.accept()
  expect diffusion.density.sum().is_near(before.sum(), 1e-9)
  for density in diffusion.density {
    expect before.any(low => low <= density + 1e-9) and before.any(high => high >= density - 1e-9)
  }
}

test "the flow has no favored axis, and never crosses a wall" (levels: [u8; 20], length: u8) {
  density = uneven(levels)
  var wide = Diffusion.new(5, 4, density)
  var tall = Diffusion.new(4, 5, List.filled_by(20, i => density[i % 4 * 5 + i / 4]))
  wide.propose(stride_time(length))
  tall.propose(stride_time(length))
  for i, shift in wide.shifts {
    (x, y) = (i % 6, i / 6)
    mirrored = tall.shifts[x * 5 + y]
    expect shift.x.is_near(mirrored.y, 1e-8) and shift.y.is_near(mirrored.x, 1e-8)
    if x is 0 | 5 { expect shift.x == 0.0 }
    if y is 0 | 4 { expect shift.y == 0.0 }
  }
}

test "a gentle wave fades and flows as the heat equation says" {
  (wave, height) = (pi / 40.0, 0.001)
  start = List.filled_by(40, x => 1.0 + height * (wave * (F64(x) + 0.5)).cos())
  var diffusion = Diffusion.new(40, 1, start), traveled = 0.0
  for _ in 0..200 {
    diffusion.propose(0.5)
    traveled += diffusion.shifts[20].x
    diffusion.accept()
  }

  left = (-wave * wave * 100.0).exp()
  expect ((diffusion.density[0] - 1.0) / (start[0] - 1.0)).is_near(left, 0.002)
  expect (traveled * wave / height).is_near(1.0 - left, 0.002)
}

test "a coarser grid has the mean of each block" {
  fine = Diffusion.new(4, 2, [1.0, 2.0, 5.0, 5.0, 3.0, 6.0, 5.0, 9.0])
  expect fine.coarser().density == [3.0, 6.0]
}
