// Chooses each pass's grid and strength, by how much the one before it helped.

import ./frame { GridSize }

// The first passes are on a coarse grid, where they're cheap. It's made finer after each one that
// takes less than `good_gain` off the misfit.
const first_grid_size = 128
const good_gain = 0.7

// On the finest grid, a pass that takes off less than `min_gain` is followed by one of half its
// strength, down to `min_strength`.
const min_gain = 0.01
const min_strength = 0.1

pub type Pace {
  max_grid_size: GridSize,
  pub readonly grid_size: GridSize,
  // At 1, a pass tries to remove all of each region's error.
  pub readonly strength: F64 = 1.0,
}

pub fn Pace.new(max_grid_size: GridSize) -> Pace {
  Pace { max_grid_size, grid_size: min(first_grid_size, max_grid_size) }
}

// `gain` is the part of the misfit that the last pass removed, which is 0 if it was undone.
pub fn Pace.adjust(edit self, gain: F64) {
  if gain < good_gain and @grid_size < @max_grid_size {
    @grid_size = min(2 * @grid_size, @max_grid_size)
  } else if gain >= min_gain {
    @strength = min(2.0 * @strength, 1.0)
  } else {
    @strength /= 2.0
  }
}

pub fn Pace.is_stalled(self) -> Bool { @strength < min_strength }

pub fn Pace.restore_strength(edit self) { @strength = 1.0 }
