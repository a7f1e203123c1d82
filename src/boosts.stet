// Chooses the density that each region is painted with.
//
// A region that's narrow for its grid shares its cells with its neighbors, and so only moves part
// of the way that its density asks. Its error is exaggerated by a boost, which is learned from how
// it answered the earlier passes.

const max_boost = 1000.0

// Painting adds and subtracts densities along a row, so one above this would drown the others.
const max_density = 1e9

pub type Boosts { factors: List<F64> }

pub fn Boosts.new(region_count: Size) -> Boosts {
  Boosts { factors: List.filled(region_count, 1.0) }
}

pub spec fn Boosts.size(self) -> Int { @factors.size }

// Without a boost and at full strength, a density is the factor by which the region has to grow.
// With one it may be negative, to outweigh the rest of the cells that the region is in.
pub fn Boosts.densities(self, errors: [F64], strength: F64) -> List<F64> {
  proved require errors.size == @size()

  List.filled_by(errors.size, i => {
    growth = (1.0 + errors[i]).pow(-strength)
    min(1.0 + @factors[i] * (growth - 1.0), max_density)
  })
}

// Takes the regions' errors from before and after a pass.
pub fn Boosts.learn(edit self, before: [F64], after: [F64]) {
  proved require before.size == @size() and after.size == @size()

  for i, edit factor in @factors {
    remaining = after[i].log1p() / before[i].log1p()
    if remaining < 0.0 {
      // It overshot.
      factor = max(factor / (1.0 - remaining), 1.0)
    } else if 0.5 < remaining < 1.0 {
      factor = min(factor * 1.5, max_boost)
    }
  }
}
