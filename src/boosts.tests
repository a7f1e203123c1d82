test "at first, a density is the factor by which its region has to grow" {
  expect Boosts.new(3).densities([-0.75, 0.0, 3.0], 1.0) == [4.0, 1.0, 0.25]
  expect Boosts.new(3).densities([-0.75, 0.0, 3.0], 0.5) == [2.0, 1.0, 0.5]
}

test "a region that lags is boosted, until it overshoots" {
  var boosts = Boosts.new(3)
  boosts.learn([1.0, 1.0, 0.0], [0.9, 0.1, 0.0])
  expect boosts.densities([1.0, 1.0, 1.0], 1.0) == [0.25, 0.5, 0.5]
  boosts.learn([0.9, 0.1, 0.0], [-0.5, 0.0, -0.1])
  expect boosts.factors == [1.0, 1.0, 1.0]
}
