test "the grid gets finer when progress slows, up to its limit" {
  var pace = Pace.new(300), sizes = List<Int>()
  for gain in [0.9, 0.5, 0.9, 0.0, 0.5] {
    pace.adjust(gain)
    sizes.push(pace.grid_size)
  }

  expect sizes == [128, 256, 256, 300, 300]
  expect pace.strength == 1.0
}

test "on the finest grid, useless passes weaken until they stall, and a useful one recovers" {
  var pace = Pace.new(64)
  for gain in [0.0, 0.0, 0.1, 0.005, 0.0] { pace.adjust(gain) }
  expect pace.strength == 0.125 and not pace.is_stalled()
  pace.adjust(0.0)
  expect pace.is_stalled()
}
