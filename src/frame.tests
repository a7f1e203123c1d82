import ./shapes { at, rectangle }

const box = Ring { first: 0, size: 4, region: 0 }

test "the map is in the middle, with a quarter of its length of sea on each side" {
  frame = Frame.around(rectangle(10.0, 20.0, 18.0, 24.0), [box], 64)
  expect (frame.width, frame.height, frame.cell) == (96, 64, 0.125)
  expect frame.locate(at(10.0, 20.0)) == at(16.0, 16.0)
  expect frame.locate(at(18.0, 24.0)) == at(80.0, 48.0)
}

test "a far point that's in no ring doesn't cost the map its cells" {
  points = rectangle(0.0, 0.0, 8.0, 8.0) + [at(1e9, 1e9)]
  expect Frame.around(points, [box], 64).cell == 0.125
}

test "a tiny map that's far from the origin is still in the middle" {
  frame = Frame.around(rectangle(1e16, 0.0, 1e16 + 2.0, 2.0), [box], 64)
  expect frame.locate(at(1e16, 0.0)) == at(16.0, 16.0)
}

test "a coarser frame covers the same ground" {
  frame = Frame.around(rectangle(10.0, 20.0, 18.0, 24.0), [box], 64)
  coarser = frame.coarser() else panic("its sides are even")
  expect (coarser.width, coarser.height) == (48, 32)
  expect coarser.locate(at(18.0, 24.0)) == at(40.0, 24.0)
  expect each(Frame { ..frame, width: 95 }, Frame { ..frame, height: 63 }).coarser() is none
}
