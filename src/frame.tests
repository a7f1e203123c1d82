import random
import ./shapes { at, rectangle }

const box = Ring { first: 0, size: 4, region: 0 }

test "the map is in the middle, with a quarter of its length of sea on each side" {
  frame = Frame.around(rectangle(10.0, 20.0, 18.0, 24.0), [box], 64)
  expect (frame.width, frame.height, frame.cell) == (96, 64, 0.125)
  expect frame.locate(at(10.0, 20.0)) == at(16.0, 16.0)
  expect frame.locate(at(18.0, 24.0)) == at(80.0, 48.0)
}

test "a far point that's in no ring doesn't cost the map its cells" {
  points = rectangle(0.0, 0.0, 8.0, 8.0) + [at(1e9, 1e9)]
  expect Frame.around(points, [box], 64).cell == 0.125
}

test "a tiny map that's far from the origin is still in the middle" {
  frame = Frame.around(rectangle(1e16, 0.0, 1e16 + 2.0, 2.0), [box], 64)
  expect frame.locate(at(1e16, 0.0)) == at(16.0, 16.0)
}

test "a coarser frame covers the same ground" {
  frame = Frame.around(rectangle(10.0, 20.0, 18.0, 24.0), [box], 64)
  coarser = frame.coarser() else panic("its sides are even")
  expect (coarser.width, coarser.height) == (48, 32)
  expect coarser.locate(at(18.0, 24.0)) == at(40.0, 24.0)
  expect each(Frame { ..frame, width: 95 }, Frame { ..frame, height: 63 }).coarser() is none
}

// A panic is ruled out by proof, except that a ring could be off its grid. These test for that.
fn expect_on_grid(low: Point, high: Point, size: GridSize) {
  frame = Frame.around([low, high], [Ring { ..box, size: 2 }], size)
  (first, last) = (frame.locate(low), frame.locate(high))
  expect 3.0 <= first.x <= last.x <= F64(frame.width - 3)
  expect 3.0 <= first.y <= last.y <= F64(frame.height - 3)
}

test "there's sea around the most extreme maps, on a grid of every size" {
  (low, high) = each(
    (at(-1e100, -1e100), at(1e100, 1e100)),
    (at(-1e150, 0.0), at(1e150, 5e-324)),
    (at(0.0, 0.0), at(1e-154, 1.1e-154)),
    (at(1e100.nextafter(0.0), 0.1), at(1e100, 0.7)),
    (at(0.1, -1e16), at(0.7, -1e16 + 2.0)),
  )

  for size in 16..=8192 { expect_on_grid(low, high, size) }
}

test "there's sea around any map that's large enough to measure" (seed: Int, size: GridSize) {
  var rng = random.new(seed)
  for _ in 0..100 {
    sizes = List.filled_by(4, _ => 10.0.pow(420.0 * rng.float() - 320.0))
    low = at(sizes[0] * F64(rng.between(-1, 1)), sizes[1] * F64(rng.between(-1, 1)))
    high = at(low.x + sizes[2], low.y + sizes[3])
    if max(high.x - low.x, high.y - low.y) >= 1e-160 { expect_on_grid(low, high, size) }
  }
}
