import ./shapes { at, rectangle }

// Two unit squares, side by side.
const pair = rectangle(0.0, 0.0, 1.0, 1.0) + rectangle(1.0, 0.0, 2.0, 1.0)
const left = Ring { first: 0, size: 4, region: 0 }
const right = Ring { first: 4, size: 4, region: 1 }

test "the regions share the map's area by their values" {
  regions = Regions.new(pair, [], [left, right], [1.0, 3.0])
  expect regions.targets == [0.5, 1.5]
  expect regions.errors(pair) == [1.0, 1.0 / 1.5 - 1.0]
}

test "islands add and holes subtract, whichever way they wind" (is_reversed: Bool) {
  enclave = rectangle(1.0, 1.0, 2.0, 2.0)
  points = rectangle(0.0, 0.0, 3.0, 3.0)
    + (if is_reversed { enclave.reversed() } else { enclave })
    + rectangle(5.0, 0.0, 7.0, 1.0).reversed()
  rings = [left, right, Ring { ..right, region: 0, is_hole: true }, Ring { ..left, first: 8 }]
  expect net_areas(points, rings, 2) == [10.0, 1.0]
  expect covered_areas(points, rings, 2) == [10.0, 1.0]
}

test "values may be as large as a float can be" {
  expect Regions.new(pair, [], [left, right], [F64.max_value(); 2]).targets == [1.0, 1.0]
}

test "a coordinate that's out of range is refused" {
  bad = each(F64.nan(), F64.infinity(), -1e101)
  point = each(at(bad, 0.0), at(0.0, bad))
  expect Regions.new(pair + [point], [], [left, right], [1.0, 1.0]) fails :bad_vertex(8)
  expect Regions.new(pair, [at(0.0, 0.0), point], [left, right], [1.0, 1.0]) fails :bad_label(1)
}

test "a ring that names what doesn't exist is refused" {
  ring = each(
    Ring { ..right, first: -1 },
    Ring { ..right, first: Int.max_value() },
    Ring { ..right, size: -1 },
    Ring { ..right, size: 5 },
    Ring { ..right, size: Int.max_value() },
    Ring { ..right, region: -1 },
    Ring { ..right, region: 2 },
  )

  expect Regions.new(pair, [], [left, ring], [1.0, 1.0]) fails :bad_ring(1)
}

test "a value that no area could show is refused" {
  value = each(0.0, -1.0, F64.nan(), F64.infinity(), 1e-300)
  expect Regions.new(pair, [], [left, right], [1e300, value]) fails :bad_value(1)
}

test "a value is refused if its share or its target has lost digits" {
  (large, small, values) = each((1e99, 1e-61, [1e300, 1e-20]), (1e-150, 1e-150, [1.0, 1e-20]))
  points = rectangle(0.0, 0.0, large, large) + rectangle(-small, 0.0, 0.0, small)
  expect Regions.new(points, [], [left, right], values) fails :bad_value(1)
}

test "a region that encloses nothing is refused" {
  ring = each(left, Ring { ..right, size: 2 }, Ring { ..right, is_hole: true })
  expect Regions.new(pair, [], [left, ring], [1.0, 1.0]) fails :no_area(1)
}

test "a region whose area is only rounding error is refused" {
  line = [at(0.1, 0.2), at(0.2, 0.5), at(0.4, 1.1)]
  expect signed_area(line) != 0.0
  expect Regions.new(line, [], [Ring { ..left, size: 3 }], [1.0]) fails :no_area(0)
}

test "a region that's all hole is refused, wherever each ring begins" {
  land = [at(0.1, 0.2), at(0.7, 0.1), at(0.9, 0.7), at(0.3, 1.3)]
  rings = [Ring { ..left, first: each(0..4) }, Ring { ..left, first: each(0..4), is_hole: true }]
  expect Regions.new(land[..] + land, [], rings, [1.0]) fails :no_area(0)
}

test "a region is refused if its holes cover all of its land, even if their loops cancel" {
  eight = [at(-9.0, -9.0), at(9.0, 9.0), at(9.0, -9.0), at(-9.0, 9.0)]
  rings = [left, Ring { ..left, first: 4, is_hole: true }]
  expect Regions.new(rectangle(5.0, 0.0, 6.0, 1.0) + eight, [], rings, [1.0]) fails :no_area(0)
}

test "islets that are far apart are measured truly, or refused if rounding would spoil that" {
  size = each(1e-6, 1e-8, 1e-10, 1e-14)
  points = rectangle(1.0, 1.0, 1.0 + size, 1.0 + size) + rectangle(0.0, 0.0, size, size)
  rings = [left, Ring { ..left, first: 4 }]
  if size < 1e-9 {
    expect Regions.new(points, [], rings, [1.0]) fails :no_area(0)
  } else {
    area = ((1.0 + size) - 1.0).powi(2) + size * size
    expect Regions.new(points, [], rings, [1.0]).targets[0].is_near(area, 1e-7 * area)
  }
}

test "a region is refused if it's so narrow that its width has lost digits" {
  (width, height) = each((1.5e-323, 1e99), (1e99, 1.5e-323))
  points = [at(0.0, 0.0), at(width, 0.0), at(0.0, height)]
  expect Regions.new(points, [], [Ring { ..left, size: 3 }], [1.0]) fails :no_area(0)
}

test "a long thin region is accepted, whichever way it runs" {
  // A strip that's a centimeter wide and a thousand kilometers long.
  strip = [at(0.0, 0.0), at(0.01, 0.0), at(each(0.0, 1e6), 1e6)]
  expect Regions.new(strip, [], [Ring { ..left, size: 3 }], [1.0]) succeeds
}

test "a mirror image has the same errors, but is inverted" {
  regions = Regions.new(pair, [], [left, right], [1.0, 3.0])
  mirrored = pair.map(point => at(-point.x, point.y))
  expect regions.errors(mirrored) == regions.errors(pair)
  expect regions.is_any_inverted(mirrored) and not regions.is_any_inverted(pair)
  expect not Regions.new(mirrored, [], [left, right], [1.0, 3.0]).is_any_inverted(mirrored)
}
