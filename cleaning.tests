// Tests `resize_cleanly`. Those that only call `resize` are in cartogram.tests.

import random
import ./helpers/maps {
  across_a_lake, bad_steps, blurred, bricks, dented_squares, enclave_and_river, equal_squares,
  fields, hexagons, nearly_joined, off_the_step, one_sided, polygons, rectangles, six_squares,
  squares, two_squares, under_a_thin_row, with_border_at,
}
import ./helpers/odd_maps { clean_odd_map, odd_map, odd_step }
import ./helpers/sheets {
  Sheet, are_multiples, bits, check_splits, gap, no_passes, quick, resize_report,
}
import ./src/shapes { at, rectangle, side_by_dots }

// ---- The new map ----

test "a map that needs nothing is resized just as it is" {
  var sheet = squares(2, [1000.0, 3000.0], 1)
  map = sheet.clean_and_check()
  expect map.stop == :clean and map.sources == [0, 1, 2, 3, 4, 5, 6, 7]
  expect map.report == sheet.resize(Options {})
  expect (map.after, map.labels) == (sheet.vertices, sheet.labels)
}

test "a map with no regions is clean" {
  expect Sheet {}.clean_and_check(max_vertices: 0).stop == :clean
}

test "each ring gets vertices of its own, and a river's come last" {
  expect enclave_and_river().clean_and_check(no_passes).sources
    == [2, 3, 4, 5, 6, 7, 8, 9, 10, 6, 7, 8, 9, 10, 0, 1]
}

// ---- Joining ----

test "a vertex that's on one side of a border is put into the other" {
  expect resize_report(one_sided).tangled == [0, 1, 2]
  map = one_sided.clean_and_check(max_vertices: each(13, 1000))
  expect map.stop == :clean and map.before.size == 13
  expect map.before[..5] == [at(0.0, 0.0), at(2.0, 0.0), at(2.0, 1.0), at(2.0, 2.0), at(0.0, 2.0)]
  expect map.sources[..5] == [0, 1, none, 2, 3]
  expect bits([map.after[8], map.after[9]]) == bits([map.after[2], map.after[2]])
  expect one_sided.clean(Options {}, each(12, 0, -1, Int.min_value())) fails :bad_max_vertices
}

test "a vertex that's nearly on a border is put into it if it's within the join distance" {
  var sheet = copy one_sided
  sheet.vertices[7] = at(2.000001, 1.0)
  sheet.vertices[8] = at(2.000001, 1.0)
  near = sheet.clean_and_check(no_passes, join_distance: 0.00001)
  exact = sheet.clean_and_check(no_passes)
  expect near.before.size == 13 and near.before[2] == at(2.000001, 1.0)
  expect exact.before.size == 12
  for map in [near, exact] { expect map.after == map.before and map.stop == :stalled }

  distance = each(-1.0, F64.nan(), F64.infinity())
  expect sheet.clean(no_passes, join_distance: distance) fails :bad_join_distance
  sheet.values[1] = 0.0
  expect sheet.clean(no_passes, join_distance: each(0.0, distance)) fails :bad_value(1)
}

test "a ring that the resize ignores joins nothing, and neither does a river" {
  var sheet = rectangles([([0.0, 0.0, 4.0, 4.0], 1.0)])
  sheet.add_ring([at(2.0, 0.0), at(6.0, 0.0), at(2.0, 0.0)], 0)
  sheet.add_ring([], 0)
  sheet.vertices.push(at(0.0, 2.0))
  expect sheet.clean_and_check(join_distance: each(0.0, 0.1)).before == sheet.vertices
}

test "a neighbor is cured if its corner is across a slanted border by only rounding" {
  nearly_joined.expect_clean()
}

test "a vertex that only rounding kept from joining isn't put in until the map is in trouble" {
  waiting = nearly_joined.clean_and_check(no_passes)
  expect waiting.stop == :stalled and waiting.before.size == 12

  map = nearly_joined.clean_and_check()
  expect map.stop == :clean and map.before.size == 13 and map.before[2] == at(2.4, 2.0)
}

test "bricks come out clean even if their corners are only nearly on their neighbors" {
  set_time_limit(120s)
  var rng = random.new(each(0..30))
  blurred(bricks(edit rng), edit rng).expect_clean(quick, [0.0, 1e-9][rng.below(2)])
}

// ---- Splitting ----

test "a map that stalls with few vertices comes out clean, and is still the same map" {
  set_time_limit(120s)
  report = resize_report(six_squares)
  expect report.outcome == :stalled and report.tangled == [1, 2, 4, 5]

  map = six_squares.clean_and_check()
  expect map.stop == :clean and map.before.size > 24
  for i, ring in map.rings {
    center = six_squares.labels[i]
    outline = ring.outline(map.before)
    expect outline.all(point => max((point.x - center.x).abs(), (point.y - center.y).abs()) == 0.5)
    expect Sheet { vertices: map.before }.ring_area(ring) == -1.0
    expect Sheet { vertices: map.after }.encloses(ring, map.labels[i])
  }
}

test "an enclave and the hole around it are split alike" {
  set_time_limit(120s)
  expect resize_report(enclave_and_river()).tangled == [0, 1]
  map = enclave_and_river().clean_and_check()
  expect map.stop == :clean
  for points in [map.before, map.after] {
    expect bits(map.rings[1].outline(points)) == bits(map.rings[2].outline(points))
  }
}

test "cities in a country come out clean" {
  set_time_limit(120s)
  values = List.filled_by(625, i => if i % 5 == 2 and i / 25 % 5 == 2 { 30.0 } else { 1.0 })
  (sheet, options) = (squares(25, values, 1), Options { max_grid_size: 256 })
  report = resize_report(sheet, options)
  expect report.outcome == :stalled and report.tangled.size > 100
  expect sheet.clean_and_check(options, 30_000).stop == :clean
}

test "rows of squares whose values differ widely come out clean, and keep their labels" {
  set_time_limit(120s)
  var rng = random.new(each(0..20))
  sheet = squares(4, List.filled_by(12, _ => 50.0.pow(rng.float())), 1)
  map = sheet.clean_and_check(Options { max_grid_size: 64 }, 10_000)
  expect map.stop == :clean
  for i, label in map.labels {
    expect Sheet { vertices: map.after }.encloses(map.rings[i], label)
  }
}

// ---- Tangles ----

test "an islet that the mainland would swallow stays outside it, however near it is" {
  sheet = rectangles([
    ([0.0, 0.0, 8.0, 4.0], 32.0),
    ([3.5, 5.0, 4.5, 6.0], 3.0),
    ([3.95, each(4.02, 4.000001), 4.05, 4.12], 0.01),
  ])
  report = resize_report(sheet)
  expect report.outcome == :within_tolerance and report.tangled == [0, 2]

  map = sheet.clean_and_check()
  expect map.stop == :clean
  after = Sheet { vertices: map.after }
  expect not map.rings[2].outline(map.after).any(point => after.encloses(map.rings[0], point))

  // The island that did the pushing needs no vertices.
  expect map.rings[1].size == 4
}

test "an islet that began touching the mainland is tangled, and more vertices cure it" {
  var sheet = rectangles([([0.0, 0.0, 8.0, 4.0], 32.0), ([3.5, 5.0, 4.5, 6.0], 3.0)])
  sheet.add_region([at(0.0, 4.0), at(4.05, 4.02), at(3.95, 4.12)], 0.2)
  report = resize_report(sheet)
  expect report.outcome == :within_tolerance and report.tangled == [0, 2]

  map = sheet.clean_and_check()
  expect map.stop == :clean and map.before.size == 14
}

test "a neighbor that spreads across a lake is tangled, and more vertices cure it" {
  lopsided = polygons([
    ([(0.0, 0.0), (10.0, 1.0), (9.0, 10.0), (1.0, 9.0)], 1.0),
    ([(10.0, 1.0), (21.0, 0.0), (19.0, 11.0), (9.0, 10.0), (10.2, 7.0), (10.7, 4.0)], 10.0),
  ])
  sheet = each(across_a_lake, lopsided)
  report = resize_report(sheet)
  expect report.outcome == :within_tolerance and report.tangled == [0, 1]
  sheet.expect_clean()
}

test "a neighbor that spreads across a lake stays tangled until there's room for one more vertex" {
  map = across_a_lake.clean_and_check(max_vertices: 9)
  expect map.stop == :out_of_vertices
  expect map.report.outcome == :within_tolerance and map.report.tangled == [0, 1]
  expect across_a_lake.clean_and_check(max_vertices: 10).stop == :clean
}

test "a neighbor is kept from crossing a lake, however thin that is" {
  set_time_limit(120s)
  var rng = random.new(each(0..40))
  (width, slant) = (1e-4.pow(rng.float()), rng.float())
  shore = List.filled_by(rng.between(1, 3), i => {
    at(10.0 + width * (0.5 + rng.float()), 9.5 - 3.0 * (F64(i) + rng.float()))
  })

  var sheet = rectangles([([0.0, 0.0, 10.0, 10.0], 1.0)])
  sheet.add_region(rectangle(10.0, 0.0, 20.0, 10.0) + shore, 2.0 + 30.0 * rng.float())
  for edit point in sheet.vertices { point.x += slant * point.y }
  sheet.expect_clean(quick)
}

test "an island that's rounded into a coast at two vertices is tangled, and more vertices cure it" {
  var sheet = rectangles([([0.0, 0.0, 8.0, 4.0], 32.0)])
  sheet.add_region(rectangle(3.5, 4.3, 4.5, 5.3, 3), 3.0)
  expect resize_report(sheet, Options { step: 0.05 }).tangled == [0, 1]
  sheet.expect_clean(Options { step: 0.05 })
}

test "an overlap that the added vertices make isn't hidden" {
  sheet = Sheet {
    ..rectangles([([0.0, 0.0, 10.00001, 10.0], 10.0), ([10.0, 0.0, 20.0, 10.0], 1.0)]),
    labels: [at(9.0, 5.0)],
  }

  map = sheet.clean_and_check(Options { step: 0.01 }, join_distance: 0.01)
  expect Sheet { ..sheet, vertices: map.after, rings: map.rings }.overlaps().is_empty()
    or (map.report.tangled == [0, 1] and map.stop != :clean)
}

test "a lake that stays open isn't a tangle, and nor is an overlap that the map came with" {
  sheet = each(Sheet { ..across_a_lake, values: [1.0, 1.1] }, rectangles([
    ([0.0, 0.0, 2.0, 2.0], 1.0),
    ([1.0, 1.0, 3.0, 3.0], 1.5),
  ]))
  expect resize_report(sheet).tangled.is_empty()
  map = sheet.clean_and_check()
  expect map.stop == :clean and map.before == sheet.vertices
}

test "no overlap is hidden, in either call, with or without a step" (seed: Int) {
  var rng = random.new(seed)
  sheet = dented_squares(edit rng)
  (step, options) = ([0.0, 0.05, 0.125][rng.below(3)], Options { max_passes: 6, max_grid_size: 16 })
  var resized = copy sheet
  _ = resized.resize_and_check(Options { ..options, step })
  _ = sheet.clean_and_check(Options { ..options, step }, 80, [0.0, 0.001][rng.below(2)])
}

// ---- Corners that differ by rounding ----

test "hexagons whose corners differ by rounding aren't tangled" {
  sheet = Sheet { ..hexagons(7, List.filled_by(49, n => F64(1 + 7 * n % 10))), labels: [] }
  report = resize_report(sheet)
  expect report.outcome == :within_tolerance and report.tangled.is_empty()
  sheet.expect_clean(join_distance: each(0.0, 1e-9, 0.1))
}

test "hexagons whose corners differ by rounding come out clean when one grows far more than the rest" {
  sheet = hexagons(4, List.filled_by(16, n => if n == 8 { 30.0 } else { 1.0 }))
  sheet.expect_clean(join_distance: each(0.0, 0.001))
}

test "two copies of a border that differ by rounding are split as one is" {
  (sheet, join_distance) = (with_border_at(0.1 + 0.2), each(0.0, 1e-9, 0.001))
  sheet.expect_clean(join_distance: join_distance)
  map = sheet.clean(Options {}, join_distance: join_distance)
  expect map.before.size == with_border_at(0.3).clean(Options {}).before.size
  expect map.before[2..5] == map.before[11..].reversed()
}

test "two copies of a border that differ by rounding come out clean if one has an extra vertex" {
  rectangles([
    ([0.0, 0.0, 0.1 + 0.2, 0.3], 1.0),
    ([0.3, 0.0, 0.6, 0.1], 3.0),
    ([0.3, 0.1, 0.6, 0.3], 1.0),
  ]).expect_clean()
}

test "corners that differ within a trillionth get the vertices that identical ones do" (seed: Int) {
  var rng = random.new(seed)
  exact = fields(edit rng)
  options = Options { max_grid_size: 16 }
  (map, other) = (exact.clean(options), blurred(exact, edit rng).clean_and_check(options))
  expect (other.stop, other.sources) == (map.stop, map.sources)
  for i, point in map.after { expect gap(point, other.after[i]) < 1e-6 }
}

// ---- Strayed labels ----

test "a label that ends far from the edge that it passed through is brought home" {
  set_time_limit(120s)
  beside = List.filled_by(10, i => at(F64(47 + i % 2 * 2), F64(10 + i / 2 * 10)))
  sheet = Sheet { ..under_a_thin_row, labels: [each(beside + [at(47.5, 34.5)])] }
  expect sheet.clean_and_check(max_vertices: each(1000, 20)).stop == :clean
}

test "strayed labels alone don't stall a map, however far its borders are squashed" {
  set_time_limit(120s)
  var rng = random.new(each(0..80))
  (x, y, z) = (F64(rng.between(20, 56)), F64(rng.between(56, 63)), F64(rng.between(4, 40)))
  var sheet = rectangles([
    ([0.0, 0.0, x, y], F64(rng.between(10, 50))),
    ([x, 0.0, 64.0, y], F64(rng.between(10, 50))),
    ([0.0, y, z, 64.0], F64(rng.between(10, 50))),
    ([z, y, 64.0, 64.0], F64(rng.between(100, 300))),
  ])

  offset = 3.0 * 1e-6.pow(rng.float().powi(2)) * if rng.chance(0.5) { 1.0 } else { -1.0 }
  sheet.labels = [at(x + offset, y * rng.float()), at(64.0 * rng.float(), 64.0 * rng.float())]
  expect sheet.clean_and_check(quick).stop == :clean
}

test "splitting a slanted border doesn't round the labels that are on it to one side" {
  // These are all on borders, where they can't stray.
  on_borders = List.filled_by(9, i => at(F64(i / 3) + F64(i % 3 + 1) / 4.0, 1.0))
  slant = F64(each(1..8))
  sheet = Sheet {
    ..six_squares,
    vertices: six_squares.vertices.map(point => at(7.0 * point.x, 7.0 * point.y + slant * point.x)),
    labels: on_borders.map(point => at(7.0 * point.x, 7.0 * point.y + slant * point.x)),
  }

  map = sheet.clean_and_check(quick)
  expect map.before.size > 24
  for label in sheet.labels {
    expect find_strays(map.before, [label], map.before, [at(-9.0, -9.0)], map.rings).is_empty()
  }
}

// ---- When it stops ----

test "a limit that leaves no room gives the resize's own result, and says so" {
  set_time_limit(120s)
  map = six_squares.clean_and_check(max_vertices: 24)
  expect map.stop == :out_of_vertices and map.before == six_squares.vertices
  expect map.report == resize_report(six_squares) and map.strayed == [5]
  expect six_squares.clean(Options {}, 23) fails :bad_max_vertices
}

test "every limit is kept, and is only blamed if a higher one would have gone on" {
  set_time_limit(120s)
  free = six_squares.clean(quick, Int.max_value())
  expect free.stop == :clean
  for limit in 25..=100 {
    map = six_squares.clean_and_check(quick, limit)
    if limit >= free.before.size { expect map == free } else { expect map.stop != :stalled }
  }
}

test "a map that no vertices can help isn't split without end" {
  // These are the same outline, so they can't have different areas.
  twins = rectangles([([0.0, 0.0, 1.0, 1.0], 1.0), ([0.0, 0.0, 1.0, 1.0], 3.0)])
  expect twins.clean_and_check(quick, each(1000, Int.max_value())).stop == :stalled
}

test "a map that can't be made clean still loses the tangles that can be cured" {
  var sheet = copy six_squares
  sheet.add_region(rectangle(0.0, 0.0, 1.0, 1.0), 2.0)
  expect not resize_report(sheet, quick).tangled.is_empty()
  map = sheet.clean_and_check(quick, Int.max_value())
  expect map.stop == :stalled and map.report.tangled.is_empty()
}

// ---- Rounding to a step ----

test "the map after resizing is rounded, and the one before it isn't" {
  map = off_the_step.clean_and_check(Options { step: 1.0, max_passes: each(0, 100) })
  expect map.stop == :clean
  expect map.before == off_the_step.vertices and map.after == equal_squares.vertices
}

test "a vertex that's added is rounded with the rest" {
  sheet = Sheet { ..one_sided, labels: [at(1.0, 1.0), at(2.5, 0.5), at(2.5, 1.5)] }
  map = sheet.clean_and_check(Options { step: 1.0 / 1024.0 })
  expect map.stop == :clean and map.before.size == 13
  expect are_multiples(map.after + map.labels, 1.0 / 1024.0)
}

test "a map that's split comes back on the step, whether or not it gets clean" {
  (limit, stop) = each((1000, Stop.clean), (26, Stop.out_of_vertices))
  map = six_squares.clean_and_check(Options { ..quick, step: 1.0 / 1024.0 }, limit)
  expect map.stop == stop and are_multiples(map.after + map.labels, 1.0 / 1024.0)
}

test "a label that rounding takes out of its region has strayed" {
  // The label is just below the slanted edge, and is rounded to above it.
  var sheet = Sheet { labels: [at(1.4, 0.6)] }
  sheet.add_region([at(0.0, 0.0), at(8.0, 0.0), at(8.0, 4.0)], 1.0)
  expect sheet.clean_and_check(max_vertices: 3).stop == :clean
  map = sheet.clean_and_check(Options { step: 1.0 }, 3)
  expect map.stop == :out_of_vertices and map.strayed == [0]
}

test "a map that its step flattens isn't clean, and isn't split without end" {
  map = two_squares.clean_and_check(Options { step: each(10.0, 1e100) }, Int.max_value())
  expect map.stop == :stalled and map.strayed == [0, 1]
}

// ---- What a clean map can still have ----

test "a map is clean even if its step erases an island" {
  var sheet = rectangles([([0.0, 0.0, 100.0, 100.0], 1.0)])
  sheet.add_ring(rectangle(110.1, 10.1, 110.4, 10.4), 0)
  map = sheet.clean_and_check(Options { step: 1.0 })
  expect map.stop == :clean and map.before.size == 8
  expect map.after[4..] == List.filled(4, at(110.0, 10.0))

  report = sheet.resize_and_check(Options { step: 1.0 })
  expect (report.outcome, report.passes) == (:within_tolerance, 0) and report.tangled.is_empty()
  expect sheet.vertices == map.after
}

test "a map is clean even if joining erases an island" {
  var sheet = rectangles([([0.0, 0.0, 10.0, 10.0], 1.0), ([10.0, 0.0, 20.0, 10.0], 1.0)])
  sheet.add_ring([at(22.0, 0.0), at(26.0, 0.0), at(24.0, 0.4)], 1)
  map = sheet.clean_and_check(join_distance: 0.5)
  expect map.stop == :clean and map.before.size == 12
  expect map.rings[2].outline(map.after)
    == [at(22.0, 0.0), at(24.0, 0.4), at(26.0, 0.0), at(24.0, 0.4)]
  expect map.sources[8..] == [8, none, 9, 10]
}

test "a map is clean even if joining makes an overlap" {
  border = [(10.0, 0.0), (6.0, 1.0), (10.0, 2.0), (8.0, 3.0), (8.0, 17.0), (10.0, 20.0)].list()
  sheet = polygons([
    ([(0.0, 0.0)].list() + border + [(0.0, 20.0)], 1.0),
    ([(20.0, 0.0), (20.0, 20.0)].list() + border.reversed(), 3.0),
  ])
  expect sheet.overlap(0, 1).is_near(0.0, 1e-12)

  map = sheet.clean_and_check(join_distance: 3.0)
  expect map.stop == :clean and map.before.size == 19
  expect Sheet { vertices: map.before, rings: map.rings }.overlap(0, 1).is_near(0.02, 0.005)
  expect Sheet { vertices: map.after, rings: map.rings }.overlap(0, 1).is_near(0.03, 0.005)
}

test "a map is clean even if labels that began inside no region end inside one" {
  sheet = Sheet {
    ..rectangles([([0.0, 0.0, 10.0, 10.0], 1.0), ([10.0, 0.0, 20.0, 10.0], 10.0)]),
    labels: [at(-0.5, 5.0), at(10.0, 5.0)],
  }

  map = sheet.clean_and_check()
  expect map.stop == :clean and map.before.size == 8 and map.strayed.is_empty()
  for label in map.labels { expect side_by_dots(label, map.after, map.rings[..1]) == 1 }
}

// ---- Refusals ----

test "a refusal has the resize's reason, and the caller's index" {
  sheet = enclave_and_river()
  expect sheet.clean(Options { tolerance: -1.0 }) fails :bad_tolerance
  expect sheet.clean(Options { max_passes: -1 }) fails :bad_max_passes
  expect sheet.clean(Options { max_grid_size: 15 }) fails :bad_max_grid_size
  expect Sheet { ..sheet, labels: [at(1.0, 1.0), at(2e100, 0.0)] }.clean(quick) fails :bad_label(1)
  expect Sheet { ..sheet, values: [1.0] }.clean(quick) fails :bad_ring(1)
  expect Sheet { ..sheet, values: [1.0, 1.0, 1.0] }.clean(quick) fails :no_area(2)

  var broken = copy sheet
  index = each(0, 7)
  broken.vertices[index].x = F64.nan()
  expect broken.clean(quick) fails :bad_vertex(index)
}

test "a bad step is refused as the resize refuses it" {
  step = each(bad_steps)
  expect two_squares.clean(Options { step }) fails :bad_step
  expect two_squares.clean(Options { step, max_grid_size: 15 }) fails :bad_max_grid_size
  expect Sheet { ..two_squares, values: [1.0, 0.0] }.clean(Options { step }) fails :bad_step
  expect two_squares.clean(Options { step }, 0, -1.0) fails :bad_step
}

test "a region that joining flattens is refused" {
  var sheet = rectangles([([5.0, 5.0, 6.0, 6.0], 1.0)])
  sheet.add_region([at(0.0, 0.0), at(4.0, 0.0), at(2.0, 0.01)], 1.0)
  _ = sheet.clean_and_check(no_passes)
  expect sheet.clean(no_passes, join_distance: 0.1) fails :no_area(1)
}

// ---- Scribbles and odd maps ----

test "the rules of cleaning hold for any scribble, with any limit" (seed: Int) {
  // Corners on a small lattice often lie on edges, and their outlines overlap and double back.
  var rng = random.new(seed), sheet = Sheet {}
  for ring in 0..4 {
    outline = List.filled_by(rng.between(3, 5), _ => at(F64(rng.below(4)), F64(rng.below(4))))
    if ring < 3 {
      sheet.add_region(outline, 1.0 + 9.0 * rng.float())
    } else {
      sheet.add_ring(outline, 0, is_hole: rng.chance(0.5))
    }
  }

  sheet.labels = List.filled_by(6, _ => at(3.0 * rng.float(), 3.0 * rng.float()))
  (limit, distance) = (rng.between(20, 90), [0.0, 0.0, 0.3][rng.below(3)])
  joined = sheet.clean(no_passes, limit, distance) catch problem {
    expect problem is :no_area(_) | :bad_max_vertices
    return
  }

  // A step of 1 keeps the map on a small lattice, where labels often end on borders.
  for step in [0.0, 1.0] {
    map = sheet.clean_and_check(Options { max_passes: 4, max_grid_size: 16, step }, limit, distance)
    check_splits(map, joined)
    expect map.strayed == List.filled_by(6, i => i).filter(i => [0, 1, 2].any(region => {
      own = map.rings.filter(ring => ring.region == region)
      side_by_dots(sheet.labels[i], map.before, own) > 0
        and side_by_dots(map.labels[i], map.after, own) < 0
    }))
  }
}

test "the rules of cleaning hold for an odd map of any size, and what the resize refuses is refused" (
  seed: Int,
) {
  _ = clean_odd_map(seed)
}

test "many odd maps get vertices, and aren't just refused" {
  set_time_limit(120s)
  expect List.filled_by(1500, seed => clean_odd_map(seed)).count(has_more => has_more) >= 150
}

test "the rules of cleaning hold for an odd map of any size, with any step" (seed: Int) {
  var rng = random.new(seed)
  sheet = odd_map(edit rng)
  options = Options { max_passes: rng.below(4), max_grid_size: 16, step: odd_step(sheet, edit rng) }
  _ = sheet.clean(no_passes, 200) catch _ { return }
  _ = sheet.clean_and_check(options, 200)
}
