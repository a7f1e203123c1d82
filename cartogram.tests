// Tests `resize`. Those that call `resize_cleanly` are in cleaning.tests.

import random
import ./helpers/maps {
  bad_steps, blurred, equal_squares, fields, off_the_step, one_sided, rectangles, squares,
  two_squares,
}
import ./helpers/odd_maps { resize_odd_map, round_odd_map }
import ./helpers/sheets { Sheet, are_multiples, bits, quick, resize_report }
import ./src/shapes { at, rectangle }

// ---- Areas ----

test "regions take the areas of their values, and keep their labels" {
  var sheet = squares(3, [1.0, 2.0, 1.0, 4.0, 12.0, 3.0, 0.5, 2.0, 1.5])
  expect sheet.resize_and_check().outcome == :within_tolerance
  expect sheet.area(4).is_near(4.0, 0.04)
  for i, label in sheet.labels { expect sheet.encloses(sheet.rings[i], label) }
}

test "an enclave, a lake and an island are resized with their regions" {
  var sheet = Sheet {}
  enclave = rectangle(1.0, 1.0, 2.0, 2.0, 8)
  sheet.add_region(rectangle(0.0, 0.0, 5.0, 4.0, 16), 1.0)
  sheet.add_region(enclave, 1.0)
  sheet.add_ring(enclave.reversed(), 0, is_hole: true)
  sheet.add_ring(rectangle(3.0, 2.0, 4.0, 3.0, 8), 0, is_hole: true)
  sheet.add_ring(rectangle(6.0, 0.0, 7.0, 1.0, 8).reversed(), 0)
  expect sheet.resize_and_check().outcome == :within_tolerance
  expect sheet.area(1).is_near(10.0, 0.1)
}

test "a lake that's several cells wide keeps its size, and a pond follows the land around it" {
  var sheet = Sheet {}
  sheet.add_region(rectangle(0.0, 0.0, 4.0, 4.0, 16), each(0.25, 4.0))
  sheet.add_region(rectangle(4.0, 0.0, 8.0, 4.0, 16), 1.0)
  sheet.add_ring(rectangle(2.0, 2.0, 3.0, 3.0, 8), 0, is_hole: true)
  sheet.add_ring(rectangle(1.0, 1.0, 1.01, 1.01, 8), 0, is_hole: true)
  before = copy sheet
  expect sheet.resize_and_check().outcome == :within_tolerance

  growth = sheet.rings.map(ring => sheet.ring_area(ring) / before.ring_area(ring))
  expect growth[2].is_near(1.0, 0.1)
  expect (growth[3] / (sheet.area(0) / before.area(0))).is_near(1.0, 0.2)
}

test "ground that two of a region's rings cover is counted once, and fitted" {
  var sheet = squares(2, [1.0, 3.0])
  sheet.add_ring(rectangle(0.25, 0.25, 0.75, 0.75, 4), 0)
  expect sheet.resize_and_check().outcome == :within_tolerance
  expect sheet.ring_area(sheet.rings[0]).abs().is_near(0.5, 0.005)
}

test "a region that's twisted into a figure of eight is judged by both of its loops" {
  var sheet = squares(3, [1.0, 1.0, 50.0, 1.0, 1.0, 1.0], 1)
  report = sheet.resize_and_check()
  expect report.tangled.has(4)

  // Counts the dots that it covers, of 10,000 to each unit of area.
  dots = List.filled_by(500 * 400, i => at(F64(i % 500) / 100.0 - 1.0, F64(i / 500) / 100.0 - 1.0))
  area = F64(dots.count(dot => sheet.encloses(sheet.rings[4], dot))) / 1e4
  expect report.errors[4].is_near(area / (6.0 / 55.0) - 1.0, 0.02)
}

test "a region that has to become narrower than a cell gets there" {
  var sheet = squares(3, [1.0, 1.0, 1.0, 1.0, 0.005, 1.0, 1.0, 1.0, 1.0])
  expect sheet.resize_and_check(Options { ..quick, max_passes: 30 }).outcome == :within_tolerance
}

test "a town that's far smaller than a cell grows to a third of the map" {
  var sheet = squares(2, [1.0, 1.0], 16)
  town = rectangle(0.4, 0.4, 0.4001, 0.4001, 8)
  sheet.add_region(town, 1.0)
  sheet.add_ring(town, 0, is_hole: true)
  expect sheet.resize_and_check().outcome == :within_tolerance
}

test "a region that can't be fitted doesn't spoil the others" {
  var sheet = squares(3, [1.0, 2.0, 3.0, 4.0, 1e-9, 3.0, 2.0, 1.0, 5.0])
  report = sheet.resize_and_check()
  expect report.outcome != :within_tolerance
  expect report.errors.count(error => error.abs() > 0.01) == 1
}

test "small islands that are far apart are resized" {
  var sheet = Sheet {}
  sheet.add_region(rectangle(0.0, 0.0, 1.0, 1.0, 4), 1.0)
  sheet.add_region(rectangle(100.0, 30.0, 101.0, 31.0, 4), 3.0)
  expect sheet.resize_and_check().outcome == :within_tolerance
}

test "a map is resized in the same way whatever its units and its origin" {
  (scale, offset) = each((1e-100, 0.0), (1e90, 0.0), (1000.0, 2e7), (-1.0, 0.0))
  var plain = squares(2, [1.0, 2.0, 5.0, 3.0])
  var other = copy plain
  for edit point in other.vertices { point = at(point.x * scale + offset, point.y * scale.abs()) }

  expect plain.resize().outcome == :within_tolerance
  expect other.resize().outcome == :within_tolerance
  for i, point in other.vertices {
    expect ((point.x - offset) / scale).is_near(plain.vertices[i].x, 1e-6)
    expect (point.y / scale.abs()).is_near(plain.vertices[i].y, 1e-6)
  }
}

// ---- Points that push nothing ----

test "a river that's in no ring moves as a label does, and pushes nothing" {
  var dry = squares(2, [1.0, 4.0])
  var wet = Sheet { ..dry, vertices: dry.vertices + dry.labels }
  expect wet.resize_and_check() == dry.resize_and_check()
  expect wet.vertices == dry.vertices + dry.labels
}

test "a ring of fewer than three vertices is accepted, and changes nothing" {
  var plain = squares(2, [1.0, 4.0])
  var marked = copy plain
  marked.rings.insert(0, Ring { first: 3, size: each(0..3), region: 1, is_hole: each(true, false) })
  expect marked.resize_and_check() == plain.resize_and_check()
  for i, point in marked.vertices {
    expect point.x.is_near(plain.vertices[i].x, 1e-9) and point.y.is_near(plain.vertices[i].y, 1e-9)
  }
}

// Simplifying a map can collapse an islet to a point or a line, and leave its vertices repeated.
test "a ring of fewer than three different vertices changes nothing, wherever it is" (
  ends: [(i16, i16); 2],
  path: List<Bool>,
  is_hole: Bool,
) {
  outline = path.map(is_first => ends[if is_first { 0 } else { 1 }])
  var marked = squares(2, [1.0, 4.0])
  marked.add_ring(outline.map(((x, y)) => at(F64(x) / 4.0, F64(y) / 4.0)), 1, is_hole)
  var plain = Sheet { ..marked, rings: marked.rings[..2] }
  expect marked.resize() == plain.resize()
  expect (marked.vertices, marked.labels) == (plain.vertices, plain.labels)
}

test "a stray point that's far away doesn't stop a map from being resized" {
  var sheet = squares(2, [1.0, 3.0])
  sheet.add_ring([at(1e6, 1e6)], 0)
  expect sheet.resize_and_check().outcome == :within_tolerance
}

// ---- When passes stop ----

test "a map that's already close enough doesn't move" {
  before = each(squares(2, [1.0, 1.01]), squares(1, [7.0]), Sheet {})
  var sheet = copy before
  report = sheet.resize_and_check()
  expect (report.outcome, report.passes) == (:within_tolerance, 0)
  expect sheet == before
}

test "running out of passes isn't a success" {
  var sheet = squares(2, [1.0, 50.0])
  expect sheet.resize_and_check(Options { ..quick, max_passes: each(0, 1) }).outcome
    == :out_of_passes
}

test "a map that more passes would help hasn't stalled" {
  var sheet = squares(2, [1.0, 1.0, 1e-9, 1e-9, 1.0, 10.0])
  var patient = copy sheet
  report = sheet.resize_and_check(Options { ..quick, max_passes: 14 })
  expect patient.resize_and_check().errors.count(error => error.abs() > 0.01)
    < report.errors.count(error => error.abs() > 0.01)
  expect report.outcome == :out_of_passes
}

test "a map is out of passes exactly when a higher limit would have tried another" (seed: Int) {
  var rng = random.new(seed)
  before = squares(2, List.filled_by(4, _ => [1.0, 2.0, 10.0, 1e-9][rng.below(4)]), 4)
  var patient = copy before
  last = patient.resize(Options { max_passes: Int.max_value(), max_grid_size: 16 })
  expect last.outcome != :out_of_passes

  for max_passes in max(last.passes - 6, 0)..=last.passes {
    var sheet = copy before
    report = sheet.resize(Options { max_passes, max_grid_size: 16 })
    if max_passes < last.passes {
      expect report.outcome == :out_of_passes
    } else {
      expect (report, sheet) == (last, patient)
    }
  }
}

test "a tolerance that can't be met stalls" {
  // These are the same outline, so they can't have different areas.
  var sheet = squares(1, [1.0])
  sheet.add_region(copy sheet.vertices, 3.0)
  expect sheet.resize_and_check().outcome == :stalled
}

test "passes end by themselves if no error at all is tolerated" {
  var sheet = squares(3, [1.0, 2.0, 1.0, 4.0, 12.0, 3.0, 0.5, 2.0, 1.5])
  report = sheet.resize_and_check(Options { ..quick, tolerance: 0.0, max_passes: Int.max_value() })
  expect report.outcome == :stalled and report.passes < 1000
}

// ---- Passes that are undone ----

test "a pass that would turn a thin region inside out is undone" {
  // The town swells, and pushes the triangle's tip toward its base.
  var sheet = Sheet {}
  sheet.add_region([at(0.0, 0.0), at(8.0, 0.0), at(4.0, -0.3)], 1.0)
  sheet.add_region(rectangle(3.5, -2.0, 4.5, -1.0, 8), 10.0)
  sheet.add_region(rectangle(0.0, -9.0, 8.0, -5.0, 8), 30.0)
  before = sheet.ring_area(sheet.rings[0])
  expect sheet.resize_and_check().outcome == :stalled
  expect sheet.ring_area(sheet.rings[0]) * before > 0.0
}

test "a region isn't turned inside out over several passes" {
  // The small island flips while the large one outweighs it, and then the large one shrinks.
  var sheet = Sheet {}
  sheet.add_region([at(3.0, 0.0), at(3.0, 3.0), at(0.0, 2.0)], 1.0)
  sheet.add_ring([at(4.0, 1.0), at(7.0, 3.0), at(5.0, 2.0)], 0)
  sheet.add_region([at(3.0, 7.0), at(4.0, 4.0), at(2.0, 4.0)], 46.0)
  before = copy sheet
  _ = sheet.resize_and_check()
  expect before.rings[..2].all(ring => before.ring_area(ring) < 0.0)
  expect sheet.rings[..2].sum(ring => sheet.ring_area(ring)) < 0.0
}

test "a pass that would make a hole larger than its region is undone" {
  var sheet = Sheet {}
  sheet.add_region([at(7.0, 5.0), at(4.0, 5.0), at(1.0, 0.0)], 1.0)
  sheet.add_region([at(4.0, 5.0), at(5.0, 7.0), at(0.0, 7.0)], 1e5)
  sheet.add_ring([at(4.0, 6.0), at(6.0, 7.0), at(1.0, 4.0)], 0, is_hole: true)
  _ = sheet.resize_and_check()
  expect sheet.area(0) > 0.0
}

test "a pass that would leave a region too thin to measure is undone" {
  // These lie flat, so their areas are exact until the flow tilts them.
  var sheet = Sheet {}
  sheet.add_region([at(1.0, 6e-30), at(6.0, 6e-30), at(6.0, 0.0)], 1.0)
  sheet.add_region([at(5.0, 3e-30), at(5.0, 7e-30), at(4.0, 2e-30)], 1e4)
  expect sheet.resize_and_check().outcome == :stalled
}

// ---- Tangles ----

test "an island that grows across a long straight coast is tangled, and more vertices cure it" {
  (pieces, tangled) = each((1, [0, 1].list()), (32, List<Int>()))
  var sheet = Sheet {}
  sheet.add_region(rectangle(0.0, 0.0, 8.0, 4.0, pieces), 8.0)
  sheet.add_region(rectangle(3.5, 4.2, 4.5, 5.2, 8), 2.0)
  expect sheet.resize_and_check().tangled == tangled
}

test "an islet that ends up wholly inside its neighbor is tangled" {
  var sheet = Sheet {}
  sheet.add_region(rectangle(0.0, 0.0, 8.0, 4.0), 8.0)
  sheet.add_region(rectangle(3.0, 5.0, 5.0, 7.0, 8), 2.0)
  sheet.add_ring(rectangle(3.9, 4.05, 4.1, 4.15, 2), 1)
  report = sheet.resize_and_check()
  expect sheet.rings[2].outline(sheet.vertices).all(point => sheet.encloses(sheet.rings[0], point))
  expect report.tangled == [0, 1]
}

test "an island that's turned inside out is tangled" {
  var sheet = Sheet {}
  sheet.add_region(rectangle(0.0, -9.0, 8.0, -5.0, 8), 30.0)
  sheet.add_ring([at(2.0, 0.0), at(6.0, 0.0), at(4.0, -0.1)], 0)
  sheet.add_region(rectangle(3.5, -2.0, 4.5, -1.0, 8), 5.0)
  before = sheet.ring_area(sheet.rings[1])
  report = sheet.resize_and_check()
  expect sheet.ring_area(sheet.rings[1]) * before < 0.0
  expect report.tangled == [0]
}

test "a crossing is a tangle even if it overlaps by under a thousandth" {
  sheet = Sheet { ..one_sided, values: [4.0, 1.01, 1.0] }
  expect resize_report(sheet, Options { tolerance: 0.001 }).tangled == [0, 1, 2]
}

test "corners that differ within a trillionth have the tangles of identical ones" (seed: Int) {
  var rng = random.new(seed)
  exact = fields(edit rng)
  var sheet = blurred(exact, edit rng)
  expect sheet.resize_and_check().tangled == resize_report(exact, quick).tangled

  // Half of the coordinates are halfway between two steps.
  expect resize_report(blurred(exact, edit rng), Options { max_passes: 0, step: 0.1 }).tangled
    .is_empty()
}

// This is the open question in NOTES.md.
test "a far islet widens the trillionth for crossings, unless it's only a speck" {
  (width, tangled) = each((1e-2, List<Int>()), (1e-4, [0, 1].list()))

  // The tip is rounded to a four-thousandth below the slanted edge.
  var sheet = Sheet {}
  sheet.add_region([at(0.0, 0.0), at(0.0, -100.0), at(4000.0, 1.0)], 200_000.0)
  sheet.add_region([at(1.0, 0.4), at(200.0, 200.0), at(0.0, 200.0)], 19_960.0)
  sheet.add_ring([at(1e9, 0.0), at(1e9 + width, 0.0), at(1e9, width)], 0)
  expect resize_report(sheet, Options { max_passes: 0, step: 1.0 }).tangled == tangled
}

// ---- Rounding to a step ----

test "a map comes back on the step, even if it runs out of passes" {
  (max_passes, outcome) = each((100, Outcome.within_tolerance), (1, Outcome.out_of_passes))
  var sheet = copy two_squares
  expect sheet.resize_and_check(Options { step: 1.0 / 1024.0, max_passes }).outcome == outcome
  expect are_multiples(sheet.vertices + sheet.labels, 1.0 / 1024.0)
}

test "with a step of 0, two squares get their known answer, unrounded" {
  var sheet = copy two_squares
  report = sheet.resize(each(default_options(), Options { step: 0.0 }, Options { step: -0.0 }))
  errors = [0.0049013119997087795, -0.0026054930802897891].list()
  expect report == Report { outcome: :within_tolerance, errors, tangled: [], passes: 5 }
  expect sheet.vertices + sheet.labels == [
    at(0.0011955309496848223, 0.11813665612446138),
    at(0.59155610747375487, 0.030772204019607837),
    at(0.59155610747376564, 0.9692277959803921),
    at(0.0011955309497402229, 0.88186334387553256),
    at(0.59155610747375487, 0.030772204019607837),
    at(2.007114798573014, -0.087663571213840344),
    at(2.007114798573018, 1.0876635712138329),
    at(0.59155610747376564, 0.9692277959803921),
    at(0.26282638537158853, 0.49999999999999489),
    at(1.2775204568493612, 0.49999999999999806),
  ]
}

test "with a step of 0, even -0 is left as it was" {
  var sheet = Sheet { labels: [at(-0.0, 0.3)] }
  _ = sheet.resize(Options { step: each(0.0, -0.0) })
  expect bits(sheet.labels) == bits([at(-0.0, 0.3)])
}

test "a map in meters is rounded to tens" {
  var sheet = rectangles([([5e5, 4e6, 6e5, 4.1e6], 1000.0), ([6e5, 4e6, 7e5, 4.1e6], 3000.0)])
  expect sheet.resize_and_check(Options { step: 10.0 }).outcome == :within_tolerance
  expect are_multiples(sheet.vertices, 10.0)
}

test "labels and vertices in no ring are rounded, with halves away from zero" {
  var sheet = Sheet { ..equal_squares, labels: [at(1.25, 2.2), at(6.74, 1.75)] }
  sheet.vertices.extend([at(-0.2, -1.25), at(9.1, 0.25)])
  report = sheet.resize_and_check(Options { step: 0.5 })
  expect (report.outcome, report.passes) == (:within_tolerance, 0)
  expect bits(sheet.vertices) == bits(equal_squares.vertices + [at(0.0, -1.5), at(9.0, 0.5)])
  expect sheet.labels == [at(1.5, 2.0), at(6.5, 2.0)]
}

test "a map that takes no pass is still rounded" {
  var sheet = copy off_the_step
  report = sheet.resize_and_check(Options { step: 1.0, max_passes: each(0, 100) })
  expect (report.outcome, report.passes) == (:within_tolerance, 0)
  expect sheet == equal_squares
}

test "the smallest step is accepted" {
  var sheet = copy two_squares
  expect sheet.resize_and_check(Options { ..quick, step: 1e-100 }).outcome == :within_tolerance
}

test "a map that rounding takes out of the tolerance isn't a success" {
  var sheet = rectangles([([0.0, 0.0, 1.25, 1.0], 1.0), ([1.25, 0.0, 2.5, 1.0], 1.0)])
  report = sheet.resize_and_check(Options { step: 1.0, max_passes: each(0, 100) })
  expect (report.outcome, report.passes) == (:stalled, 0)
  expect report.errors[0].is_near(-0.2, 1e-15) and report.errors[1].is_near(0.6, 1e-15)

  var resized = copy two_squares
  expect resized.resize_and_check(Options { step: 0.2 }).outcome == :stalled
}

test "a map that rounding brings within the tolerance is a success" {
  var sheet = rectangles([([0.0, 0.0, 1.25, 1.0], 1.0), ([1.25, 0.0, 2.0, 1.0], 1.0)])
  report = sheet.resize_and_check(Options { step: 1.0, max_passes: 0 })
  expect report.outcome == :within_tolerance and report.errors == [0.0, 0.0]
}

test "a region that rounding flattens has lost all of its area" {
  var sheet = copy two_squares
  report = sheet.resize_and_check(Options { step: each(10.0, 1e100) })
  expect report.outcome == :stalled and report.errors == [-1.0, -1.0]
}

test "a region that's rounded to a slanted line has lost all of its area, however tiny its target" {
  var sheet = rectangles([([5.0, 5.0, 6.0, 6.0], 1.0)])
  end = F64(each(2..12)) / 10.0
  sheet.add_region([at(0.0, 0.0), at(0.1, 0.32), at(end, 3.0 * end - 0.02)], 1e-30)
  expect sheet.resize_and_check(Options { step: 0.1, max_passes: 0 }).errors[1] == -1.0
}

test "a sliver that rounding doesn't flatten keeps its area" {
  var sheet = Sheet {}
  sheet.add_region([at(0.0, 0.0), at(1.0, 1.0), at(0.5, 0.5 + 2.1e-9)], 1.0)
  expect sheet.resize_and_check(Options { step: 1.0 / F64(1 << 29) }).errors[0]
    .is_near(-0.113, 0.001)
}

test "borders that rounding makes cross are tangled" {
  // The tip is just above the slanted edge, and is rounded to below it.
  var sheet = Sheet {}
  sheet.add_region([at(0.0, 0.0), at(400.0, 0.0), at(400.0, 101.0)], 20200.0)
  sheet.add_region([at(100.0, 25.4), at(200.0, 200.0), at(0.0, 200.0)], 17460.0)
  expect resize_report(sheet).tangled.is_empty()
  report = sheet.resize_and_check(Options { step: 1.0 })
  expect report.outcome == :within_tolerance and report.tangled == [0, 1]
}

test "an islet that rounding flips is tangled" {
  var sheet = copy equal_squares
  sheet.add_ring([at(0.0, 6.4), at(2.0, 6.51), at(4.0, 6.7)], 1)
  expect resize_report(sheet).tangled.is_empty()
  expect sheet.resize_and_check(Options { step: 1.0 }).tangled == [1]
}

test "a border whose two copies are on either side of half a step is rounded as one" {
  var sheet = rectangles([([0.0, 0.0, 0.1 + 0.2, 1.0], 1.0), ([0.3, 0.0, 0.6, 1.0], 1.0)])
  report = sheet.resize_and_check(Options { step: 0.2 })
  expect [1, 2, 4, 7].all(i => sheet.vertices[i].x == 0.4)
  expect (report.outcome, report.passes) == (:stalled, 0) and report.tangled.is_empty()
  expect report.errors[0].is_near(1.0 / 3.0, 1e-9) and report.errors[1].is_near(-1.0 / 3.0, 1e-9)
}

// ---- Refusals ----

test "input that's refused is left as it was" {
  before = squares(2, [1.0, 5.0])
  var sheet = copy before
  tolerance = each(-0.01, F64.nan(), F64.infinity())
  expect sheet.resize(Options { tolerance }) fails :bad_tolerance
  expect sheet.resize(Options { max_passes: -1 }) fails :bad_max_passes
  expect sheet.resize(Options { max_grid_size: each(15, 8193) }) fails :bad_max_grid_size
  sheet.values[1] = 0.0
  expect sheet.resize() fails :bad_value(1)
  expect (sheet.vertices, sheet.labels) == (before.vertices, before.labels)
}

test "a map that's too small to measure is refused, and isn't called a success" {
  // These areas are a fifth off their targets, but both round to the smallest float there is.
  var sheet = Sheet {}
  sheet.add_region([at(0.0, 0.0), at(4e-162, 0.0), at(0.0, 2e-162)], 1.0)
  sheet.add_region([at(0.0, 0.0), at(-4e-162, 0.0), at(0.0, -3e-162)], 1.0)
  expect sheet.resize() fails :no_area(0)
}

test "a bad step is refused, after the other options and before the map" {
  var sheet = copy two_squares
  step = each(bad_steps)
  expect sheet.resize(Options { step }) fails :bad_step
  expect sheet.resize(Options { step, tolerance: -1.0 }) fails :bad_tolerance
  expect sheet.resize(Options { step, max_passes: -1 }) fails :bad_max_passes
  expect sheet.resize(Options { step, max_grid_size: 15 }) fails :bad_max_grid_size
  expect sheet == two_squares
  sheet.values[1] = 0.0
  expect sheet.resize(Options { step }) fails :bad_step
}

// ---- Scribbles and odd maps ----

type Lattice = Int where 0 <= it <= 6

type Weight = Int where 1 <= it <= 1000

// Corners on a small lattice often coincide, and their outlines overlap, cross and double back.
test "the rules of resizing hold for any scribble" (
  outlines: [([(Lattice, Lattice); 5], Weight); 3],
  hole: [(Lattice, Lattice); 3],
) {
  var sheet = Sheet { labels: [at(3.0, 3.0), at(-0.0, 0.0), at(-50.0, 1e100)] }
  for (corners, weight) in outlines {
    sheet.add_region(corners.map(((x, y)) => at(F64(x), F64(y))), F64(weight))
  }

  sheet.add_ring(hole.map(((x, y)) => at(F64(x), F64(y))), 0, is_hole: true)
  options = Options { max_passes: 4, max_grid_size: 16 }
  if [0, 1, 2].find_where(region => sheet.area(region) <= 0.0) is some(empty) {
    expect sheet.resize(options) fails :no_area(empty)
  } else {
    before = copy sheet
    _ = sheet.resize_and_check(options)

    // These regions have one ring each, so if that changed its winding they'd be inside out.
    for ring in sheet.rings[1..3] { expect sheet.ring_area(ring) * before.ring_area(ring) > 0.0 }
  }
}

test "any numbers at all are refused or give a finite map" (
  corners: [(F64, F64); 6],
  values: [F64; 2],
) {
  var sheet = Sheet {}
  sheet.add_region(corners[..3].map(((x, y)) => at(x, y)), values[0].abs())
  sheet.add_region(corners[3..].map(((x, y)) => at(x, y)), values[1].abs())
  _ = sheet.resize(Options { max_passes: 3, max_grid_size: 16 }) catch _ { return }
  expect sheet.vertices.all(point => point.x.is_finite() and point.y.is_finite())
}

test "the rules of resizing hold for an odd map of any size and shape" (seed: Int) {
  _ = resize_odd_map(seed)
}

test "the rules of resizing hold for a map that's only a few of the smallest floats wide" {
  _ = resize_odd_map(-19467)
}

test "many odd maps are resized, and not just refused" {
  expect List.filled_by(2000, seed => resize_odd_map(seed)).count(was_resized => was_resized) >= 250
}

test "an odd map of any size and shape is rounded to any step, and its errors are true" (
  seed: Int,
) {
  _ = round_odd_map(seed)
}

test "the errors are true where rounding flattens a region with a tiny target" {
  expect round_odd_map(each(1003373, 1012243, 1023370, 1035592))
}

test "many odd maps are rounded, and not just refused" {
  expect List.filled_by(2000, seed => round_odd_map(seed)).count(was_rounded => was_rounded) >= 250
}
