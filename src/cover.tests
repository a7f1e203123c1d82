import random { Rng }
import ./geometry { Ring }
import ./shapes { area_in_strips, at, rectangle }

fn land(take points: List<Point>) -> Outline { Outline { points, is_hole: false, region: 0 } }

fn hole(take points: List<Point>) -> Outline { Outline { points, is_hole: true, region: 0 } }

// Returns a random walk. On a lattice, edges often overlap, and cross exactly at a vertex.
fn scribble(edit rng: Rng, start: Point, size: Int, is_on_lattice: Bool) -> List<Point> {
  var walk = List<Point>(), place = start
  for _ in 0..size {
    place = at(place.x + 4.0 * rng.float() - 2.0, place.y + 4.0 * rng.float() - 2.0)
    walk.push(if is_on_lattice { at(place.x.floor(), place.y.floor()) } else { place })
  }

  walk
}

// Returns the area that all of the outlines' regions cover, by the slow model.
fn slow_area(outlines: [Outline]) -> F64 {
  var points = List<Point>(), rings = List<Ring>()
  for outline in outlines {
    (size, region, is_hole) = (outline.points.size, outline.region, outline.is_hole)
    rings.push(Ring { first: points.size, size, region, is_hole })
    points.extend(outline.points)
  }

  area_in_strips(points, rings)
}

const square = rectangle(0.0, 0.0, 4.0, 4.0)

test "both loops of a figure of eight count" {
  expect covered_area([land([at(0.0, 0.0), at(2.0, 2.0), at(2.0, 0.0), at(0.0, 2.0)])]) == 2.0
}

test "ground that's wound around twice counts once" {
  expect covered_area([land(square[..] + square)]) == 16.0
  expect covered_area([land(square), land(rectangle(2.0, 2.0, 6.0, 6.0).reversed())]) == 28.0
}

test "a hole only cuts out the land that's under it, and an island in it counts" {
  expect covered_area([land(square), hole(rectangle(3.0, 1.0, 6.0, 2.0))]) == 15.0
  island = land(rectangle(1.5, 1.5, 2.5, 2.5))
  expect covered_area([island, hole(rectangle(1.0, 1.0, 3.0, 3.0)), land(square)]) == 13.0
}

test "a large region is measured in parts" {
  // These squares are in a chain, and each overlaps a quarter of the one before it.
  chain = List.filled_by(2000, i => land(rectangle(F64(i), F64(i), F64(i + 2), F64(i + 2), 3)))
  expect covered_area(chain).is_near(4.0 + 1999.0 * 3.0, 1e-9)
}

test "outlines that no cut would help are measured whole" {
  expect covered_area(List.filled(200, land([at(0.0, 0.0), at(2.0, 0.0), at(0.0, 2.0)]))) == 2.0
}

test "the area is that of a slow model, for any scribbles" (seed: Int, is_on_lattice: Bool) {
  var rng = random.new(seed), outlines = List<Outline>()
  for _ in 0..rng.between(1, 5) {
    (start, size) = (at(8.0 * rng.float(), 8.0 * rng.float()), rng.between(1, 50))
    points = scribble(edit rng, start, size, is_on_lattice)
    outlines.push(Outline { points, is_hole: rng.chance(0.3), region: 0 })
  }

  area = slow_area(outlines)
  expect covered_area(outlines).is_near(area, 1e-9)

  // Most of these are too small to be cut otherwise.
  for axis in Axis.all {
    parts = halves(outlines, axis)
    expect (swept_area(:covered, parts.low) + swept_area(:covered, parts.high)).is_near(area, 1e-9)
  }
}

// These have enough vertices to be cut into parts.
test "the shared areas are those of a slow model, for any scribbles" (
  seed: Int,
  is_on_lattice: Bool,
) {
  var rng = random.new(seed), outlines = List<Outline>()
  for i in 0..rng.between(4, 8) {
    (start, size) = (at(12.0 * rng.float() - 4.0, 12.0 * rng.float()), rng.between(5, 45))
    points = scribble(edit rng, start, size, is_on_lattice)
    outlines.push(Outline { points, is_hole: i >= 4 and rng.chance(0.5), region: i % 4 })
  }

  areas = shared_areas(outlines)
  for (one, other) in [(0, 1), (0, 2), (1, 3), (2, 3)] {
    area = slow_area(outlines.filter(outline => outline.region == one or outline.region == other))
    expect (areas.get((one, other)) else 0.0).is_near(area, 1e-9)
  }
}
