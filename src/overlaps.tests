import random
import ./shapes { area_in_strips, at, rectangle }

const two_rings = [Ring { first: 0, size: 4, region: 0 }, Ring { first: 4, size: 4, region: 1 }]

// Returns a large square, and a small one that has this part of its area on the large one.
fn sharing(part: F64) -> List<Point> {
  rectangle(-9.0, -9.0, 0.0, 9.0) + rectangle(-part, 0.0, 1.0 - part, 1.0)
}

test "an overlap has to begin under a hundred-thousandth of the smaller, and end over a thousandth" {
  (was, now) = (each(-0.5, 0.0, 0.99e-5, 1.01e-5), each(0.0, 0.99e-3, 1.01e-3, 1.0))
  (scale, offset) = each((1.0, 0.0), (1e-100, 0.0), (1e90, 0.0), (1.0, -1e8))
  [before, after] = [sharing(was), sharing(now)].map(points => {
    points.map(point => at(point.x * scale + offset, point.y * scale))
  }) else panic("there are two")

  expect overlapped_regions(before, after, two_rings, 2).keys().sorted()
    == if was < 1e-5 and now > 1e-3 { [0, 1].list() } else { List<Int>() }
}

test "a tiny region keeps its digits beside a large one" {
  points = rectangle(-9.0, -9.0, 0.0, 9.0) + rectangle(-1e-30, 0.0, 3e-30, 1.0)
  expect overlaps(points, two_rings, 2).get((0, 1)) is some(part) and part.is_near(0.25, 1e-9)
}

test "a region that's flat overlaps nothing, though it measures as a trace of area" {
  line = [1.0, 2.0, 11.0, 7.0].map(along => at(0.1 * along, 0.3 * along))
  expect overlaps(rectangle(-9.0, -9.0, 9.0, 9.0) + line, two_rings, 2).is_empty()
}

test "regions that only touch share nothing, however thin one is" {
  width = each(1.0, 1e-6, 1e-13)
  points = [at(0.0, 0.0), at(0.7, 0.0), at(0.7 + width, 0.9), at(0.0, 0.9)].list()
    + [at(0.7, 0.0), at(0.7 + width, 0.0), at(0.7 + 2.0 * width, 0.9), at(0.7 + width, 0.9)]
  expect overlaps(points, two_rings, 2).is_empty()
}

// These have enough vertices to be cut into parts. On a lattice, they often cross at a vertex.
test "the shared areas are those of a slow model, for any scribbles" (
  seed: Int,
  is_on_lattice: Bool,
) {
  var rng = random.new(seed), outlines = List<Outline>()
  var points = List<Point>(), rings = List<Ring>()
  for i in 0..rng.between(4, 8) {
    var walk = List<Point>(), place = at(12.0 * rng.float() - 4.0, 12.0 * rng.float())
    for _ in 0..rng.between(5, 45) {
      place = at(place.x + 4.0 * rng.float() - 2.0, place.y + 4.0 * rng.float() - 2.0)
      walk.push(if is_on_lattice { at(place.x.floor(), place.y.floor()) } else { place })
    }

    (region, is_hole) = (i % 4, i >= 4 and rng.chance(0.5))
    rings.push(Ring { first: points.size, size: walk.size, region, is_hole })
    points.extend(walk)
    outlines.push(Outline { points: walk, is_hole, region })
  }

  areas = shared_areas(outlines)
  for (one, other) in [(0, 1), (0, 2), (1, 3), (2, 3)] {
    area = area_in_strips(points, rings.filter(ring => ring.region == one or ring.region == other))
    expect (areas.get((one, other)) else 0.0).is_near(area, 1e-9)
  }
}
