import ./shapes { at, rectangle }

const two_rings = [Ring { first: 0, size: 4, region: 0 }, Ring { first: 4, size: 4, region: 1 }]

// Returns a large square, and a small one that has this part of its area on the large one.
fn sharing(part: F64) -> List<Point> {
  rectangle(-9.0, -9.0, 0.0, 9.0) + rectangle(-part, 0.0, 1.0 - part, 1.0)
}

test "an overlap has to begin under a hundred-thousandth of the smaller, and end over a thousandth" {
  (was, now) = (each(-0.5, 0.0, 0.99e-5, 1.01e-5), each(0.0, 0.99e-3, 1.01e-3, 1.0))
  (scale, offset) = each((1.0, 0.0), (1e-100, 0.0), (1e90, 0.0), (1.0, -1e8))
  [before, after] = [sharing(was), sharing(now)].map(points => {
    points.map(point => at(point.x * scale + offset, point.y * scale))
  }) else panic("there are two")

  expect overlapped_regions(before, after, two_rings, 2).keys().sorted()
    == if was < 1e-5 and now > 1e-3 { [0, 1].list() } else { List<Int>() }
}

test "a tiny region keeps its digits beside a large one" {
  points = rectangle(-9.0, -9.0, 0.0, 9.0) + rectangle(-1e-30, 0.0, 3e-30, 1.0)
  expect fractions_of_smaller(points, two_rings, 2).get((0, 1)) is some(part)
    and part.is_near(0.25, 1e-9)
}

test "a region that's flat overlaps nothing, though it measures as a trace of area" {
  line = [1.0, 2.0, 11.0, 7.0].map(along => at(0.1 * along, 0.3 * along))
  expect fractions_of_smaller(rectangle(-9.0, -9.0, 9.0, 9.0) + line, two_rings, 2).is_empty()
}

test "regions that only touch share nothing, however thin one is" {
  width = each(1.0, 1e-6, 1e-13)
  points = [at(0.0, 0.0), at(0.7, 0.0), at(0.7 + width, 0.9), at(0.0, 0.9)].list()
    + [at(0.7, 0.0), at(0.7 + width, 0.0), at(0.7 + 2.0 * width, 0.9), at(0.7 + width, 0.9)]
  expect fractions_of_smaller(points, two_rings, 2).is_empty()
}
