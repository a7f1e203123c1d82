// The maps that the tests of both calls draw on.

import random { Rng }
import ../src/geometry { Point, Ring }
import ../src/shapes { at, rectangle }
import ./sheets { Sheet }

// ---- Making a map from its shapes ----

// Returns rows of unit squares, each with a label in its middle.
pub fn squares(columns: Int, values: [F64], pieces: Size = 8) -> Sheet {
  var sheet = Sheet {}
  for i, value in values {
    (x, y) = (F64(i % columns), F64(i / columns))
    sheet.add_region(rectangle(x, y, x + 1.0, y + 1.0, pieces), value)
    sheet.labels.push(at(x + 0.5, y + 0.5))
  }

  sheet
}

pub fn rectangles(regions: [([F64; 4], F64)]) -> Sheet {
  var sheet = Sheet {}
  for ([left, bottom, right, top], value) in regions {
    sheet.add_region(rectangle(left, bottom, right, top), value)
  }

  sheet
}

pub fn polygons(regions: [(List<(F64, F64)>, F64)]) -> Sheet {
  var sheet = Sheet {}
  for (corners, value) in regions { sheet.add_region(corners.map(((x, y)) => at(x, y)), value) }
  sheet
}

// Returns rows of hexagons as a tool computes them, so that neighbors' corners differ by rounding.
pub fn hexagons(width: Int, values: [F64]) -> Sheet {
  var sheet = Sheet {}
  for n, value in values {
    (i, j) = (n % width, n / width)
    center = at(3.0.sqrt() * 10.0 * (F64(i) + F64(j % 2) / 2.0), 15.0 * F64(j))
    angles = List.filled_by(6, k => F64(30 + 60 * k).to_radians())
    sheet.add_region(
      angles.map(angle => at(center.x + 10.0 * angle.cos(), center.y + 10.0 * angle.sin())),
      value,
    )
    sheet.labels.push(center)
  }

  sheet
}

// ---- Maps that several tests share ----

pub const two_squares = squares(2, [1000.0, 3000.0], 1)

// One of these grows so much that the map stalls and tangles, unless it gets more vertices.
pub const six_squares = squares(3, [1.0, 1.0, 50.0, 1.0, 1.0, 1.0], 1)

pub const equal_squares = rectangles([([0.0, 0.0, 4.0, 4.0], 1.0), ([4.0, 0.0, 8.0, 4.0], 1.0)])

// A step of 1 rounds these to `equal_squares`.
pub const off_the_step =
  rectangles([([0.25, 0.25, 4.25, 4.25], 1.0), ([4.25, 0.25, 8.25, 4.25], 1.0)])

// The square's two neighbors have a vertex at (2, 1), and it has none.
pub const one_sided = rectangles([
  ([0.0, 0.0, 2.0, 2.0], 1.0),
  ([2.0, 0.0, 3.0, 1.0], 3.0),
  ([2.0, 1.0, 3.0, 2.0], 1.0),
])

// In decimals (2.4, 2) is on the first ring's edge, but as a double it's just across it.
pub const nearly_joined = polygons([
  ([(0.0, 0.0), (2.0, 0.0), (2.6, 3.0), (0.0, 3.0)], 1.0),
  ([(2.0, 0.0), (4.0, 0.0), (4.0, 2.0), (2.4, 2.0)], 3.0),
  ([(2.4, 2.0), (4.0, 2.0), (4.0, 3.0), (2.6, 3.0)], 1.0),
])

// These meet at two corners, with a thin lake between them.
pub const across_a_lake = polygons([
  ([(0.0, 0.0), (10.0, 0.0), (10.0, 10.0), (0.0, 10.0)], 1.0),
  ([(10.0, 0.0), (20.0, 0.0), (20.0, 10.0), (10.0, 10.0), (11.0, 5.0)], 10.0),
])

// The thin row on top swells, and squashes the border below it.
pub const under_a_thin_row = rectangles([
  ([0.0, 0.0, 46.0, 62.0], 20.0),
  ([46.0, 0.0, 64.0, 62.0], 47.0),
  ([0.0, 62.0, 12.0, 64.0], 22.0),
  ([12.0, 62.0, 64.0, 64.0], 261.0),
])

pub fn enclave_and_river() -> Sheet {
  var sheet = Sheet { vertices: [at(-1.0, 2.0), at(5.0, 2.0)] }
  sheet.add_region(rectangle(0.0, 0.0, 4.0, 4.0), 1.0)
  sheet.add_region(rectangle(0.25, 1.5, 1.25, 2.5) + [at(0.25, 1.5)], 3.0)
  sheet.rings.push(Ring { first: 6, size: 5, region: 0, is_hole: true })
  sheet
}

// Returns two neighbors, whose copies of their border are at `x` and at 0.3.
pub fn with_border_at(x: F64) -> Sheet {
  sheet = rectangles([([0.0, 0.0, x, 0.3], 10.0), ([0.3, 0.0, 0.6, 0.3], 1.0)])
  Sheet { ..sheet, labels: [at(0.27, 0.15)] }
}

pub const bad_steps = [-1.0, F64.nan(), F64.infinity(), 1e-101, 1e101]

// ---- Generated maps ----

// Returns six squares that meet at their corners. A side may have a dent, which makes a lake, and a
// corner may be pushed a little way into its neighbors.
pub fn dented_squares(edit rng: Rng) -> Sheet {
  var sheet = Sheet {}
  for i in 0..6 {
    (x, y) = (F64(i % 3), F64(i / 3))
    (corners, center) = (rectangle(x, y, x + 1.0, y + 1.0), at(x + 0.5, y + 0.5))
    var outline = List<Point>()
    for k, from in corners {
      outline.push(from.toward(center, if rng.chance(0.1) { -1e-6 } else { 0.0 }))
      if rng.chance(0.3) {
        dent = from.toward(corners[(k + 1) % 4], 0.2 + 0.6 * rng.float())
        outline.push(dent.toward(center, 0.2 * rng.float()))
      }
    }

    sheet.add_region(outline, 10.0.pow(rng.float()))
  }

  sheet
}

// Returns nine crooked fields with labels. One has an enclave, and an islet that's only a line.
// Some repeat their first vertex. The largest coordinate is over 3.
pub fn fields(edit rng: Rng) -> Sheet {
  corners = List.filled_by(16, i => {
    at(F64(i % 4) + F64(rng.between(1, 7)) / 20.0, F64(i / 4) + F64(rng.between(1, 7)) / 20.0)
  })

  var sheet = Sheet {}
  for i in [0, 1, 2, 4, 5, 6, 8, 9, 10] {
    indexes = [i, i + 1, i + 5, i + 4, i]
    outline = indexes[..rng.between(4, 5)].map(k => corners[k])
    sheet.add_region(outline, 8.0.pow(rng.float()))
    sheet.labels.push(outline[0].toward(outline[2], 0.1 + 0.2 * rng.float()))
  }

  enclave = [at(1.6, 1.6), at(1.9, 1.65), at(1.7, 1.9)]
  sheet.add_region(enclave, 0.2)
  sheet.add_ring(enclave, 4, is_hole: true)
  sheet.add_ring([at(1.0, 1.0), at(1.0, 1.0), at(1.0, 1.0)], 4)
  sheet
}

// Returns three rows of bricks, whose corners are on the edges of the next row.
pub fn bricks(edit rng: Rng) -> Sheet {
  var sheet = Sheet {}
  for row in 0..3 {
    (y, joint) = (F64(row), F64(row % 2 * 2 + 1) + rng.float() / 2.0)
    sheet.add_region(rectangle(0.0, y, joint, y + 1.0), 4.0.pow(rng.float()))
    sheet.add_region(rectangle(joint, y, 5.0, y + 1.0), 4.0.pow(rng.float()))
  }

  sheet
}

// Moves each vertex by itself, so that copies of a corner differ by up to three trillionths.
pub fn blurred(sheet: Sheet, edit rng: Rng) -> Sheet {
  blur = [1e-15, 3e-12][rng.below(2)]
  vertices =
    sheet.vertices.map(p => at(p.x + blur * (rng.float() - 0.5), p.y + blur * (rng.float() - 0.5)))
  Sheet { ..sheet, vertices }
}
