// Generates maps of extreme sizes and shapes, and tries the library on them.

import random { Rng }
import ../cartogram { Options }
import ../src/geometry { Point, Ring }
import ../src/shapes { at }
import ./sheets { Sheet, no_passes, resize_report }

// Sizes at which a coordinate is refused, or a sum or a product of two loses its digits.
const odd_sizes = [5e-324, 1e-300, 1e-162, 1e-153, 1e-100, 1e-16, 1e-8, 1e8, 1e16, 1e99]

// Returns 1 half of the time.
fn odd_size(edit rng: Rng) -> F64 {
  match rng.below(4) {
    0 => odd_sizes[rng.below(odd_sizes.size)]
    1 => 10.0.pow(400.0 * rng.float() - 300.0)
    else => 1.0
  }
}

// Returns a scribble that may be tiny, huge, flat or far from the origin. It has islands, holes,
// rings of too few vertices and rings that share them, and labels on it and far off it.
pub fn odd_map(edit rng: Rng) -> Sheet {
  width = odd_size(edit rng)
  height = if rng.chance(0.5) { width } else { odd_size(edit rng) }
  origin = if rng.chance(0.5) { at(0.0, -0.0) } else { at(width * 1e14, -odd_size(edit rng)) }

  var sheet = Sheet {}
  region_count = rng.between(1, 4)
  for ring in 0..region_count + rng.below(4) {
    (left, size) = (F64(rng.below(3)), if rng.chance(0.8) { 1.0 } else { 1e-7 })
    is_on_lattice = rng.chance(0.5)
    var outline = List<Point>()
    for _ in 0..rng.between(if ring < region_count { 3 } else { 0 }, 7) {
      var (x, y) = (4.0 * rng.float(), 4.0 * rng.float())
      if is_on_lattice { (x, y) = (x.floor(), y.floor()) }
      outline.push(at(origin.x + width * (left + size * x), origin.y + height * size * y))
    }

    if ring < region_count {
      sheet.add_region(outline, (1.0 + 9.0 * rng.float()) / odd_size(edit rng).sqrt())
    } else {
      sheet.add_ring(outline, rng.below(region_count), is_hole: rng.chance(0.3))
    }
  }

  if rng.chance(0.2) {
    sheet.rings.push(Ring { ..sheet.rings[0], region: region_count - 1 })
  }

  sheet.labels = [
    sheet.vertices[rng.below(sheet.vertices.size)],
    at(origin.x + width, origin.y + height),
    at(-1e100, odd_size(edit rng)),
  ]

  sheet
}

// Returns a step that's usually between the size of a map and a ten-thousandth of that.
pub fn odd_step(sheet: Sheet, edit rng: Rng) -> F64 {
  width = sheet.vertices[0].distance(sheet.vertices[1])
  step = if rng.chance(0.8) { width * 1e-4.pow(rng.float()) } else { odd_size(edit rng) }
  step.clamp(1e-100, 1e100)
}

// Returns true if the map was resized, and false if it was refused or left as it was.
pub fn resize_odd_map(seed: Int) -> Bool {
  var rng = random.new(seed)
  before = odd_map(edit rng)
  options = Options {
    tolerance: if rng.chance(0.8) { 0.01 } else { 0.0 },
    max_passes: rng.between(1, 8),
    max_grid_size: rng.between(16, 40),
  }

  var sheet = copy before
  _ = sheet.resize_and_check(options) catch problem {
    expect problem is :no_area(_) | :bad_value(_) | :bad_vertex(_) | :bad_label(_)
    expect sheet == before
    return false
  }

  sheet != before
}

// Returns false if the map was refused.
pub fn round_odd_map(seed: Int) -> Bool {
  var rng = random.new(seed)
  var sheet = odd_map(edit rng)
  options = Options { max_passes: rng.below(4), max_grid_size: 16 }
  step = odd_step(sheet, edit rng)
  _ = resize_report(sheet, options) catch _ { return false }
  _ = sheet.resize_and_check(Options { ..options, step })
  true
}

// Returns true if vertices were added to the map, and false if it was refused or got none.
pub fn clean_odd_map(seed: Int) -> Bool {
  var rng = random.new(seed)
  sheet = odd_map(edit rng)
  options = Options { max_passes: rng.between(1, 4), max_grid_size: 16 }
  distance = if rng.chance(0.5) { 0.0 } else { odd_size(edit rng) }
  _ = resize_report(sheet, no_passes) catch reason {
    _ = sheet.clean(options, 200, distance) catch problem {
      expect problem == reason
      return false
    }

    panic("it should have been refused")
  }

  map = sheet.clean_and_check(options, 200, distance) catch problem {
    expect problem is :no_area(_) | :bad_value(_) | :bad_max_vertices
    return false
  }

  map.sources.has(none)
}
