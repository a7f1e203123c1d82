import random
import ./shapes { at, rectangle, side_by_dots }

const square = rectangle(0.0, 0.0, 4.0, 4.0)
const one_ring = [Ring { first: 0, size: 4, region: 0 }]

fn has_strayed(from: Point, to: Point, points: [Point] = square, rings: [Ring] = one_ring) -> Bool {
  not find_strays(points, [from], points, [to], rings).is_empty()
}

test "a label has only strayed if it went from strictly inside to strictly outside" {
  (inside, border, outside) = (at(1.0, 1.0), each(at(4.0, 2.0), at(0.0, 0.0)), at(5.0, 2.0))
  expect has_strayed(inside, outside)
  expect not has_strayed(inside, border) and not has_strayed(border, outside)
  expect not has_strayed(inside, inside) and not has_strayed(outside, inside)
}

test "a label strays into a lake, but not onto another island" {
  points = square + rectangle(2.0, 2.0, 3.0, 3.0) + rectangle(6.0, 0.0, 7.0, 1.0)
  rings = List.filled_by(3, i => Ring { first: 4 * i, size: 4, region: 0, is_hole: i == 1 })
  expect has_strayed(at(1.0, 1.0), at(2.5, 2.5), points, rings)
  expect not has_strayed(at(1.0, 1.0), at(6.5, 0.5), points, rings)
}

test "a label on the seam between two rings of one region is inside it" {
  points = square + rectangle(4.0, 0.0, 8.0, 4.0)
  region = each(0, 1)
  rings = [one_ring[0], Ring { first: 4, size: 4, region }]
  expect has_strayed(at(4.0, 2.0), at(9.0, 2.0), points, rings) == (region == 0)
}

test "the strays are those that looking all around each label finds" (seed: Int) {
  // Rings on a small lattice cross, overlap and double back, and labels are often on them.
  var rng = random.new(seed), rings = List<Ring>()
  for i in 0..5 {
    (size, region) = (rng.between(3, 6), rng.below(2))
    rings.push(Ring { first: 6 * i, size, region, is_hole: rng.chance(0.3) })
  }

  before = List.filled_by(30, _ => at(F64(rng.below(4)), F64(rng.below(4))))
  after = before.map(p => if rng.chance(0.7) { p } else { at(F64(rng.below(4)), p.y) })
  labels = List.filled_by(49, i => at(F64(i % 7) / 2.0, F64(i / 7) / 2.0))
  var moved = copy labels
  rng.shuffle(edit moved)

  var expected = List<Stray>()
  for label in 0..labels.size {
    for region in 0..2 {
      own = rings.filter(ring => ring.region == region)
      (was, now) =
        (side_by_dots(labels[label], before, own), side_by_dots(moved[label], after, own))
      if was > 0 and now < 0 { expected.push(Stray { label, region }) }
    }
  }

  found = find_strays(before, labels, after, moved, rings)
  expect found.is_sorted_by(stray => stray.label)
  expect found.sorted_by(stray => (stray.label, stray.region)) == expected
}
