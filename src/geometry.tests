import ./shapes { at, rectangle }

expect signed_area(rectangle(1.0, 1.0, 4.0, 3.0)) == 6.0
expect signed_area(rectangle(1.0, 1.0, 4.0, 3.0).reversed()) == -6.0
expect signed_area([]) == 0.0
expect signed_area([at(0.0, 0.0), at(1.0, 1.0)]) == 0.0

test "repeating the first vertex adds no area" {
  expect signed_area([at(1.0, 1.0), at(3.0, 1.0), at(1.0, 4.0), at(1.0, 1.0)]) == 3.0
}

test "a small outline that's far from the origin keeps its area" {
  expect signed_area(rectangle(1e12, 1e12, 1e12 + 1.0, 1e12 + 0.5)) == 0.5
}

test "the exact turn sees what rounding hides, at any size" {
  scale = each(1.0, 1.0.ldexp(-900), 1.0.ldexp(300))
  (far, farther) = (at(12.0 * scale, 12.0 * scale), at(24.0 * scale, 24.0 * scale))
  for i in 0..16 {
    for j in 0..16 {
      near = at((0.5 + F64(i).ldexp(-53)) * scale, (0.5 + F64(j).ldexp(-53)) * scale)
      expect exact_turn(near, far, farther) == (j - i).sign()
      expect exact_turn(farther, far, near) == (i - j).sign()
    }
  }
}
