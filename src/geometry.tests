import ./shapes { at, rectangle }

expect signed_area(rectangle(1.0, 1.0, 4.0, 3.0)) == 6.0
expect signed_area(rectangle(1.0, 1.0, 4.0, 3.0).reversed()) == -6.0
expect signed_area([]) == 0.0
expect signed_area([at(0.0, 0.0), at(1.0, 1.0)]) == 0.0

test "repeating the first vertex adds no area" {
  expect signed_area([at(1.0, 1.0), at(3.0, 1.0), at(1.0, 4.0), at(1.0, 1.0)]) == 3.0
}

test "a small outline that's far from the origin keeps its area" {
  expect signed_area(rectangle(1e12, 1e12, 1e12 + 1.0, 1e12 + 0.5)) == 0.5
}
