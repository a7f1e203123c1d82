import random
import ./shapes { at }

test "the tree finds what trying every point does" (seed: Int) {
  // The points are on a small lattice, so that many coincide, or lie on the rectangle's sides.
  var rng = random.new(seed)
  size = [0, 1, 4, 5, 16, 17, 64, 65, 300, 1025][rng.below(10)]
  points = List.filled_by(size, _ => at(F64(rng.below(30)), F64(rng.below(12))))
  tree = PointTree.new(points)
  for _ in 0..20 {
    low = at(F64(rng.between(-2, 30)), F64(rng.between(-2, 12)))
    high = at(low.x + F64(rng.below(9)), low.y + F64(rng.below(9)))
    expect tree.within(Bounds { low, high }).sorted() == List
      .filled_by(size, i => i)
      .filter(i => low.x <= points[i].x <= high.x and low.y <= points[i].y <= high.y)
  }
}
