// Says, for claims, that points were moved by strides of the flow and by nothing else.

import ./geometry { Point }
import ./warp { Warp }

// Some strides, in the order that they're taken. By Warp's own claims, none of them folds its grid.
pub spec data Route { strides: List<Warp> }

// Returns where some strides take a point.
pub spec fn destination(strides: [Warp], start: Point) -> Point {
  last = strides.last() else return start
  last.moved(destination(strides[..strides.size - 1], start))
}

// Says that no point was added, lost or reordered: the one at each index is where the strides take
// the one that was at that index.
pub spec fn Route.takes(self, before: [Point], after: [Point]) -> Bool {
  after.size == before.size
    and every i in 0..before.size { identical(after[i], destination(@strides, before[i])) }
}

// Says that one route accounts for every point.
pub spec fn were_carried(before: [Point], after: [Point]) -> Bool {
  any route: Route { route.takes(before, after) }
}

pub proof fn carried_nowhere(points: [Point]) {
  claim were_carried(points, points)

  prove Route { strides: [] }.takes(points, points)
}

pub proof fn carried_one_stride(start: [Point], before: [Point], warp: Warp, after: [Point]) {
  require were_carried(start, before), after.size == before.size
  require every i, point in after { identical(point, warp.moved(before[i])) }

  claim were_carried(start, after)

  prove every route: Route {
    if route.takes(start, before) { were_carried(start, after) }
  } by {
    prove Route { strides: route.strides + [warp] }.takes(start, after)
  }
}

pub proof fn carried_further(start: [Point], middle: [Point], end: [Point]) {
  require were_carried(start, middle), were_carried(middle, end)

  claim were_carried(start, end)

  prove every first: Route {
    if first.takes(start, middle) { were_carried(start, end) }
  } by {
    prove every second: Route {
      if second.takes(middle, end) { were_carried(start, end) }
    } by {
      // Taking both lists of strides is the same as taking one and then the other.
      prove every point in start {
        identical(
          destination(first.strides + second.strides, point),
          destination(second.strides, destination(first.strides, point)),
        )
      }

      // The two routes, end to end, are one that goes all the way.
      prove Route { strides: first.strides + second.strides }.takes(start, end)
    }
  }
}
