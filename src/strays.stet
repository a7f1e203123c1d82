// Finds labels that have left their regions. A label follows the ground under it, but an edge stays
// straight, so it can cut across a label that was beside it.

import ./geometry { Bounds, Point, Ring, exact_turn }
import ./point_tree { PointTree }

pub data Stray { label: Size, region: Int }

// Where a label is, beside the ground that a region covers.
type Side = inside | outside | border

// Returns, in the order of the labels, each that began inside a region and has ended outside it.
pub fn find_strays(
  before: [Point],
  labels_before: [Point],
  after: [Point],
  labels_after: [Point],
  rings: [Ring],
) -> List<Stray> {
  proved require every ring in rings { ring.is_within(before.size) and ring.is_within(after.size) }

  (was, now) = (sides(before, labels_before, rings), sides(after, labels_after, rings))
  var strays = List<Stray>()
  for (label, region), side in was {
    if side is :inside and (now.get((label, region)) else :outside) is :outside {
      strays.push(Stray { label, region })
    }
  }

  strays.sorted_by(stray => stray.label)
}

// What a label sees of one region.
data View {
  // How often each ring, by its index, winds around the ground just above the label's right side.
  windings: Map<Size, Int> = Map(),
  spokes: List<Spoke> = [],
}

// A piece of an edge, from a label that's on it to one of its ends. Stepping over it, toward the y
// axis from the x axis, adds `change` to its ring's winding.
data Spoke { end: Point, ring: Size, change: Int where -1 <= it <= 1 }

// Takes a label and a region to the side that it's on. Those that are far apart are left out.
fn sides(points: [Point], labels: [Point], rings: [Ring]) -> Map<(Size, Int), Side> {
  proved require every ring in rings { ring.is_within(points.size) }

  tree = PointTree.new(labels)
  var views = Map<(Size, Int), View>()
  for i, ring in rings {
    outline = ring.outline(points)
    left = (Bounds.around(outline) else continue).low.x
    var from = outline.last() else continue
    for to in outline {
      for label in tree.within(Bounds.of(from)
          .including(to)
          .including(Point { x: left, y: to.y })) {
        views.get_or_insert((label, ring.region), View {}).add_edge(labels[label], i, from, to)
      }

      from = to
    }
  }

  var found = Map<(Size, Int), Side>()
  for (label, region), view in take views {
    found[(label, region)] = view.side(labels[label], rings)
  }

  found
}

fn View.add_edge(edit self, label: Point, ring: Size, from: Point, to: Point) {
  turn = exact_turn(from, to, label)
  if turn == 0 and Bounds.of(from).including(to).overlaps(Bounds.of(label)) {
    if to != label { @spokes.push(Spoke { end: to, ring, change: 1 }) }
    if from != label { @spokes.push(Spoke { end: from, ring, change: -1 }) }
  } else if (from.y > label.y) != (to.y > label.y) and (turn > 0) == (to.y > from.y) {
    @windings.get_or_insert(ring, 0) += turn
  }
}

// A label on an edge isn't always on a border, since two of a region's rings can meet there. So
// this goes once around the label, and looks at the ground between each two spokes.
fn View.side(take self, label: Point, rings: [Ring]) -> Side {
  is_inside = is_covered(@windings, rings)
  @spokes.sort_with((one, other) => comes_first(label, one.end, other.end))
  for i in 1..@spokes.size {
    (spoke, next) = (@spokes[i - 1], @spokes[i])
    @windings.get_or_insert(spoke.ring, 0) += spoke.change
    if comes_first(label, spoke.end, next.end) and is_covered(@windings, rings) != is_inside {
      return :border
    }
  }

  if is_inside { :inside } else { :outside }
}

// Orders the directions from a center by their angles, which are over 0 and up to a whole turn.
fn comes_first(center: Point, one: Point, other: Point) -> Bool {
  (is_early, is_other_early) = (is_in_first_half(center, one), is_in_first_half(center, other))
  if is_early == is_other_early { exact_turn(center, one, other) > 0 } else { is_early }
}

fn is_in_first_half(center: Point, end: Point) -> Bool {
  end.y > center.y or (end.y == center.y and end.x < center.x)
}

fn is_covered(windings: Map<Size, Int>, rings: [Ring]) -> Bool {
  windings.count((ring, winding) => winding != 0 and not rings[ring].is_hole)
    > windings.count((ring, winding) => winding != 0 and rings[ring].is_hole)
}
