// Finds labels that have left their regions. A label follows the ground under it, but an edge stays
// straight, so it can cut across a label that was beside it.

import ./beside { Side, passes_right_of }
import ./geometry { Bounds, Point, Ring, exact_turn }
import ./point_tree { PointTree }

pub data Stray { label: Size, region: Int }

// Returns, in the order of the labels, each that began inside a region and has ended outside it.
pub fn find_strays(
  before: [Point],
  labels_before: [Point],
  after: [Point],
  labels_after: [Point],
  rings: [Ring],
) -> List<Stray> {
  proved require every ring in rings { ring.is_within(before.size) and ring.is_within(after.size) }

  (was, now) = (sides(before, labels_before, rings), sides(after, labels_after, rings))
  var strays = List<Stray>()
  for (label, region), side in was {
    if side is :inside and (now.get((label, region)) else :outside) is :outside {
      strays.push(Stray { label, region })
    }
  }

  strays.sorted_by(stray => stray.label)
}

// One turn that a ring, given by its index, makes around some ground.
data Lap { ring: Size, is_hole: Bool, is_reversed: Bool }

// A piece of an edge, from a label that's on it to one of its ends. Stepping over it, toward the y
// axis from the x axis, adds its lap.
data Spoke { end: Point, lap: Lap }

// What a label sees of one region. The laps are around the ground just above its right side.
data View { label: Point, laps: List<Lap> = [], spokes: List<Spoke> = [] }

// Takes a label and a region to the side that it's on. Those that are far apart are left out.
fn sides(points: [Point], labels: [Point], rings: [Ring]) -> Map<(Size, Int), Side> {
  proved require every ring in rings { ring.is_within(points.size) }

  tree = PointTree.new(labels)
  var views = Map<(Size, Int), View>()
  for i, ring in rings {
    outline = ring.outline(points)
    left = (Bounds.around(outline) else continue).low.x
    var from = outline.last() else continue
    for to in outline {
      // A coarse step can round most edges to a point, and put many labels there too.
      if to == from { continue }

      for label in tree.within(Bounds.of(from)
          .including(to)
          .including(Point { x: left, y: to.y })) {
        edit view = views.get_or_insert((label, ring.region), View { label: labels[label] })
        view.add_edge(from, to, i, ring.is_hole)
      }

      from = to
    }
  }

  var found = Map<(Size, Int), Side>()
  for key, view in take views { found[key] = view.side() }
  found
}

fn View.add_edge(edit self, from: Point, to: Point, ring: Size, is_hole: Bool) {
  lap = Lap { ring, is_hole, is_reversed: false }

  // The turn has to be exact, since a label gets no slack. It may be very near to a border.
  turn = exact_turn(from, to, @label)
  if turn == 0 and Bounds.of(from).including(to).overlaps(Bounds.of(@label)) {
    if to != @label { @spokes.push(Spoke { end: to, lap }) }
    if from != @label { @spokes.push(Spoke { end: from, lap: lap.opposite() }) }
  } else if passes_right_of(from, to, @label, turn > 0) {
    add_lap(edit @laps, if turn > 0 { lap } else { lap.opposite() })
  }
}

fn Lap.opposite(self) -> Lap { Lap { ..self, is_reversed: not @is_reversed } }

// Opposite laps cancel, so the only rings that are listed are those that wind around the ground.
fn add_lap(edit laps: List<Lap>, lap: Lap) {
  if laps.find(lap.opposite()) is some(i) { _ = laps.swap_remove(i) } else { laps.push(lap) }
}

// A label on an edge isn't always on a border, since two of a region's rings can meet there. So
// this goes once around the label, and looks at the ground between each two spokes.
fn View.side(take self) -> Side {
  (label, is_inside) = (@label, is_covered(@laps))
  @spokes.sort_with((one, other) => comes_first(label, one.end, other.end))
  for i in 1..@spokes.size {
    (spoke, next) = (@spokes[i - 1], @spokes[i])
    add_lap(edit @laps, spoke.lap)
    if comes_first(label, spoke.end, next.end) and is_covered(@laps) != is_inside { return :border }
  }

  if is_inside { :inside } else { :outside }
}

// Orders the directions from a center by their angles, which are over 0 and up to a whole turn.
fn comes_first(center: Point, one: Point, other: Point) -> Bool {
  (is_early, is_other_early) = (is_in_first_half(center, one), is_in_first_half(center, other))
  if is_early == is_other_early { exact_turn(center, one, other) > 0 } else { is_early }
}

fn is_in_first_half(center: Point, end: Point) -> Bool {
  end.y > center.y or (end.y == center.y and end.x < center.x)
}

fn is_covered(laps: [Lap]) -> Bool {
  rings = Set.of(laps)
  rings.count(lap => not lap.is_hole) > rings.count(lap => lap.is_hole)
}
