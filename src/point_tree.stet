// Finds the points that are in a rectangle, without looking at the many that are far from it.

import ./geometry { Bounds, Point, around_all }

// Each box holds up to this many points, or boxes of the level below.
const fan_out = 4

// With that many levels, the top one has a single box for any list that fits in memory.
const max_levels = 24

data Entry { point: Point, index: Size }

// `levels` has the boxes around the entries, then the boxes around those, and so on.
pub type PointTree { pub readonly size: Size, entries: List<Entry>, levels: List<List<Bounds>> }
  claim every entry in @entries { entry.index < @size }

pub fn PointTree.new(points: [Point]) -> PointTree {
  claim result.size == points.size

  var entries = List.filled_by(points.size, index => Entry { point: points[index], index })
  put_neighbors_together(edit entries)

  var levels = List<List<Bounds>>(), boxes = entries.map(entry => Bounds.of(entry.point))
  for _ in 0..max_levels {
    boxes = boxes.chunks(fan_out).filter_map(group => around_all(group))
    levels.push(boxes)
    if boxes.size <= 1 { break }
  }

  PointTree { size: points.size, entries, levels }
}

// Sorts what will be in each box along its longer side, from the largest box to the smallest.
fn put_neighbors_together(edit entries: [Entry]) {
  claim every entry in entries { (old entries).any(given => given.index == entry.index) }

  for level in reverse 2..=max_levels {
    size = 1 << (2 * level)
    if size / fan_out >= entries.size { continue }

    for start in 0..entries.size by size {
      edit group = entries[start..min(start + size, entries.size)]
      extent = (Bounds.around(group.map(entry => entry.point)) else continue).extent()
      group.sort_by(entry => if extent.x > extent.y { entry.point.x } else { entry.point.y })
    }
  }
}

// Returns the indexes of the points that are in a rectangle or on its sides, in no special order.
pub fn PointTree.within(self, bounds: Bounds) -> List<Size> {
  claim every index in result { index < @size }

  var candidates: List<Size> = [0], next = List<Size>()
  for _, boxes in reverse @levels {
    next.clear()
    for i in candidates {
      if boxes.get(i) is some(box) and box.overlaps(bounds) {
        for child in fan_out * i..fan_out * (i + 1) { next.push(child) }
      }
    }

    swap(edit candidates, edit next)
  }

  candidates.filter_map(i => {
    entry = try @entries.get(i)
    if bounds.overlaps(Bounds.of(entry.point)) { entry.index } else { none }
  })
}
