// Outlines that several tests use.

import ./geometry { Point }

pub fn at(x: F64, y: F64) -> Point { Point { x, y } }

// Returns a rectangle with a positive signed area, and `pieces` edges along each side.
pub fn rectangle(left: F64, bottom: F64, right: F64, top: F64, pieces: Size = 1) -> List<Point> {
  corners = [at(left, bottom), at(right, bottom), at(right, top), at(left, top)]
  var outline = List<Point>()
  for side, from in corners {
    to = corners[(side + 1) % 4]
    for piece in 0..pieces {
      part = F64(piece) / F64(pieces)
      outline.push(at(from.x + (to.x - from.x) * part, from.y + (to.y - from.y) * part))
    }
  }

  outline
}
