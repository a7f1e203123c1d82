// Adds the vertices that a map needs, so that it comes out clean.

part of cartogram

import ./src/borders { Borders, Layout }
import ./src/joining { joined_borders }
import ./src/strays { Stray, find_strays }

pub data VertexOptions {
  // The most vertices that the new map may have, counting each ring's own and those in no ring.
  max_vertices: Int,
  // How near a vertex has to be to an edge to be put into it, in the map's units. At 0, it has to
  // be exactly on it. It's finite and not negative.
  join_distance: F64 = 0.0,
}

// Why no more vertices were added. After the last two, the map is as far as it got.
pub type Stop =
  // Every region is within the tolerance, none is tangled, and no label has strayed.
  | clean
  // A higher limit would have tried more vertices, which may help.
  | out_of_vertices
  // More vertices stopped helping, or the limit on passes is 0.
  | stalled

pub data NewMap {
  stop: Stop,
  // The vertices before and after resizing, index for index. Each ring has its own, ring after
  // ring, and then come those that are in no ring.
  before: List<Point>,
  after: List<Point>,
  // Each vertex's index in the caller's list, or none if it was added.
  sources: List<Size?>,
  // The caller's rings, in the same order, with their places among the new vertices.
  rings: List<Ring>,
  // The labels after resizing, and the indexes, in order, of those that began strictly inside a
  // region and have ended strictly outside it.
  labels: List<Point>,
  strayed: List<Int>,
  // What `resize` says of the new map.
  report: Report,
}

// Resizes a copy of a map, after adding the vertices that it needs. First each vertex that's on or
// near an edge is put into that edge.
export fn resize_cleanly(
  vertices: [Point],
  labels: [Point],
  rings: [Ring],
  values: [F64],
  options: Options,
  vertex_options: VertexOptions,
) -> NewMap fails Problem {
  // The caller's own map is checked first, so that a refusal has the caller's indexes.
  _ = check_options(options)
  regions = Regions.new(vertices, labels, rings, values)
  VertexOptions { max_vertices, join_distance } = vertex_options
  if not (join_distance >= 0.0 and join_distance.is_finite()) { fail :bad_join_distance }

  borders =
    joined_borders(vertices, regions.rings, join_distance, max_vertices) else fail :bad_max_vertices
  layout = borders.lay_out(vertices, rings, max_vertices) else fail :bad_max_vertices
  trial = Trial.new(layout, labels, values, options)
  trial.finish(if trial.is_clean() { :clean } else { :stalled })
}

// What `resize` makes of a copy of a map.
data Resized { vertices: List<Point>, labels: List<Point>, report: Report }

fn resized(
  vertices: [Point],
  labels: [Point],
  rings: [Ring],
  values: [F64],
  options: Options,
) -> Resized fails Problem {
  var moved = copy vertices, moved_labels = copy labels
  report = resize(edit moved, edit moved_labels, rings, values, options)
  Resized { vertices: moved, labels: moved_labels, report }
}

// One choice of vertices, and how it came out.
data Trial { before: Layout, after: Resized, strays: List<Stray> }

fn Trial.new(take before: Layout, labels: [Point], values: [F64], options: Options) -> Trial
    fails Problem {
  after = resized(before.vertices, labels, before.rings, values, options)
  strays = find_strays(before.vertices, labels, after.vertices, after.labels, before.rings)
  Trial { before, after, strays }
}

fn Trial.is_clean(self) -> Bool {
  @after.report.outcome is :within_tolerance
    and @after.report.tangled.is_empty()
    and @strays.is_empty()
}

fn Trial.finish(take self, stop: Stop) -> NewMap {
  var strayed: List<Int> = @strays.map(stray => stray.label)
  strayed.dedup()
  NewMap {
    stop,
    before: @before.vertices,
    after: @after.vertices,
    sources: @before.sources,
    rings: @before.rings,
    labels: @after.labels,
    strayed,
    report: @after.report,
  }
}
