// Adds the vertices that a map needs, so that it comes out clean.

part of cartogram

import ./src/borders { Borders, Cut, Layout }
import ./src/corners { Corners }
import ./src/cures { Cures }
import ./src/joining { joined_borders }
import ./src/patience { Patience }
import ./src/strays { Stray, find_strays }
import ./src/survey { Move, Survey, merge_corners, moves_of }

pub data VertexOptions {
  // The most vertices that the new map may have, counting each ring's own and those in no ring.
  max_vertices: Int,
  // How near a vertex has to be to an edge to be put into it, in the map's units. At 0, it has to
  // be exactly on it. It never merges two corners. It's finite and not negative.
  join_distance: F64 = 0.0,
}

// Why no more vertices were added. After the last two, the map is as far as it got.
pub type Stop =
  // Every region is within the tolerance, none is tangled, and no label has strayed.
  | clean
  // A higher limit would have tried more vertices, which may help.
  | out_of_vertices
  // More vertices stopped helping, or the limit on passes is 0.
  | stalled

pub data NewMap {
  stop: Stop,
  // The vertices before and after resizing, index for index. Each ring has its own, ring after
  // ring, and then come those that are in no ring.
  before: List<Point>,
  after: List<Point>,
  // Each vertex's index in the caller's list, or none if it was added.
  sources: List<Size?>,
  // The caller's rings, in the same order, with their places among the new vertices.
  rings: List<Ring>,
  // The labels after resizing, and the indexes, in order, of those that began strictly inside a
  // region and have ended strictly outside it.
  labels: List<Point>,
  strayed: List<Int>,
  // What `resize` says of the new map.
  report: Report,
}

// Resizes a copy of a map, after adding the vertices that it needs. First each vertex that's on or
// near an edge is put into that edge. Then edges are split where that's needed, until the map is
// clean. Each round resizes the map from the start, and the best one is returned.
export fn resize_cleanly(
  vertices: [Point],
  labels: [Point],
  rings: [Ring],
  values: [F64],
  options: Options,
  vertex_options: VertexOptions,
) -> NewMap fails Problem {
  // It's still the caller's map, and edges with the same ends have the same vertices added.
  claim if succeeds {
    any borders: Borders {
      borders.makes(vertices, rings, result.before, result.sources, result.rings)
    }
  }

  claim if succeeds { result.before.size <= vertex_options.max_vertices }

  // The new map is resized exactly as `resize` would, so all of its claims hold too.
  claim if succeeds {
    spec again = resized(result.before, labels, result.rings, values, options)
    identical(result.after, again.vertices)
      and identical(result.labels, again.labels)
      and identical(result.report, again.report)
  }

  claim if succeeds and options.step != 0.0 {
    are_on_step(result.after + result.labels, options.step)
  }

  // The strayed labels are those of the map that the caller gets back.
  claim if succeeds {
    result.strayed == strayed_labels(
      find_strays(result.before, labels, result.after, result.labels, result.rings)
    )
  }

  // It says clean exactly when the map is clean.
  claim if succeeds {
    (result.stop is :clean)
      == ((every error in result.report.errors { error.abs() <= options.tolerance })
        and result.report.tangled.is_empty()
        and result.strayed.is_empty())
  }

  // Bad input is always refused. That the reason is the one that `resize` gives is only tested.
  claim if succeeds {
    (every point in vertices + labels { is_good_point(point) })
      and (every ring in rings { is_good_ring(ring, vertices.size, values.size) })
      and (every value in values { is_good_value(value) })
      and is_good_step(options.step)
      and 0.0 <= vertex_options.join_distance < F64.infinity()
  }

  claim if fails :bad_join_distance { not (0.0 <= vertex_options.join_distance < F64.infinity()) }

  claim never panics except [off_the_grid]
  claim terminates

  // The caller's own map is checked first, so that a refusal has the caller's indexes.
  _ = check_options(options)
  regions = Regions.new(vertices, labels, rings, values)
  VertexOptions { max_vertices, join_distance } = vertex_options
  if not (join_distance >= 0.0 and join_distance.is_finite()) { fail :bad_join_distance }

  job = Job { vertices, labels, rings, values, options, max_vertices }
  borders = joined_borders(vertices, regions.rings, join_distance, regions.slack, max_vertices)
    else fail :bad_max_vertices
  var best = job.trial(borders.lay_out(vertices, rings, max_vertices) else fail :bad_max_vertices)
  stop = job.split_until_clean(borders, edit best)
  best.finish(stop)
}

// The caller's map, once it's been checked.
type Job {
  vertices: [Point],
  labels: [Point],
  rings: [Ring],
  values: [F64],
  options: Options,
  max_vertices: Int,
}
  claim every ring in @rings { ring.is_within(@vertices.size) }

// Takes the joined borders and their trial, which it replaces with each better one.
fn Job.split_until_clean(self, take borders: Borders, edit best: Trial) -> Stop {
  proved require @has_tried(best)

  claim @has_tried(best)
  claim (result is :clean) == best.is_clean()

  if best.is_clean() { return :clean }
  if @options.max_passes == 0 { return :stalled }

  var trial = copy best, patience = Patience.new(@troubles(best), best.before.vertices.size)
  var cures = Cures.new()
  loop {
    // Whichever way this returns, `best` is a true trial, and the claims can be read from it.
    invariant @has_tried(best) and @has_tried(trial) and not best.is_clean()
    decreases @max_vertices - trial.before.vertices.size

    survey = @survey(trial)
    cuts = cures.next_cuts(survey)
    round = @cut_within_limit(borders, cuts, survey.corners) else return :out_of_vertices
    if round.layout.vertices.size <= trial.before.vertices.size {
      return if round.is_cut_short { :out_of_vertices } else { :stalled }
    }

    // Rounding in the new vertices can leave a region that was barely measurable too thin.
    trial = @trial(round.layout) catch _ { return :stalled }
    borders = round.borders
    if trial.is_clean() or @badness(trial) < @badness(best) { best = copy trial }
    if best.is_clean() { return :clean }
    if round.is_cut_short { return :out_of_vertices }

    has_missed = trial.after.report.outcome is not :within_tolerance
    patience =
      patience.after(@troubles(trial), trial.before.vertices.size, has_missed) else return :stalled
  }
}

data Round { borders: Borders, layout: Layout, is_cut_short: Bool }

// Makes as many of the first cuts as the limit allows, or returns none if it allows none of them.
fn Job.cut_within_limit(self, borders: Borders, cuts: [Cut], corners: Corners) -> Round? {
  claim if result is some(round) { @allows(round.layout) }

  var found: Round? = none, count = cuts.size, fitting = 0, too_many = cuts.size + 1
  loop {
    decreases too_many - fitting

    next = borders.split(cuts[..count], corners)
    if next.lay_out(@vertices, @rings, @max_vertices) is some(layout) {
      found = Round { borders: next, layout, is_cut_short: count < cuts.size }
      fitting = count
    } else {
      too_many = count
    }

    if too_many - fitting <= 1 { return found }
    count = (fitting + too_many) / 2
  }
}

// What `resize` makes of a copy of a map.
data Resized { vertices: List<Point>, labels: List<Point>, report: Report }

fn resized(
  vertices: [Point],
  labels: [Point],
  rings: [Ring],
  values: [F64],
  options: Options,
) -> Resized fails Problem {
  claim if succeeds {
    result.vertices.size == vertices.size and result.labels.size == labels.size
  }

  claim if succeeds {
    every ring in rings { ring.fits(vertices.size, result.report.errors.size) }
  }

  claim if succeeds {
    (result.report.outcome is :within_tolerance)
      == every error in result.report.errors { error.abs() <= options.tolerance }
  }

  claim if succeeds and options.step != 0.0 {
    are_on_step(result.vertices + result.labels, options.step)
  }

  var moved = copy vertices, moved_labels = copy labels
  report = resize(edit moved, edit moved_labels, rings, values, options)
  Resized { vertices: moved, labels: moved_labels, report }
}

// One choice of vertices, and how it came out.
data Trial { before: Layout, after: Resized, strays: List<Stray> }

// Says that a layout is the caller's map with some vertices added, and is within the limit.
spec fn Job.allows(self, layout: Layout) -> Bool {
  layout.vertices.size <= @max_vertices and any borders: Borders {
    borders.makes(@vertices, @rings, layout.vertices, layout.sources, layout.rings)
  }
}

// Says that a trial is of such a layout, and has its true results.
spec fn Job.has_tried(self, trial: Trial) -> Bool {
  Trial { before, after, strays } = trial
  @allows(before)
    and after.vertices.size == before.vertices.size
    and after.labels.size == @labels.size
    and (@options.step == 0.0 or are_on_step(after.vertices + after.labels, @options.step))
    and (after.report.outcome is :within_tolerance)
      == (every error in after.report.errors { error.abs() <= @options.tolerance })
    and (every ring in before.rings { ring.fits(before.vertices.size, after.report.errors.size) })
    and resized(before.vertices, @labels, before.rings, @values, @options) returns again
    and identical(after, again)
    and find_strays(before.vertices, @labels, after.vertices, after.labels, before.rings) returns _
    and strays == find_strays(before.vertices, @labels, after.vertices, after.labels, before.rings)
}

fn Job.trial(self, take before: Layout) -> Trial fails Problem {
  proved require @allows(before)

  claim if succeeds { @has_tried(result) and identical(result.before, before) }

  after = resized(before.vertices, @labels, before.rings, @values, @options)
  strays = find_strays(before.vertices, @labels, after.vertices, after.labels, before.rings)
  Trial { before, after, strays }
}

fn Trial.is_clean(self) -> Bool {
  @after.report.outcome is :within_tolerance
    and @after.report.tangled.is_empty()
    and @strays.is_empty()
}

fn Job.troubles(self, trial: Trial) -> Size {
  report = trial.after.report
  report.errors.count(error => @is_off(error)) + report.tangled.size + trial.strays.size
}

fn Job.is_off(self, error: F64) -> Bool { error.abs() > @options.tolerance }

// The trial with the fewest troubles is best, and then the one whose worst region is closest.
fn Job.badness(self, trial: Trial) -> (Size, F64) {
  var worst = @options.tolerance
  for error in trial.after.report.errors { worst = max(worst, error.abs()) }
  (@troubles(trial), worst)
}

fn Job.survey(self, trial: Trial) -> Survey {
  proved require @has_tried(trial)

  Trial { before, after, strays } = trial
  is_off = after.report.errors.map(error => @is_off(error))
  crossed = Set.of(after.report.tangled + strays.map(stray => stray.region))
  (corners, rings) = merge_corners(before.vertices, after.vertices, before.rings, is_off, crossed)

  (label_moves, strayed) = (moves_of(@labels, after.labels), Set.of(strayed_labels(strays)))
  var stray_moves = List<Move>()
  for label, move in label_moves {
    if strayed.has(label) { stray_moves.push(move) }
  }

  are_regions_good = @troubles(trial) == strays.size
  Survey { corners, rings, label_moves, stray_moves, are_regions_good }
}

fn Trial.finish(take self, stop: Stop) -> NewMap {
  NewMap {
    stop,
    before: @before.vertices,
    after: @after.vertices,
    sources: @before.sources,
    rings: @before.rings,
    labels: @after.labels,
    strayed: strayed_labels(@strays),
    report: @after.report,
  }
}

// A label that has left two regions is only listed once.
fn strayed_labels(strays: [Stray]) -> List<Int> {
  claim result.is_empty() == strays.is_empty()

  var labels: List<Int> = strays.map(stray => stray.label)
  labels.dedup()
  labels
}
