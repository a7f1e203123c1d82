// Returns how many of some rounds are run, after one that had 100 troubles and 10 vertices.
fn rounds_run(troubles: [Size], has_missed: Bool = false, vertex_count: Size = 20) -> Int {
  var patience = Patience.new(100, 10)
  for i, count in troubles {
    patience = patience.after(count, vertex_count, has_missed) else return i + 1
  }

  troubles.size
}

test "the search gives up after twelve rounds with no progress, or four slow ones" {
  wavering = List.filled_by(20, i => Size(99 - i % 9))
  expect rounds_run(wavering) == 12
  expect rounds_run(wavering, has_missed: true) == 4
}

test "progress starts the count of strikes again" {
  expect rounds_run([100, 120, 100, 90, 90, 90, 90, 90, 90, 90], has_missed: true) == 8
}

test "the search gives up at once on a map that has grown a lot for nothing" {
  expect rounds_run([100, 100], vertex_count: 320) == 1
  expect rounds_run([50, 50, 50], vertex_count: 320) == 3
}
