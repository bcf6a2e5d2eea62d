import ./shapes { edge }

// A floor, and over it a fork whose lower prong carries on.
fn floor_and_fork() -> List<Segment> {
  [edge(0, 0, 9, 0), edge(1, 4, 5, 3), edge(1, 4, 5, 6), edge(5, 3, 8, 3)]
}

test "each stop says what's below its vertex, and what ends and starts there" {
  segments = floor_and_fork()
  expect Sweep(segments).list() == [
    Stop { below: none, ending: [], from: 0, to: 1 },
    Stop { below: 0, ending: [], from: 1, to: 3 },
    Stop { below: 0, ending: [1], from: 3, to: 4 },
    Stop { below: 3, ending: [2], from: 4, to: 4 },
    Stop { below: 0, ending: [3], from: 4, to: 4 },
    Stop { below: none, ending: [0], from: 4, to: 4 },
  ]
}

test "segments that start together are each below the next" {
  expect next_below(floor_and_fork()) == [none, 0, 1, 0]
}
