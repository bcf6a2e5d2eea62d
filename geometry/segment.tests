import ./shapes { edge }

test "segments cross, touch, overlap or miss each other" {
  floor = edge(0, 0, 10, 0)
  expect floor.contacts(edge(2, -1, 4, 1)) == [Point(3, 0)]
  expect floor.contacts(edge(2, 0, 4, 1)) == [Point(2, 0)]
  expect floor.contacts(edge(10, 0, 14, 1)) == [Point(10, 0)]
  expect floor.contacts(edge(14, 0, 6, 0)) == [Point(6, 0), Point(10, 0)]
  expect floor.contacts(edge(11, 0, 14, 0)).is_empty()
  expect floor.contacts(edge(10, -1, 12, 1)).is_empty()
}

test "a segment is cut down to the left of a line" {
  upward = edge(4, 0, 4, 1).line
  expect edge(0, 0, 10, 0).left_of(upward) == edge(0, 0, 4, 0)
  expect edge(10, 0, 0, 0).left_of(upward) == edge(4, 0, 0, 0)
  expect edge(4, 9, 4, 5).left_of(upward) == edge(4, 9, 4, 5)
  expect edge(4, 0, 10, 0).left_of(upward) is none
}

test "no point of a segment is nearer than its nearest" (x: i8, y: i8, step_x: i8, step_y: i8) {
  if step_x == 0 and step_y == 0 { return }
  edge = edge(0, 0, 8 * Int(step_x), 8 * Int(step_y))
  shortest = edge.measure_from(Point(x, y))
  expect edge.has(shortest.to)
  for i in 0..=8 {
    expect not Measure(Point(x, y), Point(i * step_x, i * step_y)).is_shorter_than(shortest)
  }
}

test "a segment stays away from a line only if it's all far enough to one side" {
  slope = edge(0, 0, 4, 3).line
  expect edge(-3, 4, 0, 90).stays_away_from(slope, 5)
  expect not edge(-3, 4, 0, 90).stays_away_from(slope, 6)
  expect not edge(0, -90, 0, 90).stays_away_from(slope, 5)
}
