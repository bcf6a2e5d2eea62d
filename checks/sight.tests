fn edge(x0: Int, y0: Int, x1: Int, y1: Int) -> Segment { Segment(Point(x0, y0), Point(x1, y1)) }

fn line(x0: Int, y0: Int, x1: Int, y1: Int) -> Measure { Measure(Point(x0, y0), Point(x1, y1)) }

fn floor() -> Segment { edge(0, 0, 20, 0) }

test "parallel edges are measured in the middle of their overlap" {
  expect shortest_line(floor(), edge(30, 4, 10, 4), [], 5) == line(15, 0, 15, 4)
  expect shortest_line(floor(), edge(30, 4, 10, 4), [], 4) is none
}

test "edges that don't overlap are measured between their ends" {
  expect shortest_line(floor(), edge(30, 4, 23, 4), [], 6) == line(20, 0, 23, 4)
  expect shortest_line(floor(), edge(30, 4, 23, 4), [], 5) is none
}

test "edges that are back to back don't see each other" {
  expect shortest_line(floor(), edge(20, -4, 0, -4), [], 50) is none
  expect shortest_line(floor(), edge(30, 0, 22, 0), [], 50) is none
}

test "a pair is measured where it isn't blocked" {
  ceiling = edge(20, 4, 0, 4)
  expect shortest_line(floor(), ceiling, [edge(0, 2, 12, 2)], 5) == line(16, 0, 16, 4)
  expect shortest_line(floor(), ceiling, [edge(0, 1, 9, 2), edge(20, 3, 9, 2)], 5) is none
  expect shortest_line(floor(), ceiling, [edge(0, 5, 20, 5), edge(0, -1, 20, -1)], 5) is not none
}

test "a blocker can hide the part of a taper that's too narrow" {
  slope = edge(20, 12, 0, 2)
  expect shortest_line(floor(), slope, [], 3) == line(0, 0, 0, 2)
  expect shortest_line(floor(), slope, [edge(-5, 1, 8, 1)], 3) is none
  expect shortest_line(floor(), slope, [edge(-5, 1, 8, 1)], 6) is not none
}

test "a blunt tip is measured along its end" {
  tip = edge(0, 2, 0, 0)
  expect shortest_line(edge(0, 0, 20, -5), edge(20, 7, 0, 2), [tip], 3) == line(0, 0, 0, 2)
}
