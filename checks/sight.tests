import ../geometry/plane { Vector }

fn edge(x0: Int, y0: Int, x1: Int, y1: Int) -> Segment { Segment(Point(x0, y0), Point(x1, y1)) }

fn line(x0: Int, y0: Int, x1: Int, y1: Int) -> Measure { Measure(Point(x0, y0), Point(x1, y1)) }

fn floor() -> Segment { edge(0, 0, 20, 0) }

// Measures two edges that are each taken alone.
fn shortest(a: Segment, b: Segment, blockers: [Segment], limit: Int) -> Measure? {
  shortest_line(Side.alone(a), Side.alone(b), blockers, limit)
}

test "parallel edges are measured in the middle of their overlap" {
  expect shortest(floor(), edge(30, 4, 10, 4), [], 5) == line(15, 0, 15, 4)
  expect shortest(floor(), edge(30, 4, 10, 4), [], 4) is none
}

test "edges that don't overlap are measured between their ends" {
  expect shortest(floor(), edge(30, 4, 23, 4), [], 6) == line(20, 0, 23, 4)
  expect shortest(floor(), edge(30, 4, 23, 4), [], 5) is none
}

test "edges that are back to back don't see each other" {
  expect shortest(floor(), edge(20, -4, 0, -4), [], 50) is none
  expect shortest(floor(), edge(30, 0, 22, 0), [], 50) is none
}

test "a pair is measured where it isn't blocked" {
  ceiling = edge(20, 4, 0, 4)
  expect shortest(floor(), ceiling, [edge(0, 2, 12, 2)], 5) == line(16, 0, 16, 4)
  expect shortest(floor(), ceiling, [edge(0, 1, 9, 2), edge(20, 3, 9, 2)], 5) is none
  expect shortest(floor(), ceiling, [edge(0, 5, 20, 5), edge(0, -1, 20, -1)], 5) is not none
}

test "a blocker can hide the part of a taper that's too narrow" {
  slope = edge(20, 12, 0, 2)
  expect shortest(floor(), slope, [], 3) == line(0, 0, 0, 2)
  expect shortest(floor(), slope, [edge(-5, 1, 8, 1)], 3) is none
  expect shortest(floor(), slope, [edge(-5, 1, 8, 1)], 6) is not none
}

test "a line may run along the edge that joins two others" {
  tip = edge(0, 2, 0, 0)
  expect shortest(edge(0, 0, 20, -5), edge(20, 7, 0, 2), [tip], 3) == line(0, 0, 0, 2)
}

test "a line along a blunt tip isn't square, so a taper is measured from one of its sides" {
  tip = edge(0, 30, 0, 0)
  lower = Side { ..Side.alone(edge(0, 0, 80, -40)), before: tip.direction() }
  upper = Side { ..Side.alone(edge(80, 70, 0, 30)), after: tip.direction() }
  expect shortest_line(lower, upper, [tip], 45) == line(20, -10, 0, 30)
  expect shortest_line(lower, upper, [tip], 44) is none
}

test "a corner is square as far as the perpendicular of its other edge" {
  ledge = Side { ..Side.alone(edge(2, 0, 20, 0)), before: Vector(4, -1) }
  slope = Side { ..Side.alone(edge(20, 18, 0, 8)), after: Vector(-8, -3) }
  expect shortest_line(ledge, slope, [], 9) == line(3, 0, 0, 8)
}
