test "slanted lines cross between whole coordinates" {
  rising = Line.through(Point(0, 0), Vector(2, 2))
  falling = Line.through(Point(0, 1), Vector(2, -1))
  expected = Point { scaled: Vector(2, 2), scale: Number(3) }
  expect rising.crossing(falling) == expected
  expect falling.crossing(rising) == expected
}

test "a line has a left and a right" {
  line = Line.through(Point(5, 1), Vector(1, 0))
  expect [2, 1, 0].map(y => line.side_of(Point(9, y))) == [1, 0, -1]
  expect line.reversed().side_of(Point(9, 2)) == -1
  expect line.foot_of(Point(9, 7)) == Point(9, 1)
}

test "points are ordered by x and then by y" (a: (Int, Int), b: (Int, Int)) {
  first = Point(a.0, a.1)
  second = Point(b.0, b.1)
  middle = first.halfway_to(second)
  expect first.is_before(second) == (a < b)
  expect first.compare(middle) == middle.compare(second)
  expect first.halfway_to(first).reduced() == first
}
