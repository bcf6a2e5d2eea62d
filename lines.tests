test "a line gives its ends and its length both exactly and as floats" {
  middle = plane.Point(0, 0).halfway_to(plane.Point(3, -4))
  line = MeasuringLine { measure: Measure(plane.Point(0, 0), middle) }
  expect "{line}" == "(0, 0) to (3/2, -2)"
  expect "{line.squared_length()}" == "25/4"
  expect (line.to().x(), line.to().y(), line.length()) == (1.5, -2.0, 2.5)
  expect line.is_under(3) and not line.is_under(2) and not line.is_shorter_than(line)
}
