test "a line right at its limit isn't under it" {
  size = each(1, 1000, 1 << 60)
  line = Measure(Point(0, 0), Point(3 * size, 4 * size))
  expect not line.is_under(5 * size)
  expect line.is_under(5 * size + 1)
}

test "lengths are told apart where floats can't" {
  far = Int.max_value()
  expect Measure(Point(0, 0), Point(far, 0)).is_shorter_than(Measure(Point(0, 0), Point(far, 1)))
  expect not Measure(Point(0, 0), Point(far, 1)).is_under(far)
}

test "a line may end between whole coordinates" {
  line = Measure(Point(0, 0), Point(0, 0).halfway_to(Point(3, 4)))
  expect line.is_under(3) and not line.is_under(2)
}
