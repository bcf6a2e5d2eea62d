test "an angle right at its limit isn't under it" {
  (x, y, degrees) = each((1, 3, 45), (-1, 2, 90), (-3, 1, 135))
  expect not is_under(Vector(2, 1), Vector(x, y), degrees)
  expect is_under(Vector(2, 1), Vector(x, y), degrees + 1)
}

test "a straight or reflex angle is under no limit" {
  expect not is_under(Vector(1, 0), Vector(-1, 0), 180)
  expect not is_under(Vector(1, 0), Vector(5, -1), 180)
}

// The two slopes are successive convergents of the square root of 3, which is the tangent of 60°.
test "angles are told apart where floats can't" {
  expect not is_under(Vector(1, 0), Vector(1_525_870_529, 2_642_885_282), 60)
  expect is_under(Vector(1, 0), Vector(4_168_755_811, 7_220_496_869), 60)
}

test "angles agree with floats, away from the limit" (x: i8, y: i8, limit: Degrees) {
  if y <= 0 { return }
  degrees = F64(y).atan2(F64(x)).to_degrees()
  if (degrees - F64(limit)).abs() > 1e-9 {
    expect is_under(Vector(1, 0), Vector(x, y), limit) == (degrees < F64(limit))
  }
}

test "directions are sorted counterclockwise" {
  compass = [(1, 0), (1, 1), (0, 1), (-1, 0), (-1, -1), (0, -1)].map(((x, y)) => Vector(x, y))
  (i, j) = (each(0..6), each(0..6))
  expect comes_before(compass[i], compass[j]) == (i < j)
}

test "every whole degree is told from the angles a millionth of a degree to either side" {
  for limit in 1..180 {
    expect is_under(Vector(1, 0), toward(F64(limit) - 1e-6), limit)
    expect not is_under(Vector(1, 0), toward(F64(limit) + 1e-6), limit)
  }
}

fn toward(degrees: F64) -> Vector {
  [x, y] = [degrees.to_radians().cos(), degrees.to_radians().sin()].map(share => {
    (share * 1e10).round().to_int() else panic("it's small")
  }) else panic("there are two")

  Vector(x, y)
}
