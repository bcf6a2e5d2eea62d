test "arithmetic agrees with 128-bit integers" (a: Int, b: Int) {
  expect Number(a).plus(Number(b)).to_big().to_i128() == i128(a) + b
  expect Number(a).minus(Number(b)).to_big().to_i128() == i128(a) - b
  expect Number(a).times(Number(b)).to_big().to_i128() == i128(a) * b
  expect Number(a).compare(Number(b)) == Int((i128(a) - b).sign())
}

test "a number that comes back into range equals one that never left" (n: Int) {
  huge = Number(Int.max_value()).times(Number(Int.max_value()))
  expect Number(n).plus(huge).minus(huge) == Number(n)
  expect Number(n).times(huge).floor_div(huge) == Number(n)
  expect Set.of([Number(n).plus(huge)]).has(huge.plus(Number(n)))
}

test "division rounds down, and a gcd isn't negative" {
  huge = Number(Int.min_value()).negated()
  expect Number(-7).floor_div(Number(2)) == Number(-4)
  expect Number(-7).floor_div(huge) == Number(-1)
  expect Number(-12).gcd(Number(18)) == Number(6)
  expect Number(Int.min_value()).gcd(Number(0)) == huge
  expect huge.times(Number(-3)).gcd(Number(12)) == Number(12)
}

test "a factor divides exactly, however large the numbers are" (n: Int, factor: Int) {
  if factor == 0 { return }
  expect Number(n).times(Number(factor)).exact_div(Number(factor)) == Number(n)
}

test "a square root is rounded only if it isn't whole" {
  root = Number(each(2, 3_037_000_499, 3_037_000_500, Int.max_value()))
  (square, one) = (root.times(root), Number(1))
  expect square.floor_sqrt() == root and square.ceil_sqrt() == root
  expect square.plus(one).floor_sqrt() == root and square.plus(one).ceil_sqrt() == root.plus(one)
  expect square.minus(one).floor_sqrt() == root.minus(one) and square.minus(one).ceil_sqrt() == root
}
