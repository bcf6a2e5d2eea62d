fn surd(whole: Int, factor: Int, radicand: Int, divisor: Int) -> Surd {
  Surd {
    whole: Number(whole),
    factor: Number(factor),
    radicand: Number(radicand),
    divisor: Number(divisor),
  }
}

test "rounding up agrees with floats, for small numbers" {
  for whole in -9..10 {
    for radicand in 0..17 {
      (factor, divisor) = (whole * 7 % 4, 1 + radicand % 3)
      rough = (F64(whole) - F64(factor) * F64(radicand).sqrt()) / F64(divisor)
      expected = rough.ceil().to_int() else panic("it's small")
      expect surd(whole, -factor, radicand, divisor).ceiling() == Number(expected)
    }
  }
}

test "rounding up is exact where floats aren't" {
  root = 3_000_000_000
  expect surd(-root, 1, root * root, 1).ceiling() == Number(0)
  expect surd(-root, 1, root * root + 1, 1).ceiling() == Number(1)
  expect surd(root, -1, root * root + 1, 1).ceiling() == Number(0)
  expect surd(root, -1, root * root - 1, 1).ceiling() == Number(1)
  expect surd(-root, 1, root * root + 1, 1).times(Number(200 * root)).ceiling() == Number(100)
}
