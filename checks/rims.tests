import ../geometry/shapes { boundary_of }

fn square(low: Int, high: Int) -> List<Segment> {
  boundary_of([[(low, low), (high, low), (high, high), (low, high)]])
}

fn frame(low: Int, high: Int) -> List<Segment> {
  region.subtract(square(low, high), square(low + 1, high - 1))
}

test "a piece's rim is its boundary without its holes" {
  expect tiers_of([]).is_empty()
  expect tiers_of(square(0, 9)) == [square(0, 9)]
  expect tiers_of(frame(0, 9)) == [square(0, 9)]
  expect tiers_of(region.fill(frame(0, 9) + frame(20, 29)))
    == [region.fill(square(0, 9) + square(20, 29))]
}

test "an open notch is part of the rim" {
  notched = region.subtract(square(0, 9), boundary_of([[(0, 4), (5, 2), (5, 7), (0, 5)]]))
  expect tiers_of(notched) == [notched]
}

test "a hole may touch the rim, or another hole, and leaves no mark on the rim" {
  touching = boundary_of([[each((0, 4), (0, 0), (4, 9)), (3, 3), (3, 5)]])
  beyond = boundary_of([[(3, 3), (6, 1), (6, 3)]])
  expect tiers_of(region.subtract(square(0, 9), touching + beyond)) == [square(0, 9)]
}

test "a gap between pieces that only touch at points is rim" {
  halves = region.subtract(square(0, 8), boundary_of([[(0, 4), (4, 3), (8, 4), (4, 5)]]))
  expect tiers_of(halves) == [halves]
}

test "a piece in a hole is in the next tier" {
  nested = region.fill(frame(0, 20) + frame(2, 18) + square(5, 9) + square(30, 39))
  expect tiers_of(nested)
    == [region.fill(square(0, 20) + square(30, 39)), square(2, 18), square(5, 9)]
}

test "a piece that touches the hole that it's in has its own rim" {
  island = boundary_of([[(1, 4), (5, 2), each((5, 6), (5, 8))]])
  expect tiers_of(region.fill(frame(0, 9) + island)) == [square(0, 9), island]
}
