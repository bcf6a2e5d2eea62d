import random

// The grid is small, so points often repeat or line up, and sides are often parallel.
fn random_points(edit rng: random.Rng) -> List<Point> {
  size = 1 + rng.below(12)
  List.filled_by(1 + rng.below(30), _ => {
    point = Point(rng.below(size), rng.below(size))
    if rng.chance(0.2) { point.halfway_to(Point(0, 0)).reduced() } else { point }
  })
}

test "a hull's diameter is the longest line between two of its points" (seed: u32) {
  var rng = random.new(seed)
  points = random_points(edit rng)
  diameter = Hull(points).diameter()
  expect points.has(diameter.from) and points.has(diameter.to)
  expect points.all(a => points.all(b => not diameter.is_shorter_than(Measure(a, b))))
}

test "no point is farther from anywhere than all of its hull's corners" (seed: u32) {
  var rng = random.new(seed)
  points = random_points(edit rng)
  corners = Hull(points).corners()
  expect corners.all(corner => points.has(corner))
  for _ in 0..10 {
    origin = Point(rng.between(-40, 50), rng.between(-40, 50))
    expect points.all(point => {
      corners.any(corner => not Measure(origin, corner).is_shorter_than(Measure(origin, point)))
    })
  }
}

test "a hull leaves out the points that are inside it or along a side" {
  grid = List.filled_by(9, i => Point(i % 3, i / 3))
  expect Hull(grid).corners() == [Point(0, 0), Point(2, 0), Point(2, 2), Point(0, 2)]
}

test "any part of a trail has the hull of its points" (seed: u32) {
  var rng = random.new(seed)
  points = List.filled_by(1 + rng.below(600), i => Point(i + rng.below(99), rng.below(99)))
  trail = Trail(points)
  for _ in 0..5 {
    from = rng.below(points.size)
    to = from + 1 + rng.below(points.size - from)
    expect Hull(trail.outermost(from, to)).corners() == Hull(points[from..to]).corners()
  }

  expect trail.outermost(points.size, points.size).is_empty()
}
