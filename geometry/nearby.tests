import random

fn random_segment(edit rng: random.Rng) -> Segment {
  (x, y) = (rng.below(100), rng.below(100))
  Segment(Point(x, y), Point(x + 1 + rng.below(20), y - 10 + rng.below(20)))
}

test "the index finds what a scan finds" (seed: u32, count: u8) {
  var rng = random.new(seed)
  segments = List.filled_by(count, _ => random_segment(edit rng))
  area = Bounds.of(random_segment(edit rng))
  var expected = List<Size>()
  for i, segment in segments {
    if Bounds.of(segment).meets(area) { expected.push(i) }
  }

  expect Index(segments).find(area) == expected
}

test "bounds are rounded outward" {
  point = Point(0, 0).halfway_to(Point(3, -3))
  expect around(point) == Bounds { left: 1, bottom: -2, right: 2, top: -1 }
}

test "segments may lie at the ends of Int's range" {
  (low, high) = (Int.min_value(), Int.max_value())
  segments = List.filled_by(20, i => {
    x = if i % 2 == 0 { low } else { high }
    Segment(Point(x, low), Point(x, high))
  })

  expect Index(segments).find(around(Point(high, high)).grown(high)).size == 10
}
