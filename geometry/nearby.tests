import random

// Its ends are at halves, and most of these segments run roughly the same way.
fn random_segment(edit rng: random.Rng) -> Segment {
  (x, y) = (rng.below(100), rng.below(100))
  rise = if rng.chance(0.9) { 20 + rng.below(4) } else { rng.between(-20, 20) }
  half = Point(0, 0).halfway_to(Point(2 * x + rng.below(2), 2 * y + rng.below(2))).reduced()
  Segment(half, Point(x + 1 + rng.below(30), y + rise))
}

fn is_within(a: Segment, b: Segment, distance: Int) -> Bool {
  not a.contacts(b).is_empty()
    or [a.start, a.end].any(end => b.measure_from(end).is_under(distance))
    or [b.start, b.end].any(end => a.measure_from(end).is_under(distance))
}

test "the index finds all that a scan finds, and nothing out of bounds" (seed: u32, count: u8) {
  var rng = random.new(seed)
  segments = List.filled_by(count, _ => random_segment(edit rng))
  index = Index(segments)
  (probe, distance) = (random_segment(edit rng), rng.below(6))
  area = Area.near(probe, distance)
  found = index.find(area)
  for i, segment in segments {
    if is_within(probe, segment, distance) { expect found.has(i) }
    if found.has(i) { expect Diagonal.of(segment).bounds.meets(area.bounds) }
    expect index.find(Area.at(segment.start.halfway_to(segment.end))).has(i)
  }
}

// It starts within the size of the origin, in x and in y, and is at most the length in each.
fn random_stroke(edit rng: random.Rng, size: Int, length: Int) -> Segment {
  (x, y) = (rng.between(-size, size), rng.between(-size, size))
  (run, rise) = (rng.between(1, length), rng.between(-length, length))
  Segment(
    Point(x, y),
    if rng.chance(0.5) { Point(x + run, y + rise) } else { Point(x + rise, y + run) },
  )
}

test "a wide area reaches equally far every way" (seed: u32, count: u8) {
  var rng = random.new(seed)
  size = 1 << rng.between(8, 61)
  segments = List.filled_by(count, _ => random_stroke(edit rng, size, size / 100))
  (probe, distance) = (random_stroke(edit rng, size, size), rng.below(2 * size))
  found = Index(segments).near(probe, distance)
  for i, segment in segments {
    if is_within(probe, segment, distance) { expect found.has(i) }
    if found.has(i) { expect is_within(probe, segment, distance + size / 20) }
  }
}

test "a search offers every segment that a scan finds, once" (seed: u32, count: u8) {
  var rng = random.new(seed)
  segments = List.filled_by(count, _ => random_segment(edit rng))
  (probe, distance) = (random_segment(edit rng), rng.below(6))
  index = Index(segments)
  var search = index.search(Area.near(probe, distance), probe.end), offered = Set<Size>()
  while search.next() is some(position) { expect offered.add(position) }
  for i, segment in segments {
    if is_within(probe, segment, distance) { expect offered.has(i) }
  }
}

test "a search starts near its point" {
  rungs = List.filled_by(500, i => Segment(Point(10 * i, -5), Point(10 * i, 5)))
  area = Area.near(Segment(Point(0, 0), Point(5000, 1)), 0)
  nearest = each(0, 123, 499)
  index = Index(rungs)
  var search = index.search(area, Point(10 * nearest, 0))
  first = search.next() else panic("they all reach into it")
  expect (first - nearest).abs() < max_entries
}

test "long slanted segments are told apart" {
  lean = each(-9000, 9000)
  segments = List.filled_by(500, i => Segment(Point(10 * i, 0), Point(10 * i + lean, 7000)))
  found = Index(segments).find(Area.near(segments[250], 7))
  expect found.has(249) and found.has(251) and found.size <= 3 * max_entries
}

// Many of these coincide, or lie in one line.
test "long segments are found however they run across each other" (seed: u32, count: u8) {
  var rng = random.new(seed)
  (scale, columns) = (1 << rng.below(57), rng.between(1, 30))
  steps = List.filled_by(rng.between(1, 3), _ => (rng.below(3) * rng.below(15), rng.between(1, 30)))
  segments = List.filled_by(count, _ => {
    (x, y) = (rng.below(columns) - 60, rng.below(30))
    (run, rise) = rng.choice(steps) else panic("there's a step")
    Segment(Point(scale * x, scale * y), Point(scale * (x + run), scale * (y + rise)))
  })

  index = Index(segments)
  for i, segment in segments { expect index.find(Area.at(segment.middle())).has(i) }
}

test "a long slanted segment isn't near all the short ones that are inside its bounds" {
  segments = List.filled_by(500, i => Segment(Point(10 * i, 0), Point(10 * i + 5, 0)))
  found =
    Index(segments).find(Area.near(Segment(Point(2500, 0), Point(each(-9000, 9000), 7000)), 7))
  expect found.has(249) and found.has(250) and found.size <= 3 * max_entries
}

test "bounds are rounded outward" {
  point = Point(0, 0).halfway_to(Point(3, -3))
  expect around(point) == Bounds { left: 1, bottom: -2, right: 2, top: -1 }
}

test "segments may lie at the ends of Int's range" {
  (low, high) = (Int.min_value(), Int.max_value())
  segments = List.filled_by(20, i => {
    x = if i % 2 == 0 { low } else { high }
    Segment(Point(x, low), Point(x, high))
  })

  expect Index(segments).find(Area.near(segments[1], high)).size == 10

  crosses = segments + [Segment(Point(low, high), Point(high, low))]
  expect Index(crosses).find(Area.near(crosses[20], high)).size == 21
}
