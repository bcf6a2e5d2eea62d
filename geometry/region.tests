import random
import ./shapes { ring }
import ./sweep { max_block_size }

fn rectangle(left: Int, bottom: Int, right: Int, top: Int) -> List<Segment> {
  ring([(left, bottom), (right, bottom), (right, top), (left, top)])
}

test "a boundary doesn't depend on how its region was drawn" {
  plain = fill(rectangle(0, 0, 8, 4))
  expect plain.size == 4
  expect fill(ring([(8, 4), (8, 0), (0, 0), (0, 4)])) == plain
  expect fill(ring([(3, 0), (3, 0), (8, 0), (8, 4), (9, 9), (8, 4), (0, 4), (0, 0)])) == plain
  expect fill(rectangle(0, 0, 5, 4) + rectangle(5, 0, 8, 4)) == plain
  expect fill(rectangle(0, 0, 6, 4) + rectangle(2, 0, 8, 4) + rectangle(1, 1, 3, 3)) == plain
  expect subtract(rectangle(0, 0, 8, 9), rectangle(-1, 4, 9, 9)) == plain
}

test "an edge ends where the boundary touches it" {
  expect fill(rectangle(0, 0, 8, 4) + ring([(4, 4), (6, 8), (2, 8)])).size == 5 + 3
}

test "a loop that encloses nothing has no boundary" {
  expect fill(ring([(0, 0), (5, 0), (5, 5), (5, 0)])).is_empty()
  expect fill(ring([(1, 1)])).is_empty() and fill([]).is_empty()
}

// Counts how often the segments go around a point, by following a ray upward from it.
fn turns_around(segments: [Segment], point: Point) -> Int {
  is_west = List.filled_by(segments.size, i => {
    (segments[i].start.is_before(point), segments[i].end.is_before(point))
  })

  var turns = 0
  for i, segment in segments {
    side = segment.line.side_of(point)
    if is_west[i] == (false, true) and side > 0 { turns += 1 }
    if is_west[i] == (true, false) and side < 0 { turns -= 1 }
  }

  turns
}

// The grid is small, so that edges often cross, touch and overlap.
fn scribble(edit rng: random.Rng) -> List<Segment> {
  ring(List.filled_by(rng.below(9), _ => (100 * rng.below(6), 100 * rng.below(6))))
}

test "a boundary goes once around just what's solid and not cut" (seed: u32) {
  var rng = random.new(seed)
  solids = scribble(edit rng) + scribble(edit rng)
  cutters = scribble(edit rng)
  edges = subtract(solids, cutters)
  drawn = solids + cutters

  for _ in 0..40 {
    point = Point(rng.below(500), rng.below(500))
    if drawn.any(segment => segment.has(point)) { continue }
    is_filled = turns_around(solids, point) != 0 and turns_around(cutters, point) == 0
    expect turns_around(edges, point) == Int(is_filled)
  }

  for i, a in edges {
    for b in edges[..i] {
      expect a.contacts(b).all(point => a.has_end(point) and b.has_end(point))
    }
  }

  expect fill(edges.reversed()) == edges
}

test "more fragments may be open at once than fit in a block" {
  var rng = random.new(each(1, 2, 3))
  var bars = List<Segment>(), halves = List<Segment>()
  for row in 0..2 * max_block_size {
    (left, middle, right) = (rng.below(50), 50 + rng.below(50), 100 + rng.below(50))
    bars.append(rectangle(left, 3 * row, right, 3 * row + 2))
    halves.append(rectangle(left, 3 * row, middle + 1, 3 * row + 2))
    halves.append(rectangle(middle, 3 * row, right, 3 * row + 2))
  }

  edges = fill(halves)
  expect edges.size == bars.size and Set.of(edges) == Set.of(bars)
}

test "more fragments may meet at a point than fit in a block" {
  side = each(-1, 1)
  rays =
    List.filled_by(max_block_size, i => ring([(0, 0), (side * 9, 2 * i), (side * 9, 2 * i + 1)]))
  expect fill(rays.flat_map(ray => copy ray)).size == 3 * max_block_size
}
