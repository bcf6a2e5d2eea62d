import random
import ./shapes { edge }

// Whether an edge along the x axis gets 5 away from the other exactly at x.
fn leaves_at(other: Segment, x: Int) -> Bool {
  exit_of(edge(0, 0, 100, 0), other, 5) is some(exit)
    and exit.squared_distance_from(Point(x, 0)).ceiling() == Number(0)
}

test "an edge leaves another's side, or one of its ends" {
  expect leaves_at(edge(40, 31, 0, 1), 7) and leaves_at(edge(0, 1, 40, 31), 7)
  expect leaves_at(edge(20, 3, 0, 1), 24) and leaves_at(edge(0, 1, 20, 3), 24)
  expect leaves_at(edge(0, 9, 20, 4), 23) and leaves_at(edge(20, -4, 0, -9), 23)
  expect leaves_at(edge(20, 3, 0, 3), 24) and leaves_at(edge(0, 3, 20, 3), 24)
}

test "an edge whose end is right at the distance doesn't leave" {
  expect exit_of(edge(0, 0, 24, 0), edge(20, 3, 0, 3), 5) is none
  expect exit_of(edge(0, 0, 25, 0), edge(20, 3, 0, 3), 5) is not none
}

fn random_edge(edit rng: random.Rng) -> Segment {
  (x, y) = (rng.below(20), rng.below(20))
  whole = edge(x, y, x + rng.between(1, 20), y + rng.between(-20, 20))
  part = if rng.chance(0.3) { Segment { ..whole, end: whole.middle() } } else { whole }
  if rng.chance(0.5) { part } else { part.reversed() }
}

test "an exit is where halving the edge again and again finds it" (seed: u32) {
  var rng = random.new(seed)
  (own, other, distance) = (random_edge(edit rng), random_edge(edit rng), rng.between(5, 20))
  if not other.measure_from(own.start).is_under(distance) { return }
  var near = own.start, far = own.end
  for _ in 0..30 {
    middle = near.halfway_to(far).reduced()
    if other.measure_from(middle).is_under(distance) { near = middle } else { far = middle }
  }

  exit = exit_of(own, other, distance) else {
    expect far == own.end
    return
  }

  // It's less than a millionth from there.
  expect exit.squared_distance_from(near).times(Number(10.pow(12))).ceiling().compare(Number(1))
    <= 0
}
