import random
import ../geometry/plane { Vector }
import ../geometry/shapes { edge }

fn line(x0: Int, y0: Int, x1: Int, y1: Int) -> Measure { Measure(Point(x0, y0), Point(x1, y1)) }

fn floor() -> Segment { edge(0, 0, 20, 0) }

fn measured(a: Side, b: Side, others: [Segment], limit: Int) -> Measure? {
  edges = [a.edge, b.edge] + others
  index = Index(edges)
  shortest_line(a, b, Blockers { edges, index, first: 0, second: 1 }, limit)
}

// Measures two edges that are each taken alone.
fn shortest(a: Segment, b: Segment, blockers: [Segment], limit: Int) -> Measure? {
  measured(Side.alone(a), Side.alone(b), blockers, limit)
}

test "parallel edges are measured in the middle of their overlap" {
  expect shortest(floor(), edge(30, 4, 10, 4), [], 5) == line(15, 0, 15, 4)
  expect shortest(floor(), edge(30, 4, 10, 4), [], 4) is none
}

test "edges that don't overlap are measured between their ends" {
  expect shortest(floor(), edge(30, 4, 23, 4), [], 6) == line(20, 0, 23, 4)
  expect shortest(floor(), edge(30, 4, 23, 4), [], 5) is none
}

test "edges that are back to back don't see each other" {
  expect shortest(floor(), edge(20, -4, 0, -4), [], 50) is none
  expect shortest(floor(), edge(30, 0, 22, 0), [], 50) is none
}

test "a pair is measured where it isn't blocked" {
  ceiling = edge(20, 4, 0, 4)
  expect shortest(floor(), ceiling, [edge(0, 2, 12, 2)], 5) == line(16, 0, 16, 4)
  expect shortest(floor(), ceiling, [edge(0, 1, 9, 2), edge(20, 3, 9, 2)], 5) is none
  expect shortest(floor(), ceiling, [edge(0, 5, 20, 5), edge(0, -1, 20, -1)], 5) is not none
}

test "a blocker can hide the part of a taper that's too narrow" {
  slope = edge(20, 12, 0, 2)
  expect shortest(floor(), slope, [], 3) == line(0, 0, 0, 2)
  expect shortest(floor(), slope, [edge(-5, 1, 8, 1)], 3) is none
  expect shortest(floor(), slope, [edge(-5, 1, 8, 1)], 6) is not none
}

test "a line may run along the edge that joins two others" {
  tip = edge(0, 2, 0, 0)
  expect shortest(edge(0, 0, 20, -5), edge(20, 7, 0, 2), [tip], 3) == line(0, 0, 0, 2)
}

test "a line along a blunt tip isn't square, so a taper is measured from one of its sides" {
  tip = edge(0, 30, 0, 0)
  lower = Side { ..Side.alone(edge(0, 0, 80, -40)), before: tip.direction() }
  upper = Side { ..Side.alone(edge(80, 70, 0, 30)), after: tip.direction() }
  expect measured(lower, upper, [tip], 45) == line(20, -10, 0, 30)
  expect measured(lower, upper, [tip], 44) is none
}

test "a corner is square as far as the perpendicular of its other edge" {
  ledge = Side { ..Side.alone(edge(2, 0, 20, 0)), before: Vector(4, -1) }
  slope = Side { ..Side.alone(edge(20, 18, 0, 8)), after: Vector(-8, -3) }
  expect measured(ledge, slope, [], 9) == line(3, 0, 0, 8)
}

// The slow way takes every blocker's shadow out of the window, and then measures each part that's
// left.
fn Beam.clear_parts(self, blockers: [Segment]) -> List<Segment> {
  var rest = @window.forward(), parts = List<Segment>()
  var shadows = blockers.filter_map(blocker => @shadow_of(blocker, rest))
  shadows.sort_with((a, b) => a.start.is_before(b.start))
  for shadow in shadows {
    if rest.start.is_before(shadow.start) { parts.push(Segment { ..rest, end: shadow.start }) }
    if rest.start.is_before(shadow.end) { rest.start = shadow.end }
  }

  if rest.start.is_before(rest.end) { parts.push(rest) }
  parts
}

fn clear_lines(source: Side, target: Side, blockers: [Segment]) -> List<Measure> {
  beams(source, target).flat_map(beam => {
    beam.clear_parts(blockers).filter_map(part => beam.shortest_from(part))
  })
}

fn slowly_measured(a: Side, b: Side, blockers: [Segment], limit: Int) -> Measure? {
  var lines = clear_lines(a, b, blockers) + clear_lines(b, a, blockers).map(back => back.reversed())
  lines.sort_with((x, y) => x.is_shorter_than(y))
  lines.first_where(found => found.is_under(limit))
}

// This also enlarges it.
fn turned_edge(turn: (Int, Int), x0: Int, y0: Int, x1: Int, y1: Int) -> Segment {
  (run, rise) = turn
  edge(run * x0 - rise * y0, rise * x0 + run * y0, run * x1 - rise * y1, rise * x1 + run * y1)
}

fn random_side(edit rng: random.Rng, take edge: Segment) -> Side {
  if rng.chance(0.5) { return Side.alone(edge) }
  [before, after] = List.filled_by(2, _ => Vector(rng.between(-9, 9), 2 * rng.below(9) - 9))
    else panic("it has two")
  Side { edge, before, after }
}

// The grid is small, so lines often tie, graze a blocker or pass between two that meet.
test "the search finds the very line that looking at every blocker does" (
  seed: u32,
  is_parallel: Bool,
) {
  var rng = random.new(seed)
  turn = if rng.chance(0.5) { (1, 0) } else { (rng.between(1, 4), rng.between(-4, 4)) }
  for _ in 0..10 {
    (width, height, left) = (1 + rng.below(30), 1 + rng.below(30), rng.between(-20, 20))
    rise = if is_parallel { 0 } else { 1 + rng.below(9) }
    a = random_side(edit rng, turned_edge(turn, 0, 0, width, 0))
    b = random_side(
      edit rng,
      turned_edge(turn, left + 1 + rng.below(50), height + rise, left, height),
    )
    blockers = List.filled_by(rng.below(80), _ => {
      (x, y) = (rng.between(-20, 40), rng.between(-2, height + 2))
      turned_edge(turn, x, y, x + 1 + rng.below(4), y + rng.between(-2, 2))
    })

    limit = rng.below(150)
    expect measured(a, b, blockers, limit) == slowly_measured(a, b, blockers, limit)
  }
}
