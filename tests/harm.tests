// What a user relies on, said without any notion of edges that face each other: two separate shapes
// are reported exactly when they're too close, and the report gives their true distance. A pad is
// judged by its width across.

import math { pi }
import necks { Layer, Point, Polygon, Spot }
import random
import ./drawings { Kind, circle, random_convex, random_triangle, rule_of, stroke, turn }

// Returns the square of the distance from p to the edge from a to b, as a fraction.
fn squared_distance(p: Point, a: Point, b: Point) -> (Int, Int) {
  along = (p.x - a.x) * (b.x - a.x) + (p.y - a.y) * (b.y - a.y)
  if along <= 0 { return (span(p, a), 1) }
  if along >= span(a, b) { return (span(p, b), 1) }
  (turn(a, b, p) * turn(a, b, p), span(a, b))
}

fn span(a: Point, b: Point) -> Int { (b.x - a.x).pow(2) + (b.y - a.y).pow(2) }

// Returns the square of the distance from each corner of either triangle to each edge of the other.
fn squared_distances(a: [Point], b: [Point]) -> List<(Int, Int)> {
  var distances = List<(Int, Int)>()
  for i in 0..3 {
    for p in a { distances.push(squared_distance(p, b[i], b[(i + 1) % 3])) }
    for p in b { distances.push(squared_distance(p, a[i], a[(i + 1) % 3])) }
  }

  distances
}

fn least(take fractions: List<(Int, Int)>) -> (Int, Int) {
  fractions.sort_with((x, y) => x.0 * y.1 < y.0 * x.1)
  fractions[0]
}

// Whether one of the triangle's edges has all of the other triangle beyond it.
fn shuts_out(triangle: [Point], other: [Point]) -> Bool {
  [0, 1, 2].any(i => {
    (a, b, c) = (triangle[i], triangle[(i + 1) % 3], triangle[(i + 2) % 3])
    other.all(p => turn(a, b, p) * turn(a, b, c) < 0)
  })
}

// The two triangles are the pieces for a spacing, the holes for a width, and one of each for a
// margin.
fn layers_for(kind: Kind, a: [Point], b: [Point]) -> List<Layer> {
  sheet = Polygon.rectangle("sheet", -99, -99, 99, 99)
  ink: List<Polygon> = match kind {
    :width => [Polygon { ..sheet, holes: [copy a, copy b] }]
    :spacing => [Polygon { label: "a", outline: a }, Polygon { label: "b", outline: b }]
    :margin => [Polygon { label: "a", outline: a }]
  }

  card = Polygon { ..sheet, holes: [copy b] }
  [Layer { name: "ink", polygons: ink }, Layer { name: "card", polygons: [card] }]
}

test "two triangles fail just when they're too close, by their true distance" (
  seed: u32,
  kind: Kind,
) {
  var rng = random.new(seed)
  a = random_triangle(edit rng, 0, 0, 20)
  var b = copy a
  while not shuts_out(a, b) and not shuts_out(b, a) {
    b = random_triangle(edit rng, rng.between(-12, 12), rng.between(-12, 12), 20)
  }

  (numerator, denominator) = least(squared_distances(a, b))
  passing = (numerator / denominator).isqrt()
  layers = layers_for(kind, a, b)
  expect necks.check(layers, [rule_of(kind, passing, 0)]).is_empty()

  var found = necks.check(layers, [rule_of(kind, passing + 1 + rng.below(3), 0)])
  found.sort_with((x, y) => x.line.is_shorter_than(y.line))
  expect found.size > 0
  square = found[0].line.squared_length()
  expect square.numerator.mul_int(denominator) == square.denominator.mul_int(numerator)
}

// Each piece is some triangles fused together, so it may have dents, flat corners and touches.
test "two ragged pieces or holes are reported at their true distance" (seed: u32, is_hole: Bool) {
  var rng = random.new(seed)
  left = List.filled_by(1 + rng.below(4), _ => random_triangle(edit rng, 0, 0, 9))
  (x, y) = (rng.between(9, 12), rng.between(-9, 9))
  right = List.filled_by(1 + rng.below(4), _ => random_triangle(edit rng, x, y, 9))
  (numerator, denominator) = least(left.flat_map(a => right.flat_map(b => squared_distances(a, b))))

  polygons: List<Polygon> = if is_hole {
    [Polygon { ..Polygon.rectangle("sheet", -99, -99, 99, 99), holes: left + right }]
  } else {
    (left + right).map(outline => Polygon { label: "piece", outline })
  }

  limit = (numerator / denominator).isqrt() + 1 + rng.below(3)
  rule = rule_of(if is_hole { :width } else { :spacing }, limit, 0)
  found = necks.check([Layer { name: "ink", polygons }], [rule]).flat_map(spot => spot.findings)
  expect found.any(finding => {
    square = finding.line.squared_length()
    square.numerator.mul_int(denominator) == square.denominator.mul_int(numerator)
      and (finding.line.from().x() < 8.5) != (finding.line.to().x() < 8.5)
  })
}

// Checks the width of a pad with this outline, or else the spacing inside a hole with it.
fn spots_across(outline: [Point], is_hole: Bool, limit: necks.Distance) -> List<Spot> {
  shape = if is_hole {
    Polygon {
      ..Polygon.rectangle("sheet", -99_999, -99_999, 99_999, 99_999),
      holes: [copy outline],
    }
  } else {
    Polygon { label: "pad", outline }
  }

  rule = rule_of(if is_hole { :spacing } else { :width }, limit, 0)
  necks.check([Layer { name: "ink", polygons: [shape] }], [rule])
}

test "a round pad, hole or stroke is judged by its diameter" (
  seed: u32,
  is_stroke: Bool,
  is_hole: Bool,
) {
  var rng = random.new(seed)
  radius = rng.between(1000, 5000)
  outline = if is_stroke {
    end = Point(rng.between(50, 20_000), rng.between(-20_000, 20_000))
    stroke(Point(0, 0), end, radius, rng.between(16, 24))
  } else {
    circle(Point(0, 0), radius, rng.between(32, 48), rng.float())
  }

  // With at least 32 sides to a circle, their flatness and the rounding cost less than 2%.
  (low, high) = (2 * radius * 98 / 100, 2 * radius + 2)
  expect spots_across(outline, is_hole, low).is_empty()
  [spot] = spots_across(outline, is_hole, high + rng.below(3 * radius)) else panic("it's one spot")
  expect spot.line.is_under(high) and not spot.line.is_under(low)
}

test "a regular pad or hole passes right up to its width across the flats" (
  seed: u32,
  is_hole: Bool,
) {
  var rng = random.new(seed)
  (radius, sides) = (rng.between(50_000, 90_000), 2 * rng.between(2, 12))
  outline = circle(Point(0, 0), radius, sides, rng.float())

  // Rounding moves the corners and tilts the sides, which costs a hexagon the most, and under 10.
  flats = 2.0 * F64(radius) * (pi / F64(sides)).cos()
  width = flats.to_int() else panic("it's small")
  expect spots_across(outline, is_hole, width - 10).is_empty()
  expect spots_across(outline, is_hole, width + 3).size == 1
}

// A triangle is left out, since all of its edges meet at corners.
test "a convex pad or hole that fits a slot under the limit is reported" (
  seed: u32,
  is_hole: Bool,
) {
  var rng = random.new(seed)
  outline = random_convex(edit rng)

  // The narrowest slot that it fits has one wall along a side.
  (numerator, denominator) = least(List.filled_by(outline.size, i => {
    (a, b) = (outline[i], outline[(i + 1) % outline.size])
    (outline.map(p => turn(a, b, p).pow(2)).max() else panic("it has corners"), span(a, b))
  }))

  expect spots_across(outline, is_hole, (numerator / denominator).isqrt() + 1).size > 0
}
