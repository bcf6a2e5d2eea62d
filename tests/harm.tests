// What a user relies on, said without any notion of edges that face each other: two separate shapes
// or dents are reported exactly when they're too close, and the report gives their true distance. A
// pad is judged by its width across.

import math { pi }
import necks { Layer, MeasuringLine, Point, Polygon, Spot }
import random
import ./drawings {
  Kind, circle, random_convex, random_star, random_triangle, rule_of, stroke, turn,
}
import ./helpers { ink_alone, ink_on_card }

// Returns the square of the distance from p to the edge from a to b, as a fraction.
fn squared_distance(p: Point, a: Point, b: Point) -> (Int, Int) {
  along = (p.x - a.x) * (b.x - a.x) + (p.y - a.y) * (b.y - a.y)
  if along <= 0 { return (span(p, a), 1) }
  if along >= span(a, b) { return (span(p, b), 1) }
  (turn(a, b, p) * turn(a, b, p), span(a, b))
}

fn span(a: Point, b: Point) -> Int { (b.x - a.x).pow(2) + (b.y - a.y).pow(2) }

// Returns the square of the distance from each corner of either loop to each edge of the other.
fn squared_distances(a: [Point], b: [Point]) -> List<(Int, Int)> {
  var distances = List<(Int, Int)>()
  for p in a {
    for i, corner in b {
      distances.push(squared_distance(p, corner, b[(i + 1) % b.size]))
    }
  }

  for p in b {
    for i, corner in a {
      distances.push(squared_distance(p, corner, a[(i + 1) % a.size]))
    }
  }

  distances
}

fn least(take fractions: List<(Int, Int)>) -> (Int, Int) {
  fractions.sort_with((x, y) => x.0 * y.1 < y.0 * x.1)
  fractions[0]
}

fn has_square(line: MeasuringLine, fraction: (Int, Int)) -> Bool {
  square = line.squared_length()
  square.numerator.mul_int(fraction.1) == square.denominator.mul_int(fraction.0)
}

// Expects no lines at a limit that the distance meets. Just above that, the shortest line has to be
// that distance, whose square is given.
fn expect_distance(square: (Int, Int), excess: Size, lines_at: fn(Size) -> List<MeasuringLine>) {
  passing = (square.0 / square.1).isqrt()
  expect lines_at(passing).is_empty()

  var lines = lines_at(passing + 1 + excess)
  lines.sort_with((x, y) => x.is_shorter_than(y))
  expect lines.size > 0 and has_square(lines[0], square)
}

fn lines_of(layers: [Layer], kind: Kind, limit: necks.Distance) -> List<MeasuringLine> {
  spots = necks.check(layers, [rule_of(kind, limit, 0)]) catch problem { panic("{problem}") }
  spots.flat_map(spot => spot.findings.map(finding => finding.line))
}

// Whether one of the triangle's edges has all of the other triangle beyond it.
fn shuts_out(triangle: [Point], other: [Point]) -> Bool {
  [0, 1, 2].any(i => {
    (a, b, c) = (triangle[i], triangle[(i + 1) % 3], triangle[(i + 2) % 3])
    other.all(p => turn(a, b, p) * turn(a, b, c) < 0)
  })
}

// The two triangles are the pieces for a spacing, the holes for a width, and one of each for a
// margin.
fn layers_for(kind: Kind, a: [Point], b: [Point]) -> List<Layer> {
  sheet = Polygon.rectangle("sheet", -99, -99, 99, 99)
  ink: List<Polygon> = match kind {
    :width => [Polygon { ..sheet, holes: [copy a, copy b] }]
    :spacing => [Polygon { label: "a", outline: a }, Polygon { label: "b", outline: b }]
    :margin => [Polygon { label: "a", outline: a }]
  }

  card = Polygon { ..sheet, holes: [copy b] }
  ink_on_card(ink, [card])
}

test "two triangles fail just when they're too close, by their true distance" (
  seed: u32,
  kind: Kind,
) {
  var rng = random.new(seed)
  a = random_triangle(edit rng, 0, 0, 20)
  var b = copy a
  while not shuts_out(a, b) and not shuts_out(b, a) {
    b = random_triangle(edit rng, rng.between(-12, 12), rng.between(-12, 12), 20)
  }

  (numerator, denominator) = least(squared_distances(a, b))
  passing = (numerator / denominator).isqrt()
  layers = layers_for(kind, a, b)
  expect necks.check(layers, [rule_of(kind, passing, 0)]).is_empty()

  var found = necks.check(layers, [rule_of(kind, passing + 1 + rng.below(3), 0)])
  found.sort_with((x, y) => x.line.is_shorter_than(y.line))
  expect found.size > 0 and has_square(found[0].line, (numerator, denominator))
}

// Each piece is some triangles fused together, so it may have dents, flat corners and touches.
test "two ragged pieces or holes are reported at their true distance" (seed: u32, is_hole: Bool) {
  var rng = random.new(seed)
  left = List.filled_by(1 + rng.below(4), _ => random_triangle(edit rng, 0, 0, 9))
  (x, y) = (rng.between(9, 12), rng.between(-9, 9))
  right = List.filled_by(1 + rng.below(4), _ => random_triangle(edit rng, x, y, 9))
  (numerator, denominator) = least(left.flat_map(a => right.flat_map(b => squared_distances(a, b))))

  polygons: List<Polygon> = if is_hole {
    [Polygon { ..Polygon.rectangle("sheet", -99, -99, 99, 99), holes: left + right }]
  } else {
    (left + right).map(outline => Polygon { label: "piece", outline })
  }

  limit = (numerator / denominator).isqrt() + 1 + rng.below(3)
  rule = rule_of(if is_hole { :width } else { :spacing }, limit, 0)
  found = necks.check(ink_alone(polygons), [rule]).flat_map(spot => spot.findings)
  expect found.any(finding => {
    has_square(finding.line, (numerator, denominator))
      and (finding.line.from().x() < 8.5) != (finding.line.to().x() < 8.5)
  })
}

// Returns a wide dent, from left to right. Its jagged tip is from y = 0 to 8, and it opens
// downward.
fn random_dent(edit rng: random.Rng) -> List<Point> {
  var corners: List<Point> = [Point(-200, -200)], x = rng.below(12)
  for _ in 0..=rng.below(8) {
    corners.push(Point(x, rng.below(9)))
    if rng.chance(0.3) {
      corners.push(Point(x, (corners[corners.size - 1].y + 4) % 9))
    }

    x += 1 + rng.below(5)
  }

  corners + [Point(250, -200)]
}

// One outline has a dent from below and one from above. For a spacing, it's the outline of an
// inlet.
test "two dents of one piece fail just when they're too close, by their true distance" (
  seed: u32,
  is_inlet: Bool,
) {
  var rng = random.new(seed)
  lower = random_dent(edit rng)
  upper = random_dent(edit rng).map(p => Point(p.x, 17 - p.y)).reversed()
  piece = if is_inlet {
    Polygon { ..Polygon.rectangle("clamp", -150, -300, 300, 300), holes: [lower + upper] }
  } else {
    Polygon { label: "waist", outline: lower + upper }
  }

  layers = ink_alone([piece])
  expect_distance(least(squared_distances(lower, upper)), rng.below(9), limit => {
    lines_of(layers, if is_inlet { :spacing } else { :width }, limit)
      .filter(line => (line.from().y() < 8.5) != (line.to().y() < 8.5))
  })
}

fn edges_meet(a: Point, b: Point, c: Point, d: Point) -> Bool {
  turn(a, b, c) * turn(a, b, d) < 0 and turn(c, d, a) * turn(c, d, b) < 0
    or least(squared_distances([a, b], [c, d])).0 == 0
}

fn loops_meet(a: [Point], b: [Point]) -> Bool {
  for i, from in a {
    for j, to in b {
      if edges_meet(from, a[(i + 1) % a.size], to, b[(j + 1) % b.size]) { return true }
    }
  }

  false
}

// The stars have one center, and their points may reach in between each other's. The card is either
// the larger star, or a sheet whose hole is the smaller one, with the ink as a frame around that.
test "a margin around a jagged shape fails just when it's too small, by its true distance" (
  seed: u32,
  is_frame: Bool,
) {
  var rng = random.new(seed)
  var small = List<Point>(), large = List<Point>()
  while small.is_empty() or loops_meet(small, large) or small[0].x > large[0].x {
    (small, large) = (random_star(edit rng, 3, 20), random_star(edit rng, 14, 40))
  }

  (ink, card) = if is_frame {
    (
      Polygon { ..Polygon.rectangle("frame", -99, -99, 99, 99), holes: [large] },
      Polygon { ..Polygon.rectangle("sheet", -999, -999, 999, 999), holes: [small] },
    )
  } else {
    (Polygon { label: "logo", outline: small }, Polygon { label: "badge", outline: large })
  }

  layers = ink_on_card([ink], [card])

  nearest = least(squared_distances(small, large))
  expect_distance(nearest, rng.below(9), limit => lines_of(layers, :margin, limit))
}

// Checks the width of a pad with this outline, or else the spacing inside a hole with it.
fn spots_across(outline: [Point], is_hole: Bool, limit: necks.Distance) -> List<Spot> {
  shape = if is_hole {
    Polygon {
      ..Polygon.rectangle("sheet", -99_999, -99_999, 99_999, 99_999),
      holes: [copy outline],
    }
  } else {
    Polygon { label: "pad", outline }
  }

  rule = rule_of(if is_hole { :spacing } else { :width }, limit, 0)
  necks.check(ink_alone([shape]), [rule])
}

test "a round pad, hole or stroke is judged by its diameter" (
  seed: u32,
  is_stroke: Bool,
  is_hole: Bool,
) {
  var rng = random.new(seed)
  radius = rng.between(1000, 5000)
  outline = if is_stroke {
    end = Point(rng.between(50, 20_000), rng.between(-20_000, 20_000))
    stroke(Point(0, 0), end, radius, rng.between(16, 24))
  } else {
    circle(Point(0, 0), radius, rng.between(32, 48), rng.float())
  }

  // With at least 32 sides to a circle, their flatness and the rounding cost less than 2%.
  (low, high) = (2 * radius * 98 / 100, 2 * radius + 2)
  expect spots_across(outline, is_hole, low).is_empty()
  [spot] = spots_across(outline, is_hole, high + rng.below(3 * radius)) else panic("it's one spot")
  expect spot.line.is_under(high) and not spot.line.is_under(low)
}

test "a regular pad or hole passes right up to its width across the flats" (
  seed: u32,
  is_hole: Bool,
) {
  var rng = random.new(seed)
  (radius, sides) = (rng.between(50_000, 90_000), 2 * rng.between(2, 12))
  outline = circle(Point(0, 0), radius, sides, rng.float())

  // Rounding moves the corners and tilts the sides, which costs a hexagon the most, and under 10.
  flats = 2.0 * F64(radius) * (pi / F64(sides)).cos()
  width = flats.to_int() else panic("it's small")
  expect spots_across(outline, is_hole, width - 10).is_empty()
  expect spots_across(outline, is_hole, width + 3).size == 1
}

// A triangle is left out, since all of its edges meet at corners.
test "a convex pad or hole that fits a slot under the limit is reported" (
  seed: u32,
  is_hole: Bool,
) {
  var rng = random.new(seed)
  outline = random_convex(edit rng)

  // The narrowest slot that it fits has one wall along a side.
  (numerator, denominator) = least(List.filled_by(outline.size, i => {
    (a, b) = (outline[i], outline[(i + 1) % outline.size])
    (outline.map(p => turn(a, b, p).pow(2)).max() else panic("it has corners"), span(a, b))
  }))

  expect spots_across(outline, is_hole, (numerator / denominator).isqrt() + 1).size > 0
}
