// Random drawings for the tests. Their grid is small, so edges often cross, touch, line up or lie
// right at a limit.

import math { tau }
import necks { Layer, Point, Polygon, Rule }
import random
import ./helpers { ink_on_card, margin_of }

pub type Kind = width | spacing | margin

// A margin has no angle or allowance.
pub fn rule_of(
  kind: Kind,
  distance: necks.Distance,
  angle: necks.Degrees,
  tip_allowance: necks.Distance = 0,
) -> Rule {
  match kind {
    :width => necks.min_width("ink", distance, angle, tip_allowance)
    :spacing => necks.min_spacing("ink", distance, angle, tip_allowance)
    :margin => margin_of(distance)
  }
}

// Returns the layers "ink" and "card".
pub fn random_layers(edit rng: random.Rng) -> List<Layer> {
  ink = List.filled_by(1 + rng.below(4), i => small_polygon(edit rng, "ink {i}"))
  var card = List.filled_by(rng.below(3), i => small_polygon(edit rng, "card {i}"))
  if rng.chance(0.6) {
    hole = List.filled_by(3, _ => (rng.below(16), rng.below(16)))
    card.push(Polygon.rectangle("sheet", -1, 0, 17, 18).with_hole(hole))
  }

  ink_on_card(ink, card)
}

// Large drawings. A crowd has hundreds of overlapping shapes, with long slanted bars among them. A
// ladder has so many rungs that one vertical line crosses hundreds of edges, and shapes that join
// them.
pub type Layout = crowd | ladder

pub fn large_layers(edit rng: random.Rng, layout: Layout) -> List<Layer> {
  (width, height) = if layout == :crowd { (36, 36) } else { (12, 280) }
  var ink = scattered(edit rng, "ink", if layout == :crowd { 200 } else { 80 }, width, height)
  if layout == :crowd {
    for i in 0..6 { ink.push(slanted_bar(edit rng, "bar {i}", width)) }
  } else {
    for y in -height..height by 4 {
      (left, right) = (-1 - rng.below(width), 1 + rng.below(width))
      ink.push(Polygon("rung {y}", [
        (left, y),
        (right, y),
        (right, y + 1),
        (left, y + 1 + rng.below(3)),
      ]))
    }
  }

  holes = scattered(edit rng, "hole", 30, width, height).map(hole => hole.outline)
  sheet = Polygon.rectangle("sheet", -width - 1, -height - 2, width + 3, height + 5)
  card = scattered(edit rng, "card", 30, width, height) + [Polygon { ..sheet, holes }]
  ink_on_card(ink, card)
}

// A few dozen shapes, with room to see between them, on a card that has a few holes and whose edges
// may slant.
pub fn crowded_card(edit rng: random.Rng) -> List<Layer> {
  ink = scattered(edit rng, "ink", 10 + rng.below(30), 20, 20)
  holes = scattered(edit rng, "hole", rng.below(3), 20, 20).map(hole => hole.outline)
  lean = if rng.chance(0.5) { 0 } else { rng.below(12) }
  sheet = Polygon("sheet", [(-21 - lean, -21), (28, -21 - lean), (28 + lean, 28), (-21, 28 + lean)])
  ink_on_card(ink, [Polygon { ..sheet, holes }])
}

// A few shapes anywhere, and a sheet with a hole in each quarter. A hole may touch the rim, but
// only at one point.
pub fn punched_card(edit rng: random.Rng) -> List<Layer> {
  var holes = List<List<Point>>()
  for (x, y) in [(-8, -8), (-8, 1), (1, -8), (1, 1)] {
    hole = random_triangle(edit rng, x, y, 8)
    if hole.count(corner => corner.x.abs() == 8 or corner.y.abs() == 8) <= 1 { holes.push(hole) }
  }

  sheet = Polygon { ..Polygon.rectangle("sheet", -8, -8, 8, 8), holes }
  ink = scattered(edit rng, "ink", 1 + rng.below(5), 8, 8)
  ink_on_card(ink, [sheet])
}

// They start up to the width and the height away from the origin, on either side.
fn scattered(
  edit rng: random.Rng,
  name: Str,
  count: Size,
  width: Int,
  height: Int,
) -> List<Polygon> {
  List.filled_by(count, i => {
    random_polygon(edit rng, "{name} {i}", rng.between(-width, width), rng.between(-height, height))
  })
}

fn slanted_bar(edit rng: random.Rng, label: Str, reach: Int) -> Polygon {
  (left, right) = (rng.between(-reach, reach), rng.between(-reach, reach))
  thickness = 1 + rng.below(3)
  Polygon(label, [
    (-reach, left),
    (reach, right),
    (reach, right + thickness),
    (-reach, left + thickness),
  ])
}

fn small_polygon(edit rng: random.Rng, label: Str) -> Polygon {
  random_polygon(edit rng, label, rng.below(9), rng.below(9))
}

fn random_polygon(edit rng: random.Rng, label: Str, x: Int, y: Int) -> Polygon {
  if rng.chance(0.4) {
    return Polygon.rectangle(label, x, y, x + 1 + rng.below(7), y + 1 + rng.below(7))
  }

  // A triangle with one more corner may cross itself, but still has some area, unless the new
  // corner repeats an old one.
  var outline = random_triangle(edit rng, x, y, 8)
  extra = Point(x + rng.below(8), y + rng.below(8))
  if rng.chance(0.5) and not outline.has(extra) { outline.push(extra) }
  Polygon { label, outline }
}

// Its corners are less than size to the right of (x, y), and above it.
pub fn random_triangle(edit rng: random.Rng, x: Int, y: Int, size: Int) -> List<Point> {
  loop {
    corners = List.filled_by(3, _ => Point(x + rng.below(size), y + rng.below(size)))
    if turn(corners[0], corners[1], corners[2]) != 0 { return corners }
  }
}

// Returns a convex outline with at least four corners, by pushing out a triangle's sides.
pub fn random_convex(edit rng: random.Rng) -> List<Point> {
  loop {
    var corners = random_triangle(edit rng, 0, 0, 40)
    for _ in 0..rng.below(200) {
      var grown = copy corners
      grown.insert(rng.below(corners.size), Point(rng.below(40), rng.below(40)))
      if is_convex(grown) { corners = grown }
    }

    if corners.size > 3 { return corners }
  }
}

// Whether each side has all the other corners to its left.
fn is_convex(corners: [Point]) -> Bool {
  size = corners.size
  for i in 0..size {
    for j in i + 2..i + size {
      if turn(corners[i], corners[(i + 1) % size], corners[j % size]) <= 0 { return false }
    }
  }

  true
}

// This is positive if c is to the left of the line from a to b.
pub fn turn(a: Point, b: Point, c: Point) -> Int {
  (b.x - a.x) * (c.y - a.y) - (b.y - a.y) * (c.x - a.x)
}

// Returns the point of a circle at a share of a full turn, rounded to the nearest whole point.
fn on_circle(center: Point, radius: Int, share: F64) -> Point {
  (x, y) = (F64(radius) * (tau * share).cos(), F64(radius) * (tau * share).sin())
  Point(center.x + nearest_whole(x), center.y + nearest_whole(y))
}

fn nearest_whole(x: F64) -> Int { x.round().to_int() else panic("a radius is small") }

// The first corner is at the given share of a full turn.
pub fn circle(center: Point, radius: Int, sides: Int, first: F64 = 0.0) -> List<Point> {
  List.filled_by(sides, i => on_circle(center, radius, first + F64(i) / F64(sides)))
}

// Returns an outline that goes once around the origin, starting on the x axis. Each corner has a
// radius of its own.
pub fn random_star(edit rng: random.Rng, least: Int, most: Int) -> List<Point> {
  origin = Point(0, 0)
  loop {
    size = rng.between(4, 14)
    corners =
      List.filled_by(size, i => on_circle(origin, rng.between(least, most), F64(i) / F64(size)))
    turns = List.filled_by(size, i => turn(origin, corners[i], corners[(i + 1) % size]))
    if turns.all(area => area > 0) { return corners }
  }
}

// Each end is a half circle with the given number of sides.
pub fn stroke(from: Point, to: Point, radius: Int, sides: Int) -> List<Point> {
  heading = F64(to.y - from.y).atan2(F64(to.x - from.x)) / tau
  shares = List.filled_by(sides + 1, i => heading + F64(i) / F64(2 * sides))
  shares.map(share => on_circle(to, radius, share - 0.25))
    + shares.map(share => on_circle(from, radius, share + 0.25))
}
