// Compares what's forgiven with a model that follows the definition word for word, in floats: it
// tries every stretch of a spot's loop, and every two points of each.

import necks { Point, Polygon, Spot }
import random
import ./drawings { Kind, random_layers, random_star, rule_of }
import ./helpers { ink_alone }
import ./plain_geometry { Place, Side, boundary, covers, distance, drawn_sides, is_same, side_of }

// This covers rounding errors. It has to be small, since a depth can be a ten-millionth over a
// whole number.
const slack = 1e-11

// A place on a loop is given by the position of its edge, plus the share of the way along that.
data Loop { edges: List<Side> }

data Span { from: F64, to: F64 }

// The edges have the space that's measured on their left, so a loop takes the sharpest left turn.
fn loops_of(take edges: List<Side>) -> List<Loop> {
  var loops = List<Loop>()
  for start in edges {
    if loops.any(one => one.position_of(start) is not none) { continue }
    var chain: List<Side> = [start]
    loop {
      last = chain[chain.size - 1]
      next = edges
          .filter(edge => is_same(edge.from, last.to))
          .max_by(edge => (edge.heading() - last.heading() + 540.0) % 360.0)
        else panic("loops are closed")

      if next.matches(start) { break }
      chain.push(next)
    }

    loops.push(Loop { edges: chain })
  }

  loops
}

fn Loop.position_of(self, side: Side) -> Size? { @edges.find_where(edge => edge.matches(side)) }

fn Loop.place_at(self, along: F64) -> Place {
  position = along.floor().to_int() else panic("it's small")
  @edges[position % @edges.size].at(along - F64(position))
}

fn Loop.depth_of(self, stretch: Span) -> F64 {
  corners = List
    .filled_by(2 * @edges.size + 1, i => F64(i))
    .filter(along => stretch.from - slack < along < stretch.to + slack)
    .map(along => @place_at(along))

  points = corners + [@place_at(stretch.from), @place_at(stretch.to)]
  corners.flat_map(corner => points.map(point => distance(corner, point))).max()
    else panic("a stretch has two edges, and so a corner")
}

// Returns the shortest stretch that starts at a place and holds all the spans.
fn Loop.stretch_from(self, from: F64, spans: [Span]) -> Span {
  ends = spans.map(span => if span.from < from { span.to + F64(@edges.size) } else { span.to })
  Span { from, to: min(ends.max() else from, from + F64(@edges.size)) }
}

// Finds by halving how far an edge stays thin, from one share of it that's thin toward another.
fn last_thin(edge: Side, other: Side, limit: F64, thin: F64, toward: F64) -> F64 {
  var near = thin, far = toward
  for _ in 0..60 {
    middle = (near + far) / 2.0
    if other.distance_to(edge.at(middle)) < limit { near = middle } else { far = middle }
  }

  near
}

// Returns a spot's depth and how far its loop is across, or none if it can't be a tip anyway.
fn depth_and_diameter(spot: Spot, kind: Kind, loops: [Loop]) -> (F64, F64)? {
  if spot.findings.any(finding => finding.reason != :too_close) { return none }
  limit = F64(spot.rule.distance())
  home = loops.first_where(
    one => one.position_of(facing(spot.findings[0].edges[0], kind)) is not none
  ) else panic("every edge is on a loop")

  var spans = List<Span>()
  for finding in spot.findings {
    for i, end in [finding.line.from(), finding.line.to()] {
      (edge, other) = (facing(finding.edges[i], kind), side_of(finding.edges[1 - i]))
      position = F64(try home.position_of(edge))
      thin = edge.share(Place { x: end.x(), y: end.y() }).clamp(0.0, 1.0)
      spans.push(Span {
        from: position + last_thin(edge, other, limit, thin, 0.0),
        to: position + last_thin(edge, other, limit, thin, 1.0),
      })
    }
  }

  depth = try spans.map(span => home.depth_of(home.stretch_from(span.from, spans))).min()
  (depth, home.depth_of(Span { from: 0.0, to: F64(home.edges.size) }))
}

fn facing(edge: necks.Edge, kind: Kind) -> Side {
  if kind == :width { side_of(edge) } else { side_of(edge).reversed() }
}

// Returns the least allowance that forgives a spot, or none if it isn't a tip.
fn need_of(spot: Spot, kind: Kind, loops: [Loop]) -> Int? {
  (depth, diameter) = try depth_and_diameter(spot, kind, loops)
  if depth > diameter / 2.0 + slack { none } else { (depth - slack).ceil().to_int() }
}

// All that a spot says, apart from its rule.
fn content(spot: Spot) -> (Text, List<necks.Finding>) { ("{spot}", spot.findings) }

fn check_against_model(take ink: List<Polygon>, kind: Kind, limit: Size, angle: necks.Degrees) {
  loops = loops_of(boundary(drawn_sides(ink), place => covers(ink, place) == (kind == :width)))
  layers = ink_alone(ink)
  judged = necks.check(layers, [rule_of(kind, limit, angle, 0)])
    .map(spot => (content(spot), need_of(spot, kind, loops)))

  for allowance in [2 * limit, 1_000_000] {
    rules = [rule_of(kind, limit, angle, allowance)]
    is_forgiven = judged.map(((_, need)) => need is some(least) and least <= allowance)
    var reported = necks.check(layers, rules), forgiven = necks.forgiven(layers, rules)
    expect reported.size + forgiven.size == judged.size
    for i, (expected, need) in judged {
      if is_forgiven[i] {
        tip = forgiven.remove(0)
        expect content(tip.spot) == expected and need == tip.least_allowance
      } else {
        expect content(reported.remove(0)) == expected
      }
    }
  }
}

// A plate with small shapes along its border, which are added to it or cut out of it. They overlap
// and touch, so some make knobs, holes and corners between whole points.
fn ragged_plate(edit rng: random.Rng) -> List<Polygon> {
  (width, height) = (rng.between(4, 30), rng.between(4, 30))
  var plate = Polygon.rectangle("plate", 0, 0, width + 9, height + 9), ink = List<Polygon>()
  for _ in 0..rng.between(1, 5) {
    (x, y) = if rng.chance(0.5) {
      (rng.below(width), (height + 9) * rng.below(2))
    } else {
      ((width + 9) * rng.below(2), rng.below(height))
    }

    outline = if rng.chance(0.4) {
      Polygon.rectangle("", x - rng.below(6), y - rng.below(6), x + 1 + rng.below(5), y + 1).outline
    } else {
      random_star(edit rng, 1, 7).map(point => Point(point.x + x, point.y + y))
    }

    if rng.chance(0.5) {
      plate.holes.push(outline)
    } else {
      ink.push(Polygon { label: "bump", outline })
    }
  }

  ink + [plate]
}

// A string of beads of all sizes, whose one loop has too many corners to be measured in one go.
fn necklace(edit rng: random.Rng) -> List<Polygon> {
  count = rng.between(9, 20)
  beads = List.filled_by(count, i => {
    Polygon.rectangle("bead", 12 * i, -rng.between(3, 30), 12 * i + 7, rng.between(4, 30))
  })

  beads + [Polygon.rectangle("string", 0, 0, 12 * count - 7, 1)]
}

type Drawing = plate | star | overlaps | beads

test "what's forgiven agrees with the model" (seed: u32, is_notch: Bool, drawing: Drawing) {
  set_time_limit(120s)
  var rng = random.new(seed)
  ink: List<Polygon> = match drawing {
    :plate => ragged_plate(edit rng)
    :star => [Polygon { label: "star", outline: random_star(edit rng, 3, 30) }]
    :beads => necklace(edit rng)
    :overlaps => random_layers(edit rng)[0].polygons
  }

  kind: Kind = if is_notch { :spacing } else { :width }
  limit = rng.between(1, if drawing == :star { 15 } else { 6 })
  check_against_model(ink, kind, limit, if rng.chance(0.8) { 0 } else { rng.below(100) })
}

test "a depth that's 0.0000004 over a whole number is rounded up" {
  var rng = random.new(2524)
  check_against_model(
    [Polygon { label: "star", outline: random_star(edit rng, 3, 30) }],
    :width,
    11,
    0,
  )
}
