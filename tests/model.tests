// Compares the package with a model that tries every pair of edges, and many lines between them.

import necks { Finding, Layer, Polygon, Reason, Spot }
import random
import ./drawings { Kind, Layout, crowded_card, large_layers, punched_card, random_layers, rule_of }
import ./helpers { margin_of }
import ./plain_geometry {
  Place, Side, boundary, covers, drawn_sides, is_measured, is_same, outline_of, place_of, side_of,
  tolerance,
}

// The edges all face the space that's measured. For a margin, the inner layer's come first. It's
// measured to the trimmed card, which is the card without any holes that it ignores.
data Model {
  kind: Kind,
  limit: F64,
  angle: F64,
  ink: List<Polygon>,
  card: List<Polygon>,
  trimmed: List<Polygon>,
  edges: List<Side>,
  ink_count: Size,
}

fn Model.new(layers: [Layer], trimmed: [Polygon], kind: Kind, limit: Int, angle: Int) -> Model {
  (ink, card) = (layers[0].polygons, layers[1].polygons)
  var edges = boundary(drawn_sides(ink), place => covers(ink, place) == (kind == :width))
  ink_count = edges.size
  if kind == :margin { edges.append(outline_of(trimmed)) }

  Model { kind, limit: F64(limit), angle: F64(angle), ink, card, trimmed, edges, ink_count }
}

// Returns the length of the line from a place on one edge to the nearest on another, if it's clear.
fn Model.clear_length(self, source: Side, share: F64, target: Side) -> F64? {
  line = Side { from: source.at(share), to: target.nearest(source.at(share)) }
  if not 0.0 < share < 1.0 or source.height(line.to) < tolerance { return none }
  if @is_on_seam(source, line.from) or @is_on_seam(target, line.to) { return none }
  is_blocked = @edges.any(edge => {
    edge.divides(line) and line.height(edge.from) * line.height(edge.to) <= 0.0
  })

  if is_blocked or not is_measured(@kind, @ink, @trimmed, line.at(0.5)) {
    none
  } else {
    line.length()
  }
}

// Where two layers' edges run together, they're reported as touching, and no margin is measured.
fn Model.is_on_seam(self, edge: Side, place: Place) -> Bool {
  not is_same(place, edge.from)
    and not is_same(place, edge.to)
    and @edges.count(other => other.has(place)) > 1
}

// Returns the angle from one edge to another around a place, if no third edge comes between them.
fn Model.wedge(self, from: Side, to: Side, hub: Place) -> F64? {
  opening = turn_between(from, to, hub)
  is_split = @edges.any(
    edge => edge.has(hub) and tolerance < turn_between(from, edge, hub) < opening - tolerance
  )
  if is_split { none } else { opening }
}

fn turn_between(from: Side, to: Side, hub: Place) -> F64 {
  (heading_from(to, hub) - heading_from(from, hub) + 720.0) % 360.0
}

fn heading_from(edge: Side, hub: Place) -> F64 {
  if is_same(edge.from, hub) { edge.heading() } else { edge.reversed().heading() }
}

// Whether a line from one edge to another counts. Any does for a margin.
fn Model.counts(self, line: Side, source: Side, target: Side) -> Bool {
  @kind == :margin or @is_square(line, source) or @is_square(line.reversed(), target)
}

// Whether a line leaves an edge at a right angle. At a corner, it may lie anywhere from the edge's
// perpendicular to its neighbor's.
fn Model.is_square(self, line: Side, edge: Side) -> Bool {
  hub = line.from
  neighbor = @edges.first_where(other => {
    (is_same(edge.from, hub) and is_same(other.to, hub) and @wedge(edge, other, hub) is not none)
      or (is_same(edge.to, hub)
        and is_same(other.from, hub)
        and @wedge(other, edge, hub) is not none)
  }) else edge

  (own, next, way) = (edge.heading() + 90.0, neighbor.heading() + 90.0, line.heading())
  degrees_apart(own, way) + degrees_apart(way, next) < degrees_apart(own, next) + tolerance
}

fn degrees_apart(a: F64, b: F64) -> F64 { ((a - b + 900.0) % 360.0 - 180.0).abs() }

// Returns why a pair of edges that touch is a finding, or none if it isn't one.
fn Model.contact_reason(self, a: Side, b: Side, hub: Place) -> Reason? {
  if @kind != :margin and is_same(a.from, hub) != is_same(b.from, hub) {
    (leaving, arriving) = if is_same(a.from, hub) { (a, b) } else { (b, a) }
    if @wedge(leaving, arriving, hub) is some(opening) {
      return if opening < @angle - tolerance { :sharp_corner } else { none }
    }

    if @wedge(arriving, leaving, hub) is not none { return none }
  }

  if @limit > 0.0 { :touching } else { none }
}

fn line_of(finding: Finding) -> Side {
  Side { from: place_of(finding.line.from()), to: place_of(finding.line.to()) }
}

// Returns a finding's edges, turned to face the way that the model's do.
fn Model.sides_of(self, finding: Finding) -> List<Side> {
  var sides = finding.edges.map(edge => side_of(edge))
  if @kind != :width and finding.reason != :uncovered { sides[0] = sides[0].reversed() }
  if @kind == :spacing { sides[1] = sides[1].reversed() }
  sides
}

// Sorts the findings that have two edges by those edges' positions in the model.
fn Model.by_pair(self, findings: [Finding]) -> Map<(Size, Size), List<Finding>> {
  var pairs = Map<(Size, Size), List<Finding>>()
  for finding in findings {
    [a, b] = @sides_of(finding) else continue
    first = @position_of(a, 0)
    second = @position_of(b, if @kind == :margin { @ink_count } else { 0 })
    pairs.get_or_insert((min(first, second), max(first, second)), []).push(finding)
  }

  pairs
}

fn Model.position_of(self, side: Side, from: Size) -> Size {
  from + (@edges[from..].find_where(edge => edge.matches(side)) else panic("it isn't an edge"))
}

// Checks what was reported of a pair of edges, and returns how many findings that was.
fn Model.check_pair(self, a: Side, b: Side, reported: [Finding]) -> Int {
  expect reported.size <= 1
  if a.contacts(b) is [hub, ..] {
    expect reported.first()?.reason == @contact_reason(a, b, hub)
    expect reported.all(finding => finding.line.length() == 0.0)
  } else if a.dot(b) < -tolerance {
    @check_facing(a, b, reported)
    @check_facing(b, a, reported)
    for finding in reported { @check_is_clear(finding) }
  } else {
    expect reported.is_empty()
  }

  reported.size
}

// The share of an edge by which a line is moved, to get the one right beside it.
fn nudge(edge: Side) -> F64 { 1e-6 / max(1.0, edge.length() / 10.0) }

// No clear line that counts may be shorter than the one that was reported, or than the limit if
// none was. A line from the very end of an edge is clear if the one beside it is.
fn Model.check_facing(self, source: Side, target: Side, reported: [Finding]) {
  least = reported.first().map(finding => finding.line.length()) else @limit
  ends: List<F64> = [0.0, 1e-5, 1.0 - 1e-5, 1.0]
  for share in ends + List.filled_by(12, i => (F64(i) + 0.37) / 12.0) {
    line = Side { from: source.at(share), to: target.nearest(source.at(share)) }
    if line.length() < least - tolerance
        and source.height(line.to) > tolerance
        and @counts(line, source, target) {
      expect @clear_length(source, share.clamp(nudge(source), 1.0 - nudge(source)), target) is none
    }
  }
}

// A reported line may graze something, but there has to be a clear one right beside it.
fn Model.check_is_clear(self, finding: Finding) {
  [a, b] = @sides_of(finding) else panic("it's a pair")
  line = line_of(finding)
  lengths = [-1.0, 1.0].flat_map(way => {
    [
      @clear_length(a, a.share(line.from) + way * nudge(a), b),
      @clear_length(b, b.share(line.to) + way * nudge(b), a),
    ].filter_map(length => length)
  })

  expect finding.reason == :too_close and line.length() < @limit and @counts(line, a, b)
  expect lengths.any(length => (length - line.length()).abs() < 1e-4)
}

fn Model.check_findings(self, findings: [Finding]) {
  pairs = @by_pair(findings)
  var explained = 0
  for i, a in @edges {
    for j in i + 1..@edges.size {
      if (@kind != :margin or i < @ink_count <= j) and a.may_be_within(@edges[j], @limit) {
        explained += @check_pair(a, @edges[j], pairs.get((i, j)) else [])
      }
    }
  }

  if @kind == :margin {
    bare =
      boundary(drawn_sides(@ink + @card), place => covers(@ink, place) and not covers(@card, place))
    for edge in bare {
      expect findings.any(finding => @sides_of(finding) is [side] and side.matches(edge))
    }

    explained += bare.size
  }

  expect explained == findings.size
  for finding in findings {
    sides = @sides_of(finding)
    expect sides[0].has(line_of(finding).from) and sides[sides.size - 1].has(line_of(finding).to)
  }
}

// Returns the stretch that a finding marks on each of its edges.
fn Model.stretches(self, finding: Finding) -> List<Side> {
  [a, b] = @sides_of(finding) else return @sides_of(finding)
  var rungs = [a.from, a.to].map(end => Side { from: end, to: b.nearest(end) })
    + [b.from, b.to].map(end => Side { from: a.nearest(end), to: end })
  rungs.retain(rung => rung.length() < @limit - tolerance)
  rungs.push(line_of(finding))

  on_a = rungs.map(rung => rung.from).sorted_by(place => a.share(place))
  on_b = rungs.map(rung => rung.to).sorted_by(place => b.share(place))
  [on_a, on_b].map(places => Side { from: places[0], to: places[places.size - 1] })
}

fn adjoin(a: [Side], b: [Side]) -> Bool { a.any(x => b.any(y => not x.contacts(y).is_empty())) }

// Each spot has to be connected, and none may adjoin another.
fn Model.check_merging(self, spots: [Spot]) {
  var earlier = List<Side>()
  for spot in spots {
    var waiting = spot.findings.map(finding => @stretches(finding))
    var reached = waiting.remove(0)
    while waiting.find_where(stretches => adjoin(stretches, reached)) is some(next) {
      reached.append(waiting.remove(next))
    }

    expect waiting.is_empty() and not adjoin(reached, earlier)
    earlier.append(reached)
  }
}

// A spot has the shortest of its lines, and names the polygons that they end on.
fn Model.check_summaries(self, spots: [Spot]) {
  polygons = if @kind == :margin { @ink + @card } else { copy @ink }
  outlines = polygons.map(polygon => (polygon.label, outline_of([polygon])))
  for spot in spots {
    lines = spot.findings.map(finding => line_of(finding))
    expect lines.all(line => line.length() > spot.line.length() - tolerance)

    named = outlines.filter(((_, edges)) => {
      edges.any(edge => lines.any(line => edge.has(line.from) or edge.has(line.to)))
    })

    expect spot.labels == named.map(((label, _)) => label).sorted()
    for finding in spot.findings {
      is_empty = @kind == :spacing or finding.reason == :uncovered
      expect (finding.between == :empty_space) == is_empty
    }
  }
}

fn Model.check(self, spots: [Spot]) {
  @check_findings(spots.flat_map(spot => spot.findings))
  @check_merging(spots)
  @check_summaries(spots)
}

fn check_against_model(layers: [Layer], kind: Kind, limit: necks.Distance, angle: necks.Degrees) {
  spots = necks.check(layers, [rule_of(kind, limit, angle)])
  Model(layers, layers[1].polygons, kind, limit, angle).check(spots)
}

fn random_angle(edit rng: random.Rng) -> necks.Degrees {
  if rng.chance(0.5) { 90 } else { rng.below(181) }
}

test "findings and spots agree with the model" (seed: u32, kind: Kind) {
  set_time_limit(120s)
  var rng = random.new(seed)
  check_against_model(random_layers(edit rng), kind, rng.below(8), random_angle(edit rng))
}

test "a large drawing agrees with the model" (seed: u32, kind: Kind, layout: Layout) {
  set_time_limit(600s)
  var rng = random.new(seed)
  check_against_model(
    large_layers(edit rng, layout),
    kind,
    1 + rng.below(5),
    random_angle(edit rng),
  )
}

test "a margin that reaches deep into a crowd agrees with the model" (seed: u32) {
  set_time_limit(120s)
  var rng = random.new(seed)
  check_against_model(crowded_card(edit rng), :margin, rng.between(10, 50), 90)
}

test "a margin that ignores holes agrees with the model" (seed: u32) {
  set_time_limit(120s)
  var rng = random.new(seed)
  (layers, margin) = (punched_card(edit rng), rng.below(12))
  spots = necks.check(layers, [margin_of(margin, ignore_holes: true)])
  trimmed = layers[1].polygons.map(polygon => Polygon { ..polygon, holes: [] })
  Model(layers, trimmed, :margin, margin, 90).check(spots)
}
