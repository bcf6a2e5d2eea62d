// Finds necks with no notion of a measuring line, as a machinist would with a gauge. A disc that
// lies wholly in the material, and touches the outline at two opposite points, is wedged in a neck
// that's as wide as the disc. The same goes for a gap and a margin. Every such place has to be
// reported, and not only the narrowest.

import necks { Finding, Layer }
import random
import ./drawings { Kind, Layout, large_layers, random_layers, rule_of }
import ./plain_geometry { Place, Side, is_measured, outline_of, side_of, tolerance }

// Returns the diameters, from one point of contact to the other, of the wedged discs that are under
// the limit and touch a corner.
fn wedged_discs(layers: [Layer], kind: Kind, limit: Int) -> List<Side> {
  ink = outline_of(layers[0].polygons)
  card = if kind == :margin { outline_of(layers[1].polygons) } else { [] }
  edges = ink + card

  var diameters = List<Side>()
  for corner in edges.map(edge => edge.from) {
    for edge in edges {
      across = Side { from: corner, to: edge.nearest(corner) }
      if tolerance < across.length() < F64(limit) - tolerance
          and (kind != :margin or joins_layers(across, ink, card))
          and is_clear(across.at(0.5), across.length() / 2.0, edges)
          and is_measured(kind, layers[0].polygons, layers[1].polygons, across.at(0.5)) {
        diameters.push(across)
      }
    }
  }

  diameters
}

// Whether one end is on each layer's outline. Where the two outlines touch, there's no margin.
fn joins_layers(line: Side, ink: [Side], card: [Side]) -> Bool {
  ends = [line.from, line.to].map(end => (is_on(ink, end), is_on(card, end)))
  ends.has((true, false)) and ends.has((false, true))
}

fn is_on(edges: [Side], place: Place) -> Bool { edges.any(edge => edge.has(place)) }

fn is_clear(center: Place, radius: F64, edges: [Side]) -> Bool {
  edges.all(edge => edge.distance_to(center) > radius - tolerance)
}

fn reports(finding: Finding, diameter: Side) -> Bool {
  [a, b] = finding.edges.map(edge => side_of(edge)) else return false
  (a.has(diameter.from) and b.has(diameter.to) or b.has(diameter.from) and a.has(diameter.to))
    and (finding.line.length() - diameter.length()).abs() < tolerance
}

// Returns how many discs there were.
fn expect_discs_reported(layers: [Layer], kind: Kind, limit: necks.Distance) -> Int {
  findings = necks.check(layers, [rule_of(kind, limit, 0)]).flat_map(spot => spot.findings)
  discs = wedged_discs(layers, kind, limit)
  for diameter in discs { expect findings.any(finding => reports(finding, diameter)) }
  discs.size
}

test "wherever a disc under the limit is wedged, its diameter is reported" (seed: u32, kind: Kind) {
  var rng = random.new(seed)
  _ = expect_discs_reported(random_layers(edit rng), kind, 1 + rng.below(12))
}

test "every wedged disc of a large drawing is reported" {
  set_time_limit(120s)
  var rng = random.new(each(1, 2, 3, 4))
  (kind, layout) = (each(Kind.all), each(Layout.all))
  expect expect_discs_reported(large_layers(edit rng, layout), kind, 3 + rng.below(4)) > 0
}
